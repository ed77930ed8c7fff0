{
  "proxies": {
    "cdn": { "addresses": ["198.51.100.0/24"], "forwards_to": ["balancer"] },
    "balancer": { "addresses": ["10.0.1.0/24"], "forwards_to": ["server"] }
  }
}
