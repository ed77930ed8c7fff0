{
  "proxies": {
    "cdn": { "addresses": ["198.51.100.0/25"], "forwards_to": ["balancer", "server"] },
    "balancer": { "addresses": ["10.0.1.0/24"], "forwards_to": ["server"] }
  }
}
