import ./chain

const three_tiers = `
  {"proxies": {
    "cdn": {"addresses": ["198.51.100.0/24"], "forwards_to": ["balancer"]},
    "balancer": {"addresses": ["10.0.1.0/24"], "forwards_to": ["sidecar", "server"]},
    "sidecar": {"addresses": ["127.0.0.1", "fe80::1%lo"], "forwards_to": ["server"]}
  }}
  `

// Gives the client, the kind of stop and the route's names.
fn outcome(line: Str, source: Str = three_tiers) -> Text {
  settings = Settings.new(proxies.parse(source))
  fields = chain.plain_fields(line) else panic("not a request")
  verdict = walk(settings, chain.parse(fields, _ => false))
  client = verdict.client().map(found => "{found}") else "unknown"
  stop = match verdict.stop {
    :not_a_proxy(_) => "not_a_proxy"
    :off_route(_) => "off_route"
    :malformed(_) => "malformed"
    :end_of_chain => "end_of_chain"
    :misfit => "misfit"
  }

  "{client} {stop} [{verdict.route.map(trusted => trusted.names.join("|")).join(" ")}]"
}

test "the client is the first hop that isn't a proxy, whatever it wrote" {
  forged = each("", "1.1.1.1, ", "198.51.100.1, ", "junk, ", ",,, ")
  expect outcome("127.0.0.1 {forged}203.0.113.9, 198.51.100.7, 10.0.1.5")
    == "203.0.113.9 not_a_proxy [sidecar balancer cdn]"
}

test "a stranger's header isn't believed at all" {
  expect outcome("203.0.113.9 1.1.1.1, 10.0.1.5") == "203.0.113.9 not_a_proxy []"
}

test "a proxy that's out of its place isn't trusted" {
  expect outcome("198.51.100.7 1.1.1.1") == "198.51.100.7 off_route []"
  expect outcome("10.0.1.5 1.1.1.1, 10.0.1.6") == "10.0.1.6 off_route [balancer]"
  expect outcome("10.0.1.5 1.1.1.1, 127.0.0.1") == "127.0.0.1 off_route [balancer]"
}

test "a malformed hop leaves the client unknown" {
  bad = each("unknown", "", "198.51.100.007", "::ffff:198.51.100.7%eth0")
  expect outcome("10.0.1.5 1.1.1.1, {bad}") == "unknown malformed [balancer]"
  expect outcome("unix: 1.1.1.1") == "unknown malformed []"
}

test "a request that a proxy began is that proxy's" {
  expect outcome("10.0.1.5") == "10.0.1.5 end_of_chain [balancer]"
  expect outcome("10.0.1.5 198.51.100.7") == "198.51.100.7 end_of_chain [balancer cdn]"
}

test "a link-local proxy is trusted only in its own zone" {
  expect outcome("[fe80::1%lo]:80 1.1.1.1") == "1.1.1.1 not_a_proxy [sidecar]"
  expect outcome("[fe80::1%eth0]:80 1.1.1.1") == "fe80::1%eth0 not_a_proxy []"
}

test "proxies that share addresses are told apart by their place" {
  source = `
    {"proxies": {
      "outer": {"addresses": ["10.0.0.0/8"], "forwards_to": ["inner"]},
      "inner": {"addresses": ["10.0.0.0/8"], "forwards_to": ["server"]},
      "admin": {"addresses": ["10.0.0.1"], "forwards_to": ["server"]}
    }}
    `

  expect outcome("10.0.0.1 1.1.1.1, 10.0.0.3, 10.0.0.2", source)
    == "10.0.0.3 off_route [inner|admin outer]"
}

test "a proxy may forward to itself, if it says so" {
  source = `{"proxies": {"mesh": {"addresses": ["10.0.0.0/8"], "forwards_to": ["mesh", "server"]}}}`
  expect outcome("10.0.0.1 1.1.1.1, 10.0.0.1, 10.0.0.2", source)
    == "1.1.1.1 not_a_proxy [mesh mesh mesh]"
}
