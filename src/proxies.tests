fn refusal(source: Str) -> Text? {
  _ = parse(source) catch e { return e.message }
  none
}

fn one_proxy(name: Str, addresses: Str, forwards_to: Str) -> Text {
  entry = "\{\"addresses\": [{addresses}], \"forwards_to\": [{forwards_to}]}"
  "\{\"proxies\": \{\"{name}\": {entry}}}"
}

test "proxies are read in order, and may name a later one or themselves" {
  source = `
    {"proxies": {
      "cdn": {"addresses": ["192.0.2.0/24", "::1"], "forwards_to": ["cdn", "balancer"]},
      "balancer": {"addresses": [], "forwards_to": ["server"]}
    }}
    `

  expect parse(source) == [
    Proxy {
      name: "cdn",
      networks: [Network.parse("192.0.2.0/24"), Network.parse("::1")],
      forwards_to: ["cdn", "balancer"],
    },
    Proxy { name: "balancer", networks: [], forwards_to: ["server"] },
  ]
}

test "there needn't be any proxies" { expect parse(`{"proxies": {}}`).is_empty() }

test "a wrong name is refused" {
  expect refusal(one_proxy("server", "", "")) == `a proxy can't be named "server"`
  expect refusal(one_proxy("", "", "")) == `a proxy can't be named ""`
  expect refusal(one_proxy("cdn", "", `"server", "Server"`))
    == `cdn forwards to "Server", which isn't a proxy or "server"`
}

test "a wrong network is refused" {
  expect refusal(one_proxy("cdn", `"::1", "10.0.0.1/8"`, ""))
    == `cdn: "10.0.0.1/8" has bits set after its prefix length`
  expect refusal(one_proxy("cdn", `"cdn.example"`, ""))
    == `cdn: "cdn.example" isn't an address or a network`
}

test "a missing, unknown or repeated field is refused" {
  entry = `{"addresses": [], "forwards_to": []}`
  source = each(
    "",
    `{}`,
    `{"proxies": {}, "trust_all": true}`,
    `{"proxies": {"a": {"addresses": []}}}`,
    `{"proxies": {"a": {"forwards_to": []}}}`,
    `{"proxies": {"a": {"addresses": null, "forwards_to": []}}}`,
    `{"proxies": {"a": {"addresses": [], "forwards_to": [], "except": []}}}`,
    `{"proxies": {"a": {"addresses": [], "addresses": [], "forwards_to": []}}}`,
    "\{\"proxies\": \{\"a\": {entry}, \"a\": {entry}}}",
  )

  expect parse(source) fails Invalid { .. }
}
