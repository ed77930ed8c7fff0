fn refusal(source: Str) -> Text? {
  _ = parse(source) catch e { return e.message }
  none
}

fn one_proxy(name: Str, addresses: Str, forwards_to: Str) -> Text {
  entry = "\{\"addresses\": [{addresses}], \"forwards_to\": [{forwards_to}]}"
  "\{\"proxies\": \{\"{name}\": {entry}}}"
}

test "proxies are read in order, and may name a later one or themselves" {
  source = `
    {"proxies": {
      "cdn": {"addresses": ["192.0.2.0/24", "::1"], "forwards_to": ["cdn", "balancer"]},
      "balancer": {"addresses": [], "forwards_to": ["server"]}
    }}
    `

  expect parse(source) == [
    Proxy {
      name: "cdn",
      networks: [Network.parse("192.0.2.0/24"), Network.parse("::1")],
      forwards_to: ["cdn", "balancer"],
    },
    Proxy { name: "balancer", networks: [], forwards_to: ["server"] },
  ]
}

test "there needn't be any proxies" { expect parse(`{"proxies": {}}`).is_empty() }

test "a wrong name is refused" {
  expect refusal(one_proxy("server", "", "")) == `a proxy can't be named "server"`
  expect refusal(one_proxy("", "", "")) == `a proxy can't be named ""`
  expect refusal(one_proxy("cdn", "", `"server", "Server"`))
    == `cdn forwards to "Server", which isn't a proxy or "server"`
}

test "a wrong network is refused" {
  expect refusal(one_proxy("cdn", `"::1", "10.0.0.1/8"`, ""))
    == `cdn: "10.0.0.1/8" has bits set after its prefix length`
  expect refusal(one_proxy("cdn", `"cdn.example"`, ""))
    == `cdn: "cdn.example" isn't an address or a network`
}

test "a missing, unknown or repeated field is refused" {
  entry = `{"addresses": [], "forwards_to": []}`
  source = each(
    "",
    `{}`,
    `{"proxies": {}, "trust_all": true}`,
    `{"proxies": {"a": {"addresses": []}}}`,
    `{"proxies": {"a": {"forwards_to": []}}}`,
    `{"proxies": {"a": {"addresses": null, "forwards_to": []}}}`,
    `{"proxies": {"a": {"addresses": [], "forwards_to": [], "except": []}}}`,
    `{"proxies": {"a": {"addresses": [], "addresses": [], "forwards_to": []}}}`,
    "\{\"proxies\": \{\"a\": {entry}, \"a\": {entry}}}",
  )

  expect parse(source) fails Invalid { .. }
}

test "a proxy can't be repeated under another spelling" {
  entry = `{"addresses": [], "forwards_to": []}`
  expect parse(`{"proxies": {"a": ` + entry + `, "\u0061": ` + entry + "}}") fails Invalid { .. }
}

// The proofs begin at what the JSON reader and Go give. These tests begin at the text.

table Range | text: Str {
  machine   | "10.0.0.1"
  private   | "10.0.0.0/8"
  wrapped   | "::ffff:192.0.2.0/120"
  link      | "fe80::%eth0/64"
  all       | "::/0"
}

// A proxy is named for its position. A link is a position too, or the server if there's none such.
data Draft { ranges: List<Range>, links: List<u8>, has_links_first: Bool }
type Drafts = List<Draft> where it.size <= 6

table Mistake  | proxy_name: Str? | address: Str? | receiver: Str? | field: Str? {
  blank_name   | " "              | none          | none           | none
  named_server | "server"         | none          | none           | none
  host_name    | none             | "cdn.example" | none           | none
  with_port    | none             | "10.0.0.1:80" | none           | none
  bad_zone     | none             | "fe80::1%a b" | none           | none
  stray_bits   | none             | "10.0.0.1/8"  | none           | none
  no_receiver  | none             | none          | "P0"           | none
  extra_field  | none             | none          | none           | `"except": []`
  field_twice  | none             | none          | none           | `"addresses": []`
}

fn Draft.receivers(self, count: Int) -> List<Text> {
  @links.map(link => if link < count { "p{link}" } else { "server" })
}

fn quoted_list(texts: [Text]) -> Text { "[" + texts.map(text => "\"{text}\"").join(", ") + "]" }

// A mistake goes at `place` in its list, or at the end of a shorter one.
fn Draft.text(self, at: Int, count: Int, mistake: Mistake? = none, place: Size = 0) -> Text {
  var addresses = @ranges.map(range => copy range.text), receivers = @receivers(count)
  if mistake?.address is some(text) { addresses.insert(min(place, addresses.size), text) }
  if mistake?.receiver is some(text) { receivers.insert(min(place, receivers.size), text) }

  var fields: List<Text> = [
    "\"addresses\": {quoted_list(addresses)}",
    "\"forwards_to\": {quoted_list(receivers)}",
  ]
  if @has_links_first { fields.reverse() }
  if mistake?.field is some(text) { fields.insert(min(place, fields.size), text) }

  name = mistake?.proxy_name else "p{at}"
  "\"{name}\": \{{fields.join(", ")}}"
}

fn settings_text(entries: [Text]) -> Text { "\{\"proxies\": \{{entries.join(",\n")}}}" }

test "settings hold just the proxies, networks and links that were written" (drafts: Drafts) {
  source = settings_text(List.filled_by(drafts.size, at => drafts[at].text(at, drafts.size)))
  expect parse(source) == List.filled_by(drafts.size, at => Proxy {
    name: "p{at}",
    networks: drafts[at].ranges.map(range => Network.parse(range.text)),
    forwards_to: drafts[at].receivers(drafts.size),
  })
}

test "one mistake is refused, wherever it is among good settings" (
  drafts: Drafts,
  faulty: Draft,
  position: u8,
  place: u8,
) {
  count = drafts.size
  for mistake in [none] + Mistake.all.map(kind => some(kind)) {
    var entries = List.filled_by(count, at => drafts[at].text(at, count))
    entries.insert(min(Int(position), count), faulty.text(count, count, mistake, place))
    expect (refusal(settings_text(entries)) is none) == (mistake is none)
  }
}
