import ./netip { Netip }

fn shown(text: Str) -> Text? {
  written = try Netip.parse_hops([copy text.bytes])[0]
  "{try Address.of(written)}"
}

test "every spelling of an IPv4 address is the same address" {
  text =
    each("10.0.0.1", "10.0.0.1:80", "::ffff:10.0.0.1", "[::FFFF:a00:1]:80", "0:0:0:0:0:ffff:a00:1")
  expect shown(text) == "10.0.0.1"
}

test "other ways to embed IPv4 stay IPv6" {
  expect shown("::10.0.0.1") == "::a00:1"
  expect shown("64:ff9b::10.0.0.1") == "64:ff9b::a00:1"
  expect shown("::1:ffff:10.0.0.1") == "::1:ffff:a00:1"
  expect shown("1::ffff:10.0.0.1") == "1::ffff:a00:1"
}

expect shown("[FE80:0::1%Eth0.100]:80") == "fe80::1%Eth0.100"

test "IPv4 has no zone, in either form" {
  expect shown(each("10.0.0.1%eth0", "::ffff:10.0.0.1%eth0")) is none
}

test "a zone can't hide other text" {
  zone = each("x 10.0.0.1", "eth0:80", "eth0]", "eth0/64", "a%b", "\x1b[2J", "é")
  expect shown("fe80::1%{zone}") is none
}

// Every way to write what comes before the dotted numbers: with no `::`, or with one in place of
// any run of the five zero groups.
fn wrappers(zero: Str, marker: Str) -> List<Text> {
  var found: List<Text> = ["{zero}:".repeat(5) + "{marker}:"]
  for leading in 0..5 {
    start = List.filled(leading, "{zero}").join(":")
    for trailing in 0..5 - leading {
      found.push("{start}::" + "{zero}:".repeat(trailing) + "{marker}:")
    }
  }

  found
}

fn dotted(numbers: [u8; 4]) -> Text { numbers.map(number => "{number}").join(".") }

test "every wrapped spelling takes any port" (numbers: [u8; 4], port_number: u16) {
  plain = dotted(numbers)
  for wrapper in wrappers("0", "ffff") + wrappers("0000", "FfFF") {
    expect shown("{wrapper}{plain}:{port_number}") == plain
  }
}

// Arbitrary text seldom spells a port, or nearly one.
type Ending = colon | digits(u32) | zero | sign | zone | bracket | text(Text)

test "whatever follows the dotted numbers means the same in both forms" (
  numbers: [u8; 4],
  pieces: List<Ending>,
) {
  ending = pieces
    .map(piece => match piece {
      :colon => ":"
      :digits(number) => "{number}"
      :zero => "0"
      :sign => "+"
      :zone => "%eth0"
      :bracket => "]"
      :text(text) => "{text}"
    })
    .join("")

  for separator in ["", ":"] {
    plain = "{dotted(numbers)}{separator}{ending}"
    for wrapper in wrappers("0", "ffff") { expect shown(wrapper + plain) == shown(plain) }
  }
}

test "a port has the same edges in both forms" {
  address = each("", "::ffff:") + "10.0.0.1"
  expect shown(address + each(":0", ":65535", ":0000080")) == "10.0.0.1"
  expect shown(address + each(":", ":65536", ":+80", ":-0", ":0x50", ":80:80", ":80%a", "%a:80"))
    is none
}

test "no other IPv6 address takes a port without brackets" {
  // One group of the wrapper is wrong.
  for at in 0..6 {
    var groups: List<Text> = ["0", "0", "0", "0", "0", "ffff"]
    groups[at] = if at == 5 { "0" } else { "ffff" }
    expect shown("{groups.join(":")}:10.0.0.1") is not none
    expect shown("{groups.join(":")}:10.0.0.1:80") is none
  }

  // It doesn't end in dotted numbers. Five digits can't be one more group.
  for wrapper in wrappers("0", "ffff") {
    expect shown("{wrapper}a00:1") == "10.0.0.1"
    expect shown("{wrapper}a00:1:65535") is none
    expect shown("{wrapper}a00:1%10.0.0.1:80") is none
  }
}
