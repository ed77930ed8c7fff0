import ./netip { Netip }

fn shown(text: Str) -> Text? {
  written = try Netip.parse_hops([copy text.bytes])[0]
  "{try Address.of(written)}"
}

test "every spelling of an IPv4 address is the same address" {
  text =
    each("10.0.0.1", "10.0.0.1:80", "::ffff:10.0.0.1", "[::FFFF:a00:1]:80", "0:0:0:0:0:ffff:a00:1")
  expect shown(text) == "10.0.0.1"
}

test "other ways to embed IPv4 stay IPv6" {
  expect shown("::10.0.0.1") == "::a00:1"
  expect shown("64:ff9b::10.0.0.1") == "64:ff9b::a00:1"
  expect shown("::1:ffff:10.0.0.1") == "::1:ffff:a00:1"
  expect shown("1::ffff:10.0.0.1") == "1::ffff:a00:1"
}

expect shown("[FE80:0::1%Eth0.100]:80") == "fe80::1%Eth0.100"

test "IPv4 has no zone, in either form" {
  expect shown(each("10.0.0.1%eth0", "::ffff:10.0.0.1%eth0")) is none
}

test "a zone can't hide other text" {
  zone = each("x 10.0.0.1", "eth0:80", "eth0]", "eth0/64", "a%b", "\x1b[2J", "é")
  expect shown("fe80::1%{zone}") is none
}
