// These tests call the real Go code, in its sandbox.
import addr

fn parse(text: [u8]) -> Ip? { Netip.parse_hops([copy text])[0] }

test "IPv4 may have a port" {
  expect parse(each("192.0.2.1", "192.0.2.1:0", "192.0.2.1:65535")) == :v4(0xc0000201)
}

test "IPv6 may have brackets, and a port after them" {
  text = each("2001:db8::1", "2001:0DB8:0:0:0:0:0:1", "[2001:db8::1]", "[2001:db8::1]:443")
  expect parse(text) == :v6(0x20010db8_00000000, 1, [])
}

test "without brackets, the last group of IPv6 isn't a port" {
  expect parse("::1:80") == :v6(0, 0x1_0080, [])
}

test "a zone is kept" {
  text = each("fe80::1%eth0", "[fe80::1%eth0]", "[fe80::1%eth0]:80")
  expect parse(text) == :v6(0xfe800000_00000000, 1, copy "eth0".bytes)
}

test "a wrapped address is left wrapped" {
  text = each("::ffff:192.0.2.1", "::FFFF:c000:201", "[::ffff:192.0.2.1]:80")
  expect parse(text) == :v6(0, 0xffff_c0000201, [])
}

test "what isn't an address gives none" {
  text = each(
    "",
    "-",
    "unknown",
    "_hidden",
    "example.com",
    "example.com:80",
    "[",
    "]",
    "[]",
    "[]:80",
    "192.0.2",
    "192.0.2.256",
    "192.0.2.01",
    "0xc0.0.2.1",
    "3221225985",
    "192.0.2.1.",
    "192.0.2.1:",
    "192.0.2.1:65536",
    "192.0.2.1:-1",
    "192.0.2.1:http",
    "192.0.2.1/32",
    "[192.0.2.1]",
    "[192.0.2.1]:80",
    "192.0.2.1%eth0",
    " 192.0.2.1",
    "192.0.2.1\0",
    "192.0.2.1 192.0.2.2",
    "\"192.0.2.1\"",
    "for=192.0.2.1",
    "１92.0.2.1",
    "::1::",
    "[::1",
    "::1]",
    "[::1]:",
    "[[::1]]",
    "fe80::1%",
  )

  expect parse(text) is none
}

expect parse([0xff, 0xfe]) is none

test "each text has its own answer, in order" {
  texts = ["0.0.0.1", "x", "0.0.0.2"].map(text => copy text.bytes)
  expect Netip.parse_hops(texts) == [:v4(1), none, :v4(2)]
  expect Netip.parse_hops([]).is_empty()
}

test "Go reads back what Stet's own library prints" (address: addr.Addr, port_number: u16) {
  expected: Ip = match address {
    :v4(bits) => :v4(bits)
    :v6(high, low) => :v6(high, low, [])
  }

  expect parse("{address}") == expected
  expect parse(addr.join_host_port("{address}", port_number)) == expected
}
