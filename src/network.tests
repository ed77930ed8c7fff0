import addr { Addr }

fn contains(network: Str, text: Str) -> Bool {
  ip = Netip.parse_hops([copy text.bytes])[0] else panic("not an address")
  sender = Address.of(ip) else panic("a bad zone")
  var index = Index.new()
  index.add([Network.parse(network)], 0)
  is_found = index.owners_of(sender).has(0)
  expect is_found == Network.parse(network).contains(sender)
  is_found
}

test "an index finds every owner of nested and repeated networks" {
  var index = Index.new()
  for owner, text in ["10.0.0.0/8", "10.0.0.1", "10.0.0.2", "::/0", "::ffff:10.0.0.0/104"] {
    index.add([Network.parse(text)], owner)
  }

  sender = Address.of(:v4(0x0a000001)) else panic("it has no zone")
  expect index.owners_of(sender).sorted() == [0, 1, 4]
}

test "an IPv4 network has the same edges in every form" {
  network = each("10.0.1.0/24", "::ffff:10.0.1.0/120", "::ffff:a00:100/120")
  wrapper = each("", "::ffff:")
  expect contains(network, wrapper + each("10.0.1.0", "10.0.1.255"))
  expect not contains(network, wrapper + each("10.0.0.255", "10.0.2.0"))
  expect not contains(network, "::10.0.1.1")
}

test "a lone address is a network of one" {
  expect contains(each("10.0.0.2", "::ffff:10.0.0.2"), "10.0.0.2")
  expect not contains(each("10.0.0.2", "::ffff:10.0.0.2"), "10.0.0.3")
  expect contains("::2", "::2") and not contains("::2", "::3")
}

test "the widest networks keep to their own family" {
  ipv4 = each("10.0.0.1", "::ffff:10.0.0.1")
  all_of_ipv4 = each("0.0.0.0/0", "::ffff:0:0/96")
  expect contains(all_of_ipv4, ipv4) and not contains(all_of_ipv4, "::1")
  expect contains("::/0", "::1") and not contains("::/0", ipv4)
}

test "zones have to match" {
  network = each("fe80::1%eth0", "fe80::%eth0/64")
  expect contains(network, "fe80::1%eth0")
  expect not contains(network, each("fe80::1%eth1", "fe80::1%ETH0", "fe80::1"))
  expect not contains("fe80::/64", "fe80::1%eth0")
}

test "a mistake in a network is refused" {
  expect Network.parse(
    each(
      "",
      "cdn",
      "10.0.0.0/",
      "10.0.0.0/33",
      "10.0.0.0/08",
      "10.0.0.0/8/8",
      "::/129",
      "10.0.0.1:80",
      "[::1]",
      "10.0.0.0/255.0.0.0",
      "fe80::/64%eth0",
    )
  ) fails :not_a_network

  expect Network.parse(each("::ffff:10.0.0.1%eth0", "fe80::1%eth0:80")) fails :bad_zone
  expect Network.parse(
    each("10.0.0.1/8", "::1/64", "::ffff:10.0.0.0/8", "::ffff:0:0/95")
  ) fails :bits_after_length
}

type Bit = Int where 0 <= it < 128

test "flipping a bit leaves a network just when the bit is in its prefix" (
  start: Addr,
  length_seed: u8,
  flipped_seed: Bit,
) {
  inside = start.unmapped()
  var bytes = inside.bytes()
  length = Int(length_seed) % (bytes.size * 8 + 1)
  flipped = flipped_seed % (bytes.size * 8)
  bytes[flipped / 8] ^= u8(0x80) >> (flipped % 8)
  other = addr.from_bytes(bytes) else panic("the size is unchanged")
  network = "{Net.new(inside, length) else panic("the length fits")}"
  changed_family = other.unmapped() != other
  expect contains(network, "{inside}")
  expect contains(network, "{other}") == (flipped >= length and not changed_family)
}

// The proofs begin at Go's answer, so this tries each length on its way through Go.
test "a wrapped network is the plain one at every length" {
  length = each(1..=32)
  expect Network.parse("::ffff:128.0.0.0/{96 + length}") == Network.parse("128.0.0.0/{length}")
  expect Network.parse("128.0.0.0/{length}").net.prefix_length == length
}

test "a length that ends inside the wrapper is refused" {
  expect Network.parse("::ffff:0.0.0.0/{each(0..96)}") fails :bits_after_length
}
