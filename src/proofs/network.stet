// Puts what the library says of a Net in terms of `number`.
part of network

spec fn width(ip: Addr) -> Int {
  if ip is :v4(_) { 32 } else { 128 }
}

spec fn size_of(net: Net) -> Int { 1 << max(width(net.first) - net.prefix_length, 0) }

spec fn is_in_range(net: Net, ip: Addr) -> Bool {
  width(ip) == width(net.first)
    and number(net.first) <= number(ip) < number(net.first) + size_of(net)
}

proof fn starts_at_a_multiple(net: Net, first: Addr, length: Int) {
  require 0 <= length <= width(first), addr.is_network_of(net, first, length)
  claim (net.first == first) == (number(first) % size_of(net) == 0)

  prove number(net.first) == number(first) - number(first) % size_of(net)
}

proof fn contains_is_a_range(net: Net, address: Address) {
  require net.prefix_length <= width(net.first),
    addr.is_aligned(net),
    net.first.unmapped() == net.first
  claim net.contains_exact(address.ip) == is_in_range(net, address.ip)

  prove net.contains_exact(address.ip) == net.contains(address.ip)
  prove number(net.first) % size_of(net) == 0

  if width(net.first) - net.prefix_length <= 32 {
    small_blocks_keep_to_a_family(number(net.first), width(net.first) - net.prefix_length)
  }

  prove addr.range_contains(net, address.ip) == is_in_range(net, address.ip)
}

// An aligned block of up to 2^32 addresses doesn't cross either end of the wrapped IPv4 addresses.
proof fn small_blocks_keep_to_a_family(first: Int, bits: Int) {
  require first >= 0, 0 <= bits <= 32, first % (1 << bits) == 0
  claim if first < 0xffff_0000_0000 { first + (1 << bits) <= 0xffff_0000_0000 }
  claim if first < 1 << 48 { first + (1 << bits) <= 1 << 48 }
}

// Of all the networks with one length, the one that `Index.owners_of` looks up contains the
// address.
proof fn one_network_of_each_length(network: Network, address: Address) {
  claim network.contains(address)
    == (Net.new(address.ip, network.net.prefix_length) == network.net
      and network.zone == address.zone)
}
