// The addresses that a proxy may have.
import addr { Net }
import ./address { Address }
import ./netip { Netip, Prefix }

// Like an Address, it holds IPv4 in its plain form, and its zone is empty if it has none.
pub type Network { net: Net, zone: Text }

pub table Problem   | message: Str {
  not_a_network     | "isn't an address or a network"
  bad_zone          | "can't have that zone"
  bits_after_length | "has bits set after its prefix length"
}

// The number of bits that come before a wrapped IPv4 address.
const wrapper_length = 96

pub fn Network.parse(text: Str) -> Network {
  Network.of(Netip.parse_prefix(text) else fail Problem.not_a_network)
}

fn Network.of(prefix: Prefix) -> Network {
  first = Address.of(prefix.ip) else fail Problem.bad_zone
  was_wrapped = prefix.ip is :v6(..) and first.ip is :v4(_)
  length = Int(prefix.length) - (if was_wrapped { wrapper_length } else { 0 })

  // 10.1.2.3/8 may mean one machine or sixteen million, so it's refused. So is ::ffff:10.0.0.0/8,
  // whose length ends inside the wrapper.
  net = Net.new(first.ip, length) else fail Problem.bits_after_length
  if net.first != first.ip { fail Problem.bits_after_length }
  Network { net, zone: first.zone }
}

// An IPv6 network, even ::/0, never contains an IPv4 address.
pub fn Network.contains(self, address: Address) -> Bool {
  @net.contains_exact(address.ip) and @zone == address.zone
}
