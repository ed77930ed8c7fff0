// The addresses that a proxy may have.
part proofs/network

import addr { Addr, Net }
import ./address { Address, has_valid_zone, ip_of, is_ipv4, number, zone_of }
import ./netip { Netip, Prefix }

// Like an Address, it holds IPv4 in its plain form, and its zone is empty if it has none.
pub type Network { net: Net, zone: Text }
  claim @net.prefix_length <= width(@net.first) and addr.is_aligned(@net)

pub table Problem   | message: Str {
  not_a_network     | "isn't an address or a network"
  bad_zone          | "can't have that zone"
  bits_after_length | "has bits set after its prefix length"
}

// The number of bits that come before a wrapped IPv4 address.
const wrapper_length = 96

pub fn Network.parse(text: Str) -> Network {
  claim if succeeds { is_read_from(text, result) }
  claim if fails { is_refused(text) }

  Network.of(Netip.parse_prefix(text) else fail Problem.not_a_network)
}

fn Network.of(prefix: Prefix) -> Network {
  claim succeeds == is_valid(prefix)
  claim if succeeds { result.stands_for(prefix) }

  first = Address.of(prefix.ip) else fail Problem.bad_zone
  was_wrapped = prefix.ip is :v6(..) and first.ip is :v4(_)
  length = Int(prefix.length) - (if was_wrapped { wrapper_length } else { 0 })

  // 10.1.2.3/8 may mean one machine or sixteen million, so it's refused. So is ::ffff:10.0.0.0/8,
  // whose length ends inside the wrapper.
  net = Net.new(first.ip, length) else fail Problem.bits_after_length
  proof starts_at_a_multiple(net, first.ip, length)
  if net.first != first.ip { fail Problem.bits_after_length }
  prove every other: Address { net.contains_exact(other.ip) == is_in_range(net, other.ip) } by {
    contains_is_a_range(net, other)
  }

  Network { net, zone: first.zone }
}

// An IPv6 network, even ::/0, never contains an IPv4 address. The walk asks an Index, which is
// proved to agree with this.
pub fn Network.contains(self, address: Address) -> Bool {
  @net.contains_exact(address.ip) and @zone == address.zone
}

// Go was asked about this text, and the network stands for its answer.
pub spec fn is_read_from(text: Str, network: Network) -> Bool {
  any Netip.parse_prefix(asked) returned some(prefix) {
    asked == text and is_valid(prefix) and network.stands_for(prefix)
  }
}

// Go was asked about this text, and found no prefix in it, or one with a mistake.
pub spec fn is_refused(text: Str) -> Bool {
  any Netip.parse_prefix(asked) returned answer {
    asked == text and not (answer is some(prefix) and is_valid(prefix))
  }
}

// It contains the addresses that the prefix covers, and no others.
spec fn Network.stands_for(self, prefix: Prefix) -> Bool {
  every address: Address { @contains(address) == covers(prefix, address) }
}

// A prefix covers a range of numbers, in its own family and zone. Nothing is unwrapped to say so.
spec fn covers(prefix: Prefix, address: Address) -> Bool {
  first = ip_of(prefix.ip)
  is_ipv4(first) == is_ipv4(address.ip)
    and zone_of(prefix.ip) == address.zone.bytes
    and number(first) <= number(address.ip) < number(first) + address_count(prefix)
}

spec fn is_valid(prefix: Prefix) -> Bool {
  has_valid_zone(prefix.ip)
    and free_bits(prefix) >= 0
    and number(ip_of(prefix.ip)) % address_count(prefix) == 0
}

spec fn address_count(prefix: Prefix) -> Int { 1 << max(free_bits(prefix), 0) }

spec fn free_bits(prefix: Prefix) -> Int {
  (if prefix.ip is :v4(_) { 32 } else { 128 }) - prefix.length
}

// **Either form.** A network that's written wrapped is the same network, or has the same mistake.
pub proof fn wrapping_changes_nothing(bits: u32, length: u8) {
  require length <= 32

  spec plain = Prefix { ip: :v4(bits), length }
  spec wrapped = Prefix { ip: :v6(0, 0xffff_0000_0000 + u64(bits), []), length: length + 96 }
  claim if Network.of(plain) returns network { Network.of(wrapped) == network }
  claim if Network.of(plain) fails problem { Network.of(wrapped) fails problem }
}

// Finds who has an address, with one lookup for each prefix length, however many networks there
// are. An owner is a number of the caller's choice. addr.Table does much the same, but isn't
// proved.
pub type Index { owners: Map<Network, List<Int>> = Map(), lengths: Set<Int> = Set() }
  claim every network, _ in @owners { @lengths.has(network.net.prefix_length) }

pub spec fn Index.lists(self, network: Network, owner: Int) -> Bool {
  @owners.get(network) is some(owners) and owners.has(owner)
}

pub fn Index.new() -> Index {
  claim every network: Network, owner: Int { not result.lists(network, owner) }

  Index {}
}

pub fn Index.add(edit self, added: [Network], new_owner: Int) {
  claim every network: Network, owner: Int {
    @lists(network, owner)
      == ((old self).lists(network, owner) or (added.has(network) and owner == new_owner))
  }

  for network in added {
    @lengths.add(network.net.prefix_length)
    @owners.get_or_insert(network, []).push_unique(new_owner)
  }
}

// An owner comes once for each of its networks that contains the address.
pub fn Index.owners_of(self, address: Address) -> List<Int> {
  claim every owner: Int {
    result.has(owner)
      == any network: Network { @lists(network, owner) and network.contains(address) }
  }

  var found = List<Int>()
  for length in @lengths {
    // The lengths so far have given all of their owners, and no others.
    invariant every owner: Int {
      found.has(owner) == any network: Network {
        @lists(network, owner)
          and network.contains(address)
          and not _rest.has(network.net.prefix_length)
      }
    }

    prove every network: Network {
      network.contains(address)
        == (Net.new(address.ip, network.net.prefix_length) == network.net
          and network.zone == address.zone)
    } by {
      one_network_of_each_length(network, address)
    }

    net = Net.new(address.ip, length) else continue
    if @owners.get(Network { net, zone: address.zone }) is some(owners) { found.extend(owners) }
  }

  found
}
