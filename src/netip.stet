// Reads addresses with Go's net/netip. netip.go answers the port.
//
// Go only says what a text spells. What that means, such as whether two addresses are the same, is
// decided in Stet, where it can be proved.

// An address in the form that it was written in, so `::ffff:10.0.0.1` is a `v6`. An address with no
// zone has an empty one.
pub type Ip = v4(bits: u32) | v6(high: u64, low: u64, zone: List<u8>)

// A network as it was written, which may have bits set after its length.
pub data Prefix { ip: Ip, length: u8 }

pub port Netip {
  // Reads each text as an address, which may have a port or be in brackets. The port is checked and
  // then dropped. A text that isn't an address gives none. The texts needn't be UTF-8.
  parse_hops(texts: [List<u8>]) readonly -> List<Ip?>
    guarded claim result.size == texts.size

  // Reads a network such as 10.0.0.0/8 or fe80::%eth0/64. A lone address gets its full length.
  parse_prefix(text: Str) readonly -> Prefix?
}
