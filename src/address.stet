// Says when two addresses are the same machine.
import addr { Addr }
import ./netip { Ip }

// An address, however it was written. It has no port, and its zone is empty if it has none.
pub type Address { pub readonly ip: Addr, pub readonly zone: Text }
  // **One form.** IPv4 is only ever held in its plain form, so no code can treat the two
  // differently.
  claim not is_wrapped(@ip)
  claim if @ip is :v4(_) { @zone == "" }

// ::ffff:0.0.0.0 to ::ffff:255.255.255.255 are IPv4 addresses wrapped in IPv6 (RFC 4291).
spec fn is_wrapped(ip: Addr) -> Bool {
  ip is :v6(high, low) and high == 0 and 0xffff_0000_0000 <= low <= 0xffff_ffff_ffff
}

pub spec fn is_ipv4(ip: Addr) -> Bool { ip is :v4(_) or is_wrapped(ip) }

// An address as one number of 128 bits. Plain IPv4 has the number of its wrapped form.
pub spec fn number(ip: Addr) -> Int {
  match ip {
    :v4(bits) => 0xffff_0000_0000 + bits
    :v6(high, low) => Int(high) * (1 << 64) + low
  }
}

pub spec fn ip_of(written: Ip) -> Addr {
  match written {
    :v4(bits) => :v4(bits)
    :v6(high, low, _) => :v6(high, low)
  }
}

pub spec fn zone_of(written: Ip) -> [u8] {
  if written is :v6(_, _, zone) { zone } else { [] }
}

pub spec fn has_valid_zone(written: Ip) -> Bool {
  zone = zone_of(written)
  if is_ipv4(ip_of(written)) { return zone.size == 0 }
  every byte in zone { byte.is_letter() or byte.is_digit() or "-._~".has(byte) }
}

// netip takes any bytes at all for a zone, so `fe80::1%x 10.0.0.1` would pass for one address.
// These are the ones that RFC 6874 allows.
fn is_zone_byte(byte: u8) -> Bool {
  byte is 'a'..='z' | 'A'..='Z' | '0'..='9' | '-' | '.' | '_' | '~'
}

// Returns none for a zone that can't be an interface's name. Plain IPv4 can't have a zone, so
// wrapped IPv4 can't either.
pub fn Address.of(written: Ip) -> Address? {
  claim (result is not none) == has_valid_zone(written)

  // It's the machine that was written, so two machines never become one.
  claim if result is some(address) {
    number(address.ip) == number(ip_of(written)) and address.zone.bytes == zone_of(written)
  }

  match written {
    :v4(bits) => Address { ip: :v4(bits), zone: "" }
    :v6(high, low, zone) => {
      ip = Addr.v6(high, low).unmapped()
      if ip is :v4(_) and not zone.is_empty() { return none }
      if not zone.all(is_zone_byte) { return none }
      Address { ip, zone: try zone.utf8() }
    }
  }
}

pub proof fn wrapping_changes_nothing(bits: u32) {
  claim Address.of(:v4(bits)) is some(plain) and plain.ip == :v4(bits)
  claim Address.of(:v6(0, 0xffff_0000_0000 + u64(bits), [])) == Address.of(:v4(bits))
}

pub Address is Shown {
  fn text(self) -> Text {
    if @zone.is_empty() { "{@ip}" } else { "{@ip}%{@zone}" }
  }
}
