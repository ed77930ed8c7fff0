// Says when two addresses are the same machine.
import addr { Addr }
import ./netip { Ip }

// An address, however it was written. It has no port, and its zone is empty if it has none.
pub type Address { pub readonly ip: Addr, pub readonly zone: Text }
  // **One form.** IPv4 is only ever held in its plain form, so no code can treat the two
  // differently.
  claim not is_wrapped(@ip)
  claim if @ip is :v4(_) { @zone == "" }

// ::ffff:0.0.0.0 to ::ffff:255.255.255.255 are IPv4 addresses wrapped in IPv6 (RFC 4291).
spec fn is_wrapped(ip: Addr) -> Bool {
  ip is :v6(high, low) and high == 0 and 0xffff_0000_0000 <= low <= 0xffff_ffff_ffff
}

// netip takes any bytes at all for a zone, so `fe80::1%x 10.0.0.1` would pass for one address.
// These are the ones that RFC 6874 allows.
fn is_zone_byte(byte: u8) -> Bool {
  byte is 'a'..='z' | 'A'..='Z' | '0'..='9' | '-' | '.' | '_' | '~'
}

// Returns none for a zone that can't be an interface's name. Plain IPv4 can't have a zone, so
// wrapped IPv4 can't either.
pub fn Address.of(written: Ip) -> Address? {
  match written {
    :v4(bits) => Address { ip: :v4(bits), zone: "" }
    :v6(high, low, zone) => {
      ip = Addr.v6(high, low).unmapped()
      if ip is :v4(_) and not zone.is_empty() { return none }
      if not zone.all(is_zone_byte) { return none }
      Address { ip, zone: try zone.utf8() }
    }
  }
}

pub proof fn wrapping_changes_nothing(bits: u32) {
  claim Address.of(:v4(bits)) is some(plain) and plain.ip == :v4(bits)
  claim Address.of(:v6(0, 0xffff_0000_0000 + u64(bits), [])) == Address.of(:v4(bits))
}

pub Address is Shown {
  fn text(self) -> Text {
    if @zone.is_empty() { "{@ip}" } else { "{@ip}%{@zone}" }
  }
}
