# Notes

## Open questions

- **May a line be indented?** We say no, since that looks just like a log with an empty peer, whose
  header mustn't be believed. So an indented request, or comment, has an unknown client.
- **Is a header of just `-` no header?** We say that it's a malformed hop, since a sender could have
  written it. So in a log that writes `-` for none, a proxy's own requests have an unknown client.
- **Who is the client when a malformed hop stops the walk?** The spec doesn't say. We say that it's
  unknown. Some servers fall back on the last good address, but that's a proxy's own, and a stranger
  could then pass for a machine on the inside.
- **What if an address is listed under several proxies?** It may be any of them, so it's trusted if
  one of them fits its place in the chain. A narrow network doesn't override a wide one, so listing
  part of a proxy's network under another name, with no links, doesn't stop it from being trusted.
- **Does a zone matter?** We say that it does: `fe80::1%eth0`, `fe80::1%eth1` and `fe80::1` are three
  machines. A zone is compared as it's written, though it only has a meaning on the host that wrote it.
- **Is a request attributed differently if only the reason changes?** We say no. Only the client counts.

## Rules that must always hold

1. Nothing written beyond the first untrusted hop ever affects the answer, or the exit code.
2. A malformed hop stops the walk and is never skipped.
3. An IPv4 address gets the same treatment in its plain and wrapped forms, with or without a port.
4. A hop is trusted exactly when it's one of my proxies, and may forward to whoever received from it.
5. A comparison shows every request whose client would change, and no other.
6. A mistake in my proxy settings is refused, and never guessed at.
7. `diff` exits with 0 only when no client would change and more than half of the requests have a known
   client.

## Other rules

- A line ends with LF or CR LF, and a CR alone doesn't end one. The last line needs no ending, so one
  that was cut short is read as it stands.
- An empty entry in a header, as in `a,,b` or after a final comma, is a malformed hop. So is `unknown`.
  A header that's all blank counts as none.
- A malformed peer is a malformed hop, and not an error. The run goes on. An empty peer is malformed
  too, unless the whole line is blank.
- A port has to be from 0 to 65535, and is then ignored. Plain IPv4 can't be in brackets, or have
  leading zeros.
- IPv6 needs brackets to have a port, unless it wraps IPv4 and ends in the four dotted numbers, however
  the rest is spelled. So `::ffff:a00:105:80` is another IPv6 address, and `::10.0.1.5:80`,
  `64:ff9b::10.0.1.5:80` and `[::ffff:10.0.1.5:80]` are malformed.
- Only `::ffff:a.b.c.d` wraps IPv4. NAT64, 6to4 and `::a.b.c.d` addresses are IPv6.
- An IPv6 network, even `::/0`, holds no IPv4 address, but `::ffff:10.0.0.0/104` is `10.0.0.0/8`.
- A zone may have only ASCII letters, digits and `-._~`, which is stricter than netip. IPv4 can't have
  one in either form. A hop that breaks this is malformed.
- A proxy may forward to itself, or to another of its own addresses, only if `forwards_to` names it.
- A hop that may be several proxies is shown with all their names, as `inner|admin`.
- Settings are refused for a missing, unknown or repeated field or proxy, a proxy that's named `server`
  or has a blank name, a port, a bad zone, or a network with bits set after its length (`10.1.2.3/8`).
  A proxy with no addresses, or no way to the server, is allowed and is never trusted.
- A client that becomes unknown, or stops being unknown, is a difference. Two unknowns aren't, and
  `diff` counts them in its last line.
- Control characters and invalid bytes in the output are escaped or replaced.
