# Notes

## Open questions

None.

## Rules that must always hold

1. Nothing written beyond the first untrusted hop ever affects the answer, or the exit code, in a log too.
   Nor does it affect a warning. In `diff`, that means beyond where both walks stop.
2. A malformed hop stops the walk and is never skipped.
3. An IPv4 address gets the same treatment in its plain and wrapped forms, with or without a port.
4. A hop is trusted exactly when it's one of my proxies, and may forward to whoever received from it.
5. A comparison shows every request whose client would change, and no other.
6. A mistake in my proxy settings is refused, and never guessed at.
7. `diff` exits with 0 only when no client would change and more than half of the requests have a known
   client. It never does if any line didn't fit the log format.
8. In a log that escapes quotes and backslashes, nothing that a visitor sends in another field, such as
   the URL, user name or user agent, changes a request's answer or hides the request.
9. A log's line that fits the format gets the answer that its peer and header call for. One that doesn't
   fit never gets a client.
10. A request that `--only` shows has exactly the line that it has without the option, with the same
    number, in the same order.
11. However `--only`'s address or a hop is spelled, the same requests are shown.
12. `--only` never matches an entry beyond the first untrusted hop.
13. With `--only`, every request with an unknown client is either shown or counted in exactly one warning.

## Other rules

- A line ends with LF or CR LF, and a CR alone doesn't end one. The last line needs no ending, so one
  that was cut short is read as it stands.
- A line of only spaces or tabs is no request, even if it stood for an empty peer with no header.
- An empty entry in a header, as in `a,,b` or after a final comma, is a malformed hop. So is `unknown`.
  A header that's all blank counts as none. Outside a log, one of just `-` is a malformed hop, since a
  sender could have written it.
- When a malformed hop stops the walk, the client is unknown. The last good address is no stand-in,
  since it's a proxy's own, and a stranger could then pass for a machine on the inside.
- A malformed peer is a malformed hop, and not an error. The run goes on. An empty peer is malformed
  too, unless the whole line is blank.
- Outside a log, an indented line has an empty peer, so an indented request, or comment, has an unknown
  client.
- A port has to be from 0 to 65535, and is then ignored. Plain IPv4 can't be in brackets, or have
  leading zeros.
- IPv6 needs brackets to have a port, unless it wraps IPv4 and ends in the four dotted numbers, however
  the rest is spelled. So `::ffff:a00:105:80` is another IPv6 address, and `::10.0.1.5:80`,
  `64:ff9b::10.0.1.5:80` and `[::ffff:10.0.1.5:80]` are malformed.
- Only `::ffff:a.b.c.d` wraps IPv4. NAT64, 6to4 and `::a.b.c.d` addresses are IPv6.
- An IPv6 network, even `::/0`, holds no IPv4 address, but `::ffff:10.0.0.0/104` is `10.0.0.0/8`.
- A zone may have only ASCII letters, digits and `-._~`, which is stricter than netip. IPv4 can't have
  one in either form. A hop that breaks this is malformed.
- Zones match exactly as written: `fe80::1%eth0`, `fe80::1%ETH0` and `fe80::1` are three machines.
- An address under several proxies may be any of them, so it's trusted if one of them fits its place in
  the chain. A narrow network doesn't override a wide one.
- A proxy may forward to itself, or to another of its own addresses, only if `forwards_to` names it.
- A hop that may be several proxies is shown with all their names, as `inner|admin`.
- Settings are refused for a missing, unknown or repeated field or proxy, a proxy that's named `server`
  or has a blank name, a port, a bad zone, or a network with bits set after its length (`10.1.2.3/8`).
  A proxy with no addresses, or no way to the server, is allowed and is never trusted.
- A client that becomes unknown, or stops being unknown, is a difference. Two unknowns aren't, and
  `diff` counts them in its last line. A new reason for the same client is no difference.
- `--only` takes just what the settings take as an address, so a port or brackets are refused, though a
  hop may have them. That's so even if there are no requests.
- Each warning comes once, at the end of a run: after any `too few` line, and with the count of lines that
  don't fit last. A run that ends early, because it can't read or write, gives none.
- Control characters and invalid bytes in the output are escaped or replaced.

## Other rules for logs

- A backslash and the byte after it never cut a format or a line, so `\"` doesn't, and the quote in `\\"`
  does. A piece is "between two quotes" if it's neither the first nor the last.
- A variable is `$` and the longest run of ASCII letters, digits and underscores, in the case that it's
  written in. If the peer or the header has several places in the format, the first counts.
- A format that has a place for neither is refused with both of their names.
- A format that has `${realip_remote_addr}`, that variable with a capital or `\$` anywhere is refused for
  each that it has, before its places are looked for. Any other name in braces or with capitals is allowed,
  but is no place for the peer or the header. A brace that isn't closed just after the name makes no variable.
- Blanks aren't trimmed from a line, so a stray one after `main`'s last quote keeps it from fitting.
- A quoted peer is its whole piece, so a blank in it makes it malformed. A peer that begins the format is
  all that's before the line's first space, or the whole line if it has none, even if that's past a quote.
- Only a header of exactly `-` means that none was sent. With blanks around it, among other entries or as
  the peer, a `-` is a malformed hop.
- Escapes aren't undone, so an entry that has one is malformed.
