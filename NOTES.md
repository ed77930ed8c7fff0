# Notes

## Rules that must always hold

1. Nothing written beyond the first untrusted hop ever affects an answer, a warning, the exit code or what
   `--only` matches, in a log too. In `diff`, that means beyond where both walks stop.
2. A malformed hop stops the walk and is never skipped.
3. An address gets the same treatment however it's spelled, in a hop, in the settings or after `--only`. That
   includes the plain and wrapped forms of IPv4, and a hop with or without a port.
4. A hop is trusted exactly when it's a proxy in the settings, and may forward to whoever received from it.
5. A mistake in the settings is refused, and never guessed at.
6. `diff` shows every request whose client would change, and no other. It exits with 0 only when there's no
   such request, more than half of the requests have a known client, and every line of a log fits the format.
7. A log's line that fits the format gets the answer that its peer and header call for, and one that doesn't
   never gets a client. If the log escapes quotes and backslashes, nothing that a visitor sends in another
   field, such as the URL, user name or user agent, changes a request's answer or hides the request.
8. A request that `--only` shows has exactly the line that it has without the option, with the same number,
   in the same order. One that it leaves out is counted in exactly one warning if its client is unknown.

## Other rules

### Requests

- A line ends with LF or CR LF, and a CR alone doesn't end one. The last line needs no ending.
- A line of only spaces or tabs is blank, even if it stood for an empty peer with no header.
- A header that's all blank counts as none. Outside a log, one of just `-` is a malformed hop, since a
  sender could have written it.
- An empty entry in a header, as in `a,,b` or after a final comma, is a malformed hop.
- A peer that's empty or isn't an address is a malformed hop too, and not an error. The run goes on.

### Addresses

- A hop's port has to be from 0 to 65535, and is then ignored. Plain IPv4 can't be in brackets, or have
  leading zeros.
- IPv6 needs brackets to have a port, unless it wraps IPv4 and ends in the four dotted numbers, however
  the rest is spelled. So `::ffff:a00:105:80` is another IPv6 address, and `::10.0.1.5:80`,
  `64:ff9b::10.0.1.5:80` and `[::ffff:10.0.1.5:80]` are malformed.
- Only `::ffff:a.b.c.d` wraps IPv4. NAT64, 6to4 and `::a.b.c.d` addresses are IPv6.
- An IPv6 network, even `::/0`, holds no IPv4 address, but `::ffff:10.0.0.0/104` is `10.0.0.0/8`.
- A zone may have only ASCII letters, digits and `-._~`, which is stricter than netip. IPv4 can't have
  one in either form. A hop that breaks this is malformed.
- Zones match exactly as written: `fe80::1%eth0`, `fe80::1%ETH0` and `fe80::1` are three machines.

### Settings

- An address under several proxies may be any of them, so it's trusted if one of them fits its place in
  the chain, and is shown with the names of all that fit, as `inner|admin`. A narrow network doesn't
  override a wide one.
- A proxy may forward to itself, or to another of its own addresses, only if `forwards_to` names it.
- Settings are refused for a missing, unknown or repeated field or proxy, or a proxy that's named `server`
  or has a blank name. So they are if `forwards_to` names neither a proxy nor the server.
- An address in the settings or after `--only` is refused if it has a port, brackets, a bad zone or bits set
  after its length (`10.1.2.3/8`). That's so even if there are no requests.
- A proxy with no addresses, or no way to the server, is allowed and is never trusted.

### Output

- A client that becomes unknown, or stops being unknown, is a difference. Two unknowns aren't, and
  `diff` counts them in its last line. A new reason for the same client is no difference.
- Each warning comes once, at the end of a run. `too few` is first, and the count of lines that don't fit is
  last. A run that ends early, because it can't read or write, gives none.
- Control characters and invalid bytes in the output are escaped or replaced.

### Logs

- A backslash and the byte after it never cut a format or a line, so `\"` doesn't, and the quote in `\\"`
  does. A piece is "between two quotes" if it's neither the first nor the last.
- A variable is `$` and the longest run of ASCII letters, digits and underscores, or such a run in braces. A
  brace that isn't closed just after the name makes no variable.
- A variable in braces or with capitals is no place for the peer or the header. If either has several places
  in the format, the first counts.
- A refusal names each thing in the format that it can't have. Only if there's none are the places of the
  peer and the header looked for, and then it names each that's missing.
- Blanks aren't trimmed from a line, so a stray one after `main`'s last quote keeps it from fitting.
- A quoted peer is its whole piece, so a blank in it makes it malformed. A peer that begins the format is
  all that's before the line's first space, or the whole line if it has none, even if that's past a quote.
- A `-` with blanks around it, among other entries or as the peer is a malformed hop.
