# Notes

## Open questions

- **Who is the client when a malformed hop stops the walk?** The spec doesn't say. We say that it's
  unknown. Some servers fall back on the last good address, but that's a proxy's own, and a stranger
  could then pass for a machine on the inside.
- **What if an address is listed under several proxies?** It may be any of them, so it's trusted if
  one of them fits its place in the chain. A narrow network doesn't override a wide one.
- **Does a zone matter?** We say that it does: `fe80::1%eth0`, `fe80::1%eth1` and `fe80::1` are three
  machines. A zone is compared as it's written, though it only has a meaning on the host that wrote it.
- **Is a request attributed differently if only the reason changes?** We say no. Only the client counts.

## Rules that must always hold

1. Nothing written beyond the first untrusted hop ever affects the answer.
2. A malformed hop stops the walk and is never skipped.
3. An IPv4 address gets the same treatment in its plain and wrapped forms.
4. A hop is trusted exactly when it's one of my proxies, and may forward to whoever received from it.
5. A comparison shows every request whose client would change, and no other.
6. A mistake in my proxy settings is refused, and never guessed at.
