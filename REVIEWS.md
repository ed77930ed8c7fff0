# Reviews

## 2027-01-06, at c2badc4

**No bug found.** All of this was tried on the built program:

- 90,000 random requests against a model written for this review, in Python: `trace`, `--only` and `diff`,
  with overlapping proxies, zones, ports, wrapped and damaged addresses, as plain lines, `main` and a JSON
  log. They all agreed.
- Odd settings and `--only` addresses, control bytes, byte order marks and CR.
- Links, pipes, a full disk, closed streams, a missing Go module, its own output as input, and a file that's
  appended to, replaced or emptied during a run. An emptied one gives 2.
- A 4.5 GB file, 50 MB entries, 10,000 networks and 1,000 proxies. A million requests took 7 to 12 s and
  13 MB with `stet build`, where README.md says about 5 s.

### For the owner to decide

Each follows README.md or NOTES.md, but could hurt a user. The settings are those in examples/, and
nginx itself wasn't run. The worst come first.

1. **A line that was cut short can give a forged client, with no warning.** If the last line,
   `10.0.1.5 6.6.6.6, 203.0.113.9`, is cut before its comma, the client is 6.6.6.6. In a `main` log, a cut
   line that runs into the next one still fits, with one's peer and the other's header. Below, 203.0.113.9
   came directly and forged 6.6.6.6, which is given as the client, behind a trusted 10.0.1.5.

       10.0.1.5 - - [06/Jan/20203.0.113.9 - - [06/Jan/2027:10:00:00 +0000] "GET / HTTP/1.1" 200 5 "-" "curl" "6.6.6.6"

2. **`diff` can exit with 0 though a client would change.** Should any of these give 2?
   - The change is in a line that doesn't fit. Take examples/access.log's first two lines, and a third from
     10.0.1.5 that ends in `"203.0.113.9, 198.51.100.200" 0.003`. It warns, and exits with 0.
   - A log is read without `--log-format`, and two of its three visitors came directly. There's no warning.
   - nginx rewrote `$remote_addr`, so the peer is 203.0.113.9 and the header `203.0.113.9, 198.51.100.200`.
     There's no warning. It's the same if the format spells the true peer `$REALIP_REMOTE_ADDR`, which is
     ignored, though `${realip_remote_addr}` is refused for that danger.
3. **A log in another format with the same quotes fits.** If the header comes before the user agent,
   `10.0.1.5 - - [t] "GET /" 200 5 "-" "203.0.113.9" "6.6.6.6"` read as `main` has the user agent, 6.6.6.6,
   for its client, with no warning.
4. **`--only` can show nothing for an address that's in the file.** `--only 203.0.113.9` leaves out
   `10.0.1.5 203.0.113.9, 192.0.2.1`, where the ticket says "in their header". That's the open question in
   NOTES.md. And `--only fe80::/10`, or `::/0`, leaves out `fe80::1%eth0`, because of its zone.
5. **A visitor inside a proxy's network can name any client.** Someone at 198.51.100.50 who sends the header
   `6.6.6.6` to the balancer is taken for the CDN, so the request is 6.6.6.6's, for `--only` too.
6. **A tab after a comma hides a logged client.** The header `203.0.113.9,\x09198.51.100.7`, as nginx would
   escape it, has a malformed hop. With the tab itself, the client is 203.0.113.9.
