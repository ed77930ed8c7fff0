# Reviews

## 2027-01-06, at c2badc4

**No bug found.** All of this was tried on the built program:

- 90,000 random requests against a model written for this review, in Python: `trace`, `--only` and `diff`,
  with overlapping proxies, zones, ports, wrapped and damaged addresses, as plain lines, `main` and a JSON
  log. They all agreed.
- Odd settings and `--only` addresses, control bytes, byte order marks and CR.
- Links, pipes, a full disk, closed streams, a missing Go module, its own output as input, and a file that's
  appended to, replaced or emptied during a run. An emptied one gives 2.
- A 4.5 GB file, 50 MB entries, 10,000 networks and 1,000 proxies. A million requests took 7 to 12 s and
  13 MB with `stet build`, where README.md says about 5 s.

### For the owner to decide

Each follows README.md or NOTES.md, but could hurt a user. The settings are those in examples/, and
nginx itself wasn't run. The worst come first.

1. **A line that was cut short can give a forged client, with no warning.** If the last line,
   `10.0.1.5 6.6.6.6, 203.0.113.9`, is cut before its comma, the client is 6.6.6.6. In a `main` log, a cut
   line that runs into the next one still fits, with one's peer and the other's header. Below, 203.0.113.9
   came directly and forged 6.6.6.6, which is given as the client, behind a trusted 10.0.1.5.

       10.0.1.5 - - [06/Jan/20203.0.113.9 - - [06/Jan/2027:10:00:00 +0000] "GET / HTTP/1.1" 200 5 "-" "curl" "6.6.6.6"

2. **`diff` can exit with 0 though a client would change.** Should any of these give 2?
   - The change is in a line that doesn't fit. Take examples/access.log's first two lines, and a third from
     10.0.1.5 that ends in `"203.0.113.9, 198.51.100.200" 0.003`. It warns, and exits with 0.
   - A log is read without `--log-format`, and two of its three visitors came directly. There's no warning.
   - nginx rewrote `$remote_addr`, so the peer is 203.0.113.9 and the header `203.0.113.9, 198.51.100.200`.
     There's no warning. It's the same if the format spells the true peer `$REALIP_REMOTE_ADDR`, which is
     ignored, though `${realip_remote_addr}` is refused for that danger.
3. **A log in another format with the same quotes fits.** If the header comes before the user agent,
   `10.0.1.5 - - [t] "GET /" 200 5 "-" "203.0.113.9" "6.6.6.6"` read as `main` has the user agent, 6.6.6.6,
   for its client, with no warning.
4. **`--only` can show nothing for an address that's in the file.** `--only 203.0.113.9` leaves out
   `10.0.1.5 203.0.113.9, 192.0.2.1`, where the ticket says "in their header". That's the open question in
   NOTES.md. And `--only fe80::/10`, or `::/0`, leaves out `fe80::1%eth0`, because of its zone.
5. **A visitor inside a proxy's network can name any client.** Someone at 198.51.100.50 who sends the header
   `6.6.6.6` to the balancer is taken for the CDN, so the request is 6.6.6.6's, for `--only` too.
6. **A tab after a comma hides a logged client.** The header `203.0.113.9,\x09198.51.100.7`, as nginx would
   escape it, has a malformed hop. With the tab itself, the client is 203.0.113.9.

## 2027-01-06, a second review, at 8a4e2f3

**No bug found.** This one looked where the first didn't, on the built program:

- Arguments that are empty, misplaced, repeated or `-`, and settings from standard input. 25 odd settings
  files, with escaped or control characters in names, nulls, text after the end and deep nesting.
- Direction marks in a hop, a byte order mark in mid-file, NULs before a peer, and line breaks in a format.
- 78,400 requests whose stopping hop is at every offset, behind padded ports and blanks, with `--only` and
  with `diff` both ways round. All got the right client.
- A pipe that gives a byte at a time, doesn't block, or is idle for a minute. A run that's paused or
  signaled, or whose Go process is killed, which gives 101. Output appended to the file being read.
- 300 proxies that all forward to each other. If they share one network too, 20,000 requests take 7 s.
- A release, which passed, and took 5.4 s for a million requests, as README.md says.

### For the owner to decide

These are in addition to the six above, and none breaks a written rule. The settings are
examples/current.json. The worst come first.

1. **`diff` gives 0 for settings that let anyone forge.** Change the CDN's network to `0.0.0.0/0`, and
   compare on `10.0.1.5 203.0.113.9` and `10.0.1.5 203.0.113.9, 198.51.100.7`. The visitor is now trusted
   as a proxy, but only the reason changes, so nothing is shown. Yet under the new settings,
   `10.0.1.5 6.6.6.6, 203.0.113.9` has the client 6.6.6.6. A sample with no forgery in it can't show that.
2. **A log's lines still fit after `grep` has put a prefix on them.** Give `grep 06/Jan a.log b.log` to
   `trace --log-format main --only 203.0.113.9`, where both files hold examples/access.log's first line.
   There's no output and no warning, and the exit code is 0, since the peer `a.log:10.0.1.5` is malformed.
   With a line number, as from `grep -n`, the peer 2001:db8::7 becomes the client `12:2001:db8::7`.
3. **A second `--only` drops the first, with no warning.** On examples/requests.txt,
   `--only 203.0.113.9 --only 192.0.2.1` shows nothing, though the first has two requests. Someone with two
   addresses in a report would take both to be absent. Nor is a bad first address refused.
4. **IPv6 with a port and no brackets can be another machine.** If a proxy joins 2001:db8::7 and port 4711,
   `10.0.1.5 2001:db8::7:4711` has the client 2001:db8::7:4711, and `--only 2001:db8::7` misses it.
5. **Many runs at once are slower than the same runs in turn.** On 4 processors, 60 traces of 100,000
   requests each, as for a folder of rotated logs, took 117 s at once and 29 s in turn, with the release.
   Their output was the same. Four at once were faster than in turn.
