# realclient

Works out which address in a forwarding chain can be believed, and shows which requests would be
attributed differently under new proxy settings. It's written in Stet, and parses addresses with Go's
net/netip, in a sandbox. It reads only the files that you name.

Build it with Go 1.23 or later and a C compiler installed, and ship the whole of out/:

    stet release -o out/realclient

## Who sent each request?

    $ out/realclient trace examples/current.json examples/requests.txt
    line 2: 203.0.113.9 (not a proxy); trusted: cdn 198.51.100.7 > balancer 10.0.1.5
    line 3: 203.0.113.9 (not a proxy); trusted: cdn 198.51.100.200 > balancer 10.0.1.5
    line 4: 198.51.100.7 (may not forward to server); trusted: none
    line 5: unknown (malformed hop "unknown"); trusted: cdn 198.51.100.7 > balancer 10.0.1.6
    line 6: 10.0.1.5 (end of chain); trusted: balancer 10.0.1.5
    line 7: fe80::1%eth0 (not a proxy); trusted: none

The walk begins with the peer, which connected to your server, and goes through the header from its
end. A hop is trusted if it's a proxy that may forward to whoever received from it.

| It stops with | Because | The client is |
|-|-|-|
| not a proxy | no proxy has this address | this hop |
| may not forward to … | this proxy is out of its place | this hop |
| malformed hop | this isn't an address | unknown |
| end of chain | every hop is trusted | the farthest hop |

## Which requests came from one address?

Give `trace` the option `--only`, with one machine or a network, written as in the proxy settings. It shows
just the requests that came from there or through there, however the address is spelled, each with its usual line.

    $ out/realclient trace --only 198.51.100.7 examples/current.json examples/requests.txt
    line 2: 203.0.113.9 (not a proxy); trusted: cdn 198.51.100.7 > balancer 10.0.1.5
    line 4: 198.51.100.7 (may not forward to server); trusted: none
    line 5: unknown (malformed hop "unknown"); trusted: cdn 198.51.100.7 > balancer 10.0.1.6

It looks at the peer and the header **as far as the walk goes:** the trusted hops, and the one that stops it.
An address beyond that isn't matched, since anyone could have written it. So line 5, whose header has
203.0.113.9 beyond the malformed hop, isn't one of that address's requests:

    $ out/realclient trace --only 203.0.113.9 examples/current.json examples/requests.txt
    line 2: 203.0.113.9 (not a proxy); trusted: cdn 198.51.100.7 > balancer 10.0.1.5
    line 3: 203.0.113.9 (not a proxy); trusted: cdn 198.51.100.200 > balancer 10.0.1.5

A malformed hop matches nothing. If no request matches, there's no output, and the exit code is 0. An address
that the settings would refuse is refused with 2. With `--log-format`, a line that doesn't fit isn't shown,
but its own warning still counts it.

A request that a malformed hop stopped could be anyone's. So if any of those are left out, the run ends by
counting them on standard error. The run for 203.0.113.9 above ends with:

    realclient: --only left out 1 request stopped by a malformed hop; the first is line 5

If there are many, the log's lines may have gained a prefix, as in `a.log:10.0.1.5`, or you may have forgotten
`--log-format`.

## What would new settings change?

    $ out/realclient diff examples/current.json examples/proposed.json examples/requests.txt
    line 3: 203.0.113.9 -> 198.51.100.200
      old: 203.0.113.9 (not a proxy); trusted: cdn 198.51.100.200 > balancer 10.0.1.5
      new: 198.51.100.200 (not a proxy); trusted: balancer 10.0.1.5
    line 4: 198.51.100.7 -> 2001:db8::7
      old: 198.51.100.7 (may not forward to server); trusted: none
      new: 2001:db8::7 (not a proxy); trusted: cdn 198.51.100.7
    2 of 6 requests would be attributed differently; 1 would still have an unknown client

| `diff` exits with | When |
|-|-|
| 1 | any client would change, however many requests are unknown |
| 0 | none would change, more than half of the requests have a known client, and every line of a log fits |
| 2 | none would change, but a line doesn't fit the log format, and so may hide a change |
| 2 | none would change, but only half or fewer have a known client, or there are no requests |

In the last case, it still prints its counts, and says on standard error that there are too few requests
with a known client to compare. That catches an empty file, gzip and UTF-16, but **it can't catch every
wrong file.** Without `--log-format`, a line that begins with the address of someone who isn't a proxy has
a known client, whatever follows. So an access log that's read without it can get 0 if most of its visitors
came directly. Nor does 0 say anything about traffic that your sample leaves out.

**Settings that trust too much may change no client.** Widen the CDN to `0.0.0.0/0`, and the visitor in
`10.0.1.5 203.0.113.9` is still the client, but now passes for a proxy, and could name anyone. So `diff` counts
the requests that keep their client but have more trusted hops. It warns of them on standard error, which
doesn't change the exit code:

    realclient: more hops would be trusted in 1 unchanged request; the first is line 1

Both commands also exit with 2 for wrong arguments, wrong settings, a log format that they can't use, a
file that can't be read or output that can't be written. Otherwise `trace` exits with 0, unless it crashes.
An option that's given twice is a wrong argument, even with the same value.

## Reading an access log

Give either command `--log-format`, with the text of nginx's `log_format` as one argument, or `main`.

    $ cat examples/access.log
    10.0.1.5 - - [06/Jan/2027:10:00:00 +0000] "GET / HTTP/1.1" 200 5 "-" "curl/8.5.0" "203.0.113.9, 198.51.100.7"
    10.0.1.5 - - [06/Jan/2027:10:00:01 +0000] "GET /health HTTP/1.1" 200 2 "-" "probe/1.0" "-"
    10.0.1.5 - - [06/Jan/2027:10:00:02 +0000] "GET / HTTP/1.1" 200 5 "-" "6.6.6.6"
    $ out/realclient trace --log-format main examples/current.json examples/access.log
    line 1: 203.0.113.9 (not a proxy); trusted: cdn 198.51.100.7 > balancer 10.0.1.5
    line 2: 10.0.1.5 (end of chain); trusted: balancer 10.0.1.5
    line 3: unknown (doesn't fit the log format); trusted: none
    realclient: 1 line doesn't fit the log format; the first is line 3

`main` stands for the stock format. Any other, even one that writes JSON, needs a place for the header and
one for the peer, or it's refused.

    $remote_addr - $remote_user [$time_local] "$request" $status $body_bytes_sent "$http_referer" "$http_user_agent" "$http_x_forwarded_for"

- **The header** is `$http_x_forwarded_for`, alone between two quotes. One of just `-` means that none was
  sent.
- **The peer** is `$realip_remote_addr` if the format has that anywhere, and otherwise `$remote_addr`. It
  stands alone between two quotes, or begins the format with a space after it.

A format is also refused if it has any of these anywhere. Other variables in braces, such as
`${request_time}`, are allowed.

- `${realip_remote_addr}`. Leave out the braces.
- That variable with any capital letter, in braces or not. Write `$realip_remote_addr`.
- `\$`, even after another backslash, since a backslash just before a variable can undo an escape.

The format and each line are cut into pieces at their double quotes, apart from escaped ones. A line fits if
it has as many pieces as the format, and matches it exactly in each piece where the format has no `$`. One
that doesn't fit is a request with an unknown client, and the run ends by saying on standard error how many
there were. A log has no comments, so only blank lines are skipped.

There are limits that the tool can't check for you:

- **A log written with `escape=none` can't be relied on,** since a visitor can put quotes and line breaks in
  it.
- **Where nginx rewrites `$remote_addr`,** as with `real_ip_header`, **the log needs `$realip_remote_addr`.**
  Without it, the walk begins with whoever nginx believed, and not with the peer.

## The files

**Requests** come from a file or from standard input, one on each line. Unless it's an access log, a
line is the peer's address, a space or a tab, and the X-Forwarded-For header as it arrived, if there was
one. Join repeated headers with commas. Blank lines, and lines that begin with `#`, are skipped. Don't
indent a line: one that begins with a space or a tab has an empty peer, so its client is unknown. A hop
may be written as `192.0.2.1`, `192.0.2.1:80`, `::ffff:192.0.2.1`, `::ffff:192.0.2.1:80`,
`fe80::1%eth0`, `[2001:db8::1]` or `[2001:db8::1]:80`.

**Proxy settings** are JSON. `server` is the machine that recorded the requests. An address may be
one machine, or a network such as `10.0.1.0/24` or `fe80::%eth0/64`.

    {
      "proxies": {
        "cdn": { "addresses": ["198.51.100.0/24"], "forwards_to": ["balancer"] },
        "balancer": { "addresses": ["10.0.1.0/24"], "forwards_to": ["server"] }
      }
    }

NOTES.md has the finer rules.

## Limits

- A line that's cut short, run into the next, or prefixed with a line number can get the wrong client.
  After `grep -n`, the peer `2001:db8::7` may be read as `12:2001:db8::7`.
- A visitor inside a proxy's network can name any client.
- IPv6 with a port and no brackets, such as `2001:db8::7:4711`, can be read as another machine.
- A log's escapes aren't undone, so an entry that has one is malformed, even if it's only an escaped tab.
- `--only` matches an address with a zone only if it names that zone. So `fe80::/10` leaves out
  `fe80::1%eth0`, and `fe80::%eth0/10` shows it.

## What's proved

The proofs go from one line of input to its verdict: the client, the reason and the trusted route. Reading
the files and printing the report are only tested. So is the Go code that turns a text into an address: the
proofs take its answer as given, whatever that is.

**Reading a request**
- A request's hops are its peer and then its header's entries from the last, with none skipped, repeated or
  moved. Each is the address that Go found there, or is malformed if Go found none or its zone isn't allowed.
- Reading stops early only if the rest of the header couldn't change the verdict. In `diff`, that holds
  for both settings.
- Nothing that a visitor writes in the header can change or move the peer, even an empty one, or the entries
  that proxies added after a comma.
- An address keeps the bits and the zone that Go found, and its plain and wrapped IPv4 forms become
  the same value.

**Reading a log**
- A format is refused exactly when it has `${realip_remote_addr}`, that variable with a capital letter or
  `\$`, or its peer or its header has no place. The first place counts.
- However a format spells `$realip_remote_addr`, in any case and in braces or not, either that variable is
  the peer or the format is refused.
- A line is skipped exactly when it's blank. Any other is a request, whether or not it fits.
- In a line that fits, the peer and the header are taken from their places in the format, and are then read
  like any other request's. A header of `-` is none.
- A whole line that was written in the format, with its fields' quotes and backslashes escaped, always fits.
  It gives back the peer and the header that were written, whatever the other fields hold. The reverse isn't
  so: a damaged line, or one in a similar format, may fit too, and get the wrong client.
- A line that doesn't fit has no client and no trusted hop, and `diff` counts it as unknown.

**Reading settings,** from what the JSON reader and Go give
- Settings that are accepted hold exactly the proxies, networks and links that were written, in order.
- They're refused exactly when the JSON reader refuses them, a proxy's name is blank or `server`, a
  link names neither a proxy nor the server, or a network is unreadable, has a bad zone or has bits
  set after its length.
- A network contains exactly the addresses in its range that have its family and its zone. An IPv4
  network is the same network, or has the same mistake, when it's written wrapped.
- Looking up an address finds every proxy that has a network containing it, and no other.

**The walk,** for any settings and any hops
- Changing, adding or removing hops beyond the first untrusted one doesn't change the client, the
  reason or the trusted route.
- Nothing at or beyond a malformed hop is trusted, or taken for the client.
- Each trusted hop is a proxy that may forward to its receiver, and the walk stops at the first hop
  that isn't. The reason and the client are as in the table above.

**Showing one address's requests**
- `--only`'s address is read, or refused, by the same rules as one in the settings.
- A request matches exactly when the network contains one of its trusted hops, or the first untrusted one.
  A malformed hop, or a line that doesn't fit, matches nothing.
- A visitor can't make their request match by naming an address in the header. That holds if their own
  address is in no proxy's network, and each proxy on the way added its sender to the header.
- `trace` picks only matching requests to show, each with its own line's verdict. If it finishes, it has picked
  as many as matched. Without the option, every request matches.
- If it finishes, it has counted the lines that don't fit, and apart from them, just the requests with an
  unknown client that it didn't pick.

**Comparing**
- A comparison picks out and counts a request exactly when its client differs.
- It counts a request as unknown exactly when it has no client under either settings. That includes
  every request whose peer is malformed.
- It counts a request as having more trusted hops exactly when it has, and keeps its client. So if the old
  settings stop a walk and the new ones trust its whole chain, it's picked out or counted.
- A `diff` that finishes has made one comparison for each request that it read. It exits with 1 if it
  counted a change, with 0 if it counted none, fewer than half of the requests were unknown and every
  line fit, and otherwise with 2.
- So it never exits with 0 if a client changed in any comparison, if none of them had a client, or if it
  read a line that didn't fit.

## What's only tested

- Reading addresses, brackets, ports and networks, by net/netip and by this tool's own Go code. So it's only
  tested that every spelling of an address, wrapped or plain, with or without a port, means the same.
- That Go's answer for a text doesn't depend on the others that it's given. That it gives one answer for each
  text is checked on every call.
- That the JSON reader refuses a missing, unknown or repeated field, or a repeated proxy.
- Splitting the input into lines, numbering them and leaving none out.
- Handing each file's settings to the walk as the old or the new ones, and ending with the exit code that was
  worked out.
- That `main` is nginx's stock format, that the option's text is the format that's used, and that a refusal
  names the right variable or text. The tests write logs as nginx is documented to, and don't run it.
- That `--only`'s network is handed to `trace`, and that a bad one is refused before any request is read.
- Wording and printing the verdicts, the counts and the `too few` line, and that `trace` prints each
  request's line just once, in order.
- That each count reaches its warning, with the right first line, once and in order, and so that nothing
  beyond the first untrusted hop changes a warning.
- That a repeated option is refused.
- Speed, and that nothing panics or runs out of memory. The proofs are about the calls that finish.

Generated tests compare all that both commands print, with and without `--only`, with a separate model,
on chains of up to 101 hops. Others forge headers from arbitrary bytes against both commands, swap plain
forms for wrapped ones, and put a mistake anywhere among good settings. Logs are compared with the same
model, in three formats, with damaged lines and with arbitrary bytes in each field that a visitor fills.

A million requests take about 5 seconds and under 20 MB, even with 10,000 networks in the settings.
A log takes about as long. With 1,000 named proxies, they take twice as long.
Each line is held whole in memory. What's forged
beyond the hop that stops the walk costs little more than that, but a huge entry that the walk does
reach can take 50 times its size.
