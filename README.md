# realclient

realclient tells you who really sent a web request that reached your server through proxies, such as a CDN and
a load balancer. It also shows which requests would get a different answer if you changed your proxy settings.

Behind a proxy, your server sees only the **peer**, which is the machine that connected to it. So each proxy adds
the address that it heard from to the end of the X-Forwarded-For header. Each address on that list is a **hop**,
as is the peer, and together they make the **forwarding chain**. A visitor can send the header too, with anything
in it, so only the hops that your own proxies added can be believed. realclient works out where those end, and
calls the sender that it finds there the **client**.

Read the [limits](#limits) before you rely on an answer.

## Find out who sent a request

realclient is written in Stet, and parses addresses with Go's net/netip, in a sandbox. It reads only the files
that you name. To build it, install Go 1.23 or later and a C compiler, and run this in the project's folder. If
you ship it, ship the whole of out/.

    stet release -o out/realclient

First describe your proxies. These settings say that a CDN forwards to a balancer, which forwards to the server:

    $ cat examples/current.json
    {
      "proxies": {
        "cdn": { "addresses": ["198.51.100.0/24"], "forwards_to": ["balancer"] },
        "balancer": { "addresses": ["10.0.1.0/24"], "forwards_to": ["server"] }
      }
    }

Then give `trace` a request, written as the peer, a space and the header:

    $ echo '10.0.1.5 6.6.6.6, 203.0.113.9, 198.51.100.7' | out/realclient trace examples/current.json
    line 1: 203.0.113.9 (not a proxy); trusted: cdn 198.51.100.7 > balancer 10.0.1.5

It **walks** the chain backward, beginning with the peer and then going through the header from its end. It
**trusts** a hop that's one of your proxies and may forward to whoever received from it. Here it trusts the
balancer, 10.0.1.5, and then the CDN, 198.51.100.7. The next hop, 203.0.113.9, isn't a proxy, so that's the
client. The client could have made up 6.6.6.6, so that's ignored.

The words in parentheses say why the walk stopped:

| It stops with | Because | The client is |
|-|-|-|
| not a proxy | no proxy has this address | this hop |
| may not forward to … | this proxy is out of its place | this hop |
| malformed hop | this isn't an address | unknown |
| end of chain | every hop is trusted | the farthest hop |

You can also name a file of requests. This one has all four reasons:

    $ cat examples/requests.txt
    # The peer's address, and then its X-Forwarded-For header.
    10.0.1.5:40112 203.0.113.9, 198.51.100.7
    [::ffff:10.0.1.5]:40113 127.0.0.1, 203.0.113.9, 198.51.100.200
    198.51.100.7:51000 [2001:db8::7]:4711
    10.0.1.6:40114 203.0.113.9, unknown, 198.51.100.7
    10.0.1.5:40115
    [fe80::1%eth0]:50000 10.0.1.5
    $ out/realclient trace examples/current.json examples/requests.txt
    line 2: 203.0.113.9 (not a proxy); trusted: cdn 198.51.100.7 > balancer 10.0.1.5
    line 3: 203.0.113.9 (not a proxy); trusted: cdn 198.51.100.200 > balancer 10.0.1.5
    line 4: 198.51.100.7 (may not forward to server); trusted: none
    line 5: unknown (malformed hop "unknown"); trusted: cdn 198.51.100.7 > balancer 10.0.1.6
    line 6: 10.0.1.5 (end of chain); trusted: balancer 10.0.1.5
    line 7: fe80::1%eth0 (not a proxy); trusted: none

### How to write the files

**Requests** go one on each line. A line is the peer's address, a space or a tab, and the X-Forwarded-For header
as it arrived, if there was one. Join repeated headers with commas. Blank lines, and lines that begin with `#`,
are skipped. Don't indent a line: one that begins with a space or a tab has an empty peer, so its client is
unknown.

A hop may be written as `192.0.2.1`, `192.0.2.1:80`, `2001:db8::1`, `[2001:db8::1]` or `[2001:db8::1]:80`. IPv4
may be **wrapped** in IPv6, as in `::ffff:192.0.2.1` or `::ffff:192.0.2.1:80`, and is still the same address.
IPv6 may have a **zone**, which names a network interface, as in `fe80::1%eth0`.

**Proxy settings** are JSON, as above. `server` is the machine that recorded the requests. An address may be one
machine, or a network such as `10.0.1.0/24` or `fe80::%eth0/64`.

NOTES.md has the finer rules.

## Show only one address's requests

Give `trace` the option `--only`, with one machine or a network, written as in the settings. It shows just the
requests that came from there or through there, however the address is spelled, each with its usual line.

    $ out/realclient trace --only 203.0.113.9 examples/current.json examples/requests.txt
    line 2: 203.0.113.9 (not a proxy); trusted: cdn 198.51.100.7 > balancer 10.0.1.5
    line 3: 203.0.113.9 (not a proxy); trusted: cdn 198.51.100.200 > balancer 10.0.1.5
    realclient: --only left out 1 request stopped by a malformed hop; the first is line 5

It looks only at the trusted hops and the one that stops the walk, since anyone could have written the rest. A
malformed hop matches nothing. So line 5 isn't shown, though its header has 203.0.113.9 beyond the malformed hop.

A request like that could be anyone's, so the run ends by counting those that it left out, on standard error. If
there are many, a log's lines may have gained a prefix, as in `a.log:10.0.1.5`, or you may have forgotten
`--log-format`. If no request matches, none is printed, and the exit code is still 0.

## See what new settings would change

Give `diff` the old settings, the new ones and the requests. These new settings halve the CDN's network, and let
it forward straight to the server:

    $ cat examples/proposed.json
    {
      "proxies": {
        "cdn": { "addresses": ["198.51.100.0/25"], "forwards_to": ["balancer", "server"] },
        "balancer": { "addresses": ["10.0.1.0/24"], "forwards_to": ["server"] }
      }
    }
    $ out/realclient diff examples/current.json examples/proposed.json examples/requests.txt
    line 3: 203.0.113.9 -> 198.51.100.200
      old: 203.0.113.9 (not a proxy); trusted: cdn 198.51.100.200 > balancer 10.0.1.5
      new: 198.51.100.200 (not a proxy); trusted: balancer 10.0.1.5
    line 4: 198.51.100.7 -> 2001:db8::7
      old: 198.51.100.7 (may not forward to server); trusted: none
      new: 2001:db8::7 (not a proxy); trusted: cdn 198.51.100.7
    2 of 6 requests would be attributed differently; 1 would still have an unknown client

`diff` also counts the requests that would keep their client but have more trusted hops, since that can mean
that a visitor would pass for a proxy. It warns of them on standard error, which doesn't change the exit code:

    realclient: more hops would be trusted in 1 unchanged request; the first is line 1

## Read an nginx access log

Give either command `--log-format`, with the text of nginx's `log_format` as one argument, or with `main`.

    $ cat examples/access.log
    10.0.1.5 - - [06/Jan/2027:10:00:00 +0000] "GET / HTTP/1.1" 200 5 "-" "curl/8.5.0" "203.0.113.9, 198.51.100.7"
    10.0.1.5 - - [06/Jan/2027:10:00:01 +0000] "GET /health HTTP/1.1" 200 2 "-" "probe/1.0" "-"
    10.0.1.5 - - [06/Jan/2027:10:00:02 +0000] "GET / HTTP/1.1" 200 5 "-" "6.6.6.6"
    $ out/realclient trace --log-format main examples/current.json examples/access.log
    line 1: 203.0.113.9 (not a proxy); trusted: cdn 198.51.100.7 > balancer 10.0.1.5
    line 2: 10.0.1.5 (end of chain); trusted: balancer 10.0.1.5
    line 3: unknown (doesn't fit the log format); trusted: none
    realclient: 1 line doesn't fit the log format; the first is line 3

`main` stands for nginx's stock format:

    $remote_addr - $remote_user [$time_local] "$request" $status $body_bytes_sent "$http_referer" "$http_user_agent" "$http_x_forwarded_for"

Any other format, even one that writes JSON, needs a place for the header and one for the peer, or it's refused.

- **The header** is `$http_x_forwarded_for`, alone between two quotes. A header of just `-` means that none was
  sent.
- **The peer** is `$realip_remote_addr` if the format has that anywhere, and otherwise `$remote_addr`. It
  stands alone between two quotes, or begins the format with a space after it.

A format is also refused if it has any of these anywhere. Other variables may have braces or capitals, as
`${request_time}` has.

- It can't have `${realip_remote_addr}`. Leave out the braces.
- It can't have that variable with any capital letter, in braces or not. Write `$realip_remote_addr`.
- It can't have `\$`, even after another backslash, since a backslash just before a variable can undo an escape.

The format and each line are cut into pieces at their double quotes, apart from escaped ones. A line **fits** if
it has as many pieces as the format, and matches it exactly in each piece where the format has no `$`. One that
doesn't fit is a request with an unknown client. The run ends by saying on standard error how many there were,
even with `--only`, which doesn't show them. A log has no comments, so only blank lines are skipped.

## Exit codes

Both commands exit with 2 for wrong arguments, wrong settings, a log format that they can't use, a file that
can't be read or output that can't be written. Wrong arguments include an option that's given twice, even with
the same value, and an address after `--only` that the settings would refuse. Otherwise `trace` exits with 0,
unless it crashes, and `diff` exits as follows.

| `diff` exits with | When |
|-|-|
| 1 | any client would change, however many requests are unknown |
| 0 | none would change, more than half of the requests have a known client, and every line of a log fits |
| 2 | none would change, but a line doesn't fit the log format, and so may hide a change |
| 2 | none would change, but only half or fewer have a known client, or there are no requests |

In the last case, it still prints its counts, and says on standard error that there are too few requests with a
known client to compare. That catches an empty file, gzip and UTF-16.

## Limits

**Addresses**

- A visitor inside a proxy's network can name any client.
- IPv6 with a port and no brackets, such as `2001:db8::7:4711`, can be read as another machine.
- `--only` matches an address with a zone only if it names that zone. So `fe80::/10` leaves out
  `fe80::1%eth0`, and `fe80::%eth0/10` shows it.

**Logs and damaged lines**

- A log written with `escape=none` can't be relied on, since a visitor can put quotes and line breaks in it.
  realclient can't tell that it was.
- Where nginx rewrites `$remote_addr`, as with `real_ip_header`, the log needs `$realip_remote_addr`. Without it,
  the walk begins with whoever nginx believed, and not with the peer. realclient can't tell that either.
- A line that's cut short, run into the next, or prefixed with a line number can get the wrong client.
  After `grep -n`, the peer `2001:db8::7` may be read as `12:2001:db8::7`.
- A damaged line, or one in a similar format, may still fit the log format, and get the wrong client.
- A log's escapes aren't undone, so an entry that has one is malformed, even if it's only an escaped tab.

**When `diff` exits with 0**

- That says nothing about traffic that your sample leaves out.
- The settings may still trust too much. Widen the CDN to `0.0.0.0/0`, and the visitor in `10.0.1.5 203.0.113.9`
  is still the client, but now passes for a proxy, and could name anyone. Only the warning of more trusted hops
  shows that.
- The file may still be the wrong one. Without `--log-format`, a line that begins with the address of someone who
  isn't a proxy has a known client, whatever follows. So an access log that's read without it can get 0 if most
  of its visitors came directly.

**Time and memory**

- A million requests take about 5 seconds and under 20 MB, even with 10,000 networks in the settings. A log
  takes about as long. With 1,000 named proxies, they take twice as long.
- Each line is held whole in memory. What's forged beyond the hop that stops the walk costs little more than
  that, but a huge entry that the walk does reach can take 50 times its size.

## What's proved

`stet prove` proves these for every input. The proofs go from one line of input to its answer, and take as given
what Go makes of an address and what the JSON reader makes of the settings.

- **The walk follows your settings.** It takes the hops in order, skips none, and stops at the first one that
  they don't trust. The client and the reason are as in the first table.
- **Forgery changes nothing.** Whatever is written beyond the first untrusted hop, the client, the reason and the
  trusted hops stay the same.
- **A malformed hop is never skipped.** Nothing at or beyond it is trusted, or taken for the client.
- **Wrapping makes no difference.** Once Go has read an IPv4 address or network, its plain and wrapped forms are
  the same.
- **Settings are never guessed at.** They're refused just when the JSON reader refuses them, or a name or an
  address in them is wrong. Otherwise they hold exactly the proxies and networks that you wrote.
- **A log's other fields can't change an answer.** If a whole line was written in the format, with its quotes and
  backslashes escaped, it fits, and gives back the peer and the header that were logged. A line that doesn't fit
  never gets a client. A format is refused just for the reasons above.
- **`--only` picks no request that doesn't match,** and picks as many as do. It counts every request with an
  unknown client that it leaves out. A visitor outside your proxies' networks can't make a request match by
  naming an address in the header, so long as each proxy added its sender.
- **`diff` picks out a request just when its client would change,** and makes one comparison for each request
  that it reads. Of the others, it counts those whose client stays unknown, and those that would have more
  trusted hops. It works out its exit code as in the table.

## What's only tested

`stet test --scripts` checks the rest with examples, with generated input that's compared with a separate model,
and with very large files.

- Reading the text of an address, with its brackets and port, is done in Go and is only tested. So it's only
  tested that every spelling of an address means the same, and that Go's answer for one text doesn't depend on
  the others. That Go gives one answer for each text is checked on every call.
- It's only tested that the JSON reader refuses a missing, unknown or repeated field, or a repeated proxy.
- Reading the options and the files is only tested. That includes splitting the input into numbered lines, using
  each file and option for the right job, and refusing a repeated option.
- Everything that's printed is only tested: the wording and order of the answers, the counts, the warnings and
  the refusals. So is ending with the exit code that was worked out.
- It's only tested that `main` is nginx's stock format. The tests write logs as nginx is documented to, and don't
  run it.
- Speed is only tested, and so is that nothing crashes or runs out of memory. The proofs are about runs that
  finish.
