# realclient

Works out which address in a forwarding chain can be believed, and shows which requests would be
attributed differently under new proxy settings. It's written in Stet, and parses addresses with Go's
net/netip, in a sandbox. It reads only the files that you name.

Build it with Go 1.23 or later and a C compiler installed, and ship the whole of out/:

    stet release -o out/realclient

## Who sent each request?

    $ out/realclient trace examples/current.json examples/requests.txt
    line 2: 203.0.113.9 (not a proxy); trusted: cdn 198.51.100.7 > balancer 10.0.1.5
    line 3: 203.0.113.9 (not a proxy); trusted: cdn 198.51.100.200 > balancer 10.0.1.5
    line 4: 198.51.100.7 (may not forward to server); trusted: none
    line 5: unknown (malformed hop "unknown"); trusted: cdn 198.51.100.7 > balancer 10.0.1.6
    line 6: 10.0.1.5 (end of chain); trusted: balancer 10.0.1.5
    line 7: fe80::1%eth0 (not a proxy); trusted: none

The walk begins with the peer, which connected to your server, and goes through the header from its
end. A hop is trusted if it's a proxy that may forward to whoever received from it.

| It stops with | Because | The client is |
|-|-|-|
| not a proxy | no proxy has this address | this hop |
| may not forward to … | this proxy is out of its place | this hop |
| malformed hop | this isn't an address | unknown |
| end of chain | every hop is trusted | the farthest hop |

## What would new settings change?

    $ out/realclient diff examples/current.json examples/proposed.json examples/requests.txt
    line 3: 203.0.113.9 -> 198.51.100.200
      old: 203.0.113.9 (not a proxy); trusted: cdn 198.51.100.200 > balancer 10.0.1.5
      new: 198.51.100.200 (not a proxy); trusted: balancer 10.0.1.5
    line 4: 198.51.100.7 -> 2001:db8::7
      old: 198.51.100.7 (may not forward to server); trusted: none
      new: 2001:db8::7 (not a proxy); trusted: cdn 198.51.100.7
    2 of 6 requests would be attributed differently; 1 would still have an unknown client

`diff` exits with 1 if any client would change. Both commands exit with 2 for wrong arguments, wrong
settings or a file that can't be read, and otherwise with 0.

## The files

**Requests** come from a file or from standard input, one on each line: the peer's address, a space
or a tab, and the X-Forwarded-For header as it arrived, if there was one. Join repeated headers with
commas. Blank lines, and lines that begin with `#`, are skipped. A hop may be written as `192.0.2.1`,
`192.0.2.1:80`, `::ffff:192.0.2.1`, `fe80::1%eth0`, `[2001:db8::1]` or `[2001:db8::1]:80`.

**Proxy settings** are JSON. `server` is the machine that recorded the requests. An address may be
one machine, or a network such as `10.0.1.0/24` or `fe80::%eth0/64`.

    {
      "proxies": {
        "cdn": { "addresses": ["198.51.100.0/24"], "forwards_to": ["balancer"] },
        "balancer": { "addresses": ["10.0.1.0/24"], "forwards_to": ["server"] }
      }
    }

NOTES.md has the finer rules.

## What's proved

For any settings and any chain, once they've been parsed:

- Changing, adding or removing hops beyond the first untrusted one doesn't change the client, the
  reason or the trusted route.
- Nothing at or beyond a malformed hop is trusted, or taken for the client.
- Each trusted hop is a proxy that may forward to its receiver, and the walk stops at the first hop
  that isn't. The reason and the client are as in the table above.
- A hop's plain and wrapped IPv4 forms become the same value before the walk sees them.
- A comparison picks out and counts a request exactly when its client differs.

## What's only tested

Go's parsing, splitting a line into hops, reading and refusing settings, whether a network contains
an address (including networks written in wrapped form), and printing. Generated tests compare both
commands with a separate model, forge headers from arbitrary bytes, and swap plain forms for wrapped
ones. That Go gives one answer for each hop is checked on every call.

A million requests take about 5 seconds and 13 MB.
