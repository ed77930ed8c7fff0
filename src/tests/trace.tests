// Examples of `trace` on plain lines.
import server/scenarios { CommandResult, run_command, write_file }
import ../main { with_tool }
import ./helpers { believed, printed, requests }

test "the README's first request is read as it shows" with scenarios {
  with_tool(() => {
    expect run_command("trace current", input: "10.0.1.5 6.6.6.6, 203.0.113.9, 198.51.100.7\n")
      == CommandResult { stdout: "line 1: {believed}\n" }
  })
}

test "trace gives each request's client, reason and route" with scenarios {
  stdout = printed([
    "line 2: 203.0.113.9 (not a proxy); trusted: cdn 198.51.100.7 > balancer 10.0.1.5",
    "line 3: 203.0.113.9 (not a proxy); trusted: cdn 198.51.100.200 > balancer 10.0.1.5",
    "line 4: 198.51.100.7 (may not forward to server); trusted: none",
    `line 5: unknown (malformed hop "unknown"); trusted: cdn 198.51.100.7 > balancer 10.0.1.6`,
    "line 6: 10.0.1.5 (end of chain); trusted: balancer 10.0.1.5",
    "line 7: fe80::1%eth0 (not a proxy); trusted: none",
  ])

  with_tool(() => {
    expect run_command("trace current requests") == CommandResult { stdout }
    expect run_command("trace current", input: requests) == CommandResult { stdout }
    expect run_command("trace current", input: "") == CommandResult {}
  })
}

// Which proxies are trusted.

test "an address under several proxies is shown with each name that fits its place" with scenarios {
  settings = `
    {"proxies": {
      "outer": {"addresses": ["10.0.0.0/8"], "forwards_to": ["inner"]},
      "inner": {"addresses": ["10.0.0.0/8"], "forwards_to": ["server"]},
      "admin": {"addresses": ["10.0.0.1"], "forwards_to": ["server"]}
    }}
    `

  input = printed([
    "10.0.0.1 203.0.113.9",
    "10.0.0.1 203.0.113.9, 10.0.0.2",
    "10.0.0.4 203.0.113.9, 10.0.0.3, 10.0.0.2",
  ])

  stdout = printed([
    "line 1: 203.0.113.9 (not a proxy); trusted: inner|admin 10.0.0.1",
    "line 2: 203.0.113.9 (not a proxy); trusted: outer 10.0.0.2 > inner|admin 10.0.0.1",
    "line 3: 10.0.0.3 (may not forward to outer); trusted: outer 10.0.0.2 > inner 10.0.0.4",
  ])

  with_tool(() => {
    write_file("shared", settings)
    expect run_command("trace shared", input: input) == CommandResult { stdout }
  })
}

test "a proxy may forward to itself only if its settings say so" with scenarios {
  settings = `
    {"proxies": {
      "mesh": {"addresses": ["10.0.0.0/24"], "forwards_to": ["mesh", "server"]},
      "balancer": {"addresses": ["10.0.1.0/24"], "forwards_to": ["server"]}
    }}
    `

  input = printed(["10.0.0.1 203.0.113.9, 10.0.0.1, 10.0.0.2", "10.0.1.5 203.0.113.9, 10.0.1.5"])
  stdout = printed([
    "line 1: 203.0.113.9 (not a proxy); trusted: mesh 10.0.0.1 > mesh 10.0.0.2 > mesh 10.0.0.1",
    "line 2: 10.0.1.5 (may not forward to balancer); trusted: balancer 10.0.1.5",
  ])

  with_tool(() => {
    write_file("loops", settings)
    expect run_command("trace loops", input: input) == CommandResult { stdout }
  })
}

test "a proxy's network holds only addresses of its own family and zone" with scenarios {
  settings = `
    {"proxies": {
      "four": {"addresses": ["::ffff:10.0.0.0/104"], "forwards_to": ["server"]},
      "six": {"addresses": ["::/0"], "forwards_to": ["server"]},
      "link": {"addresses": ["fe80::%eth0/64"], "forwards_to": ["server"]}
    }}
    `

  input = printed([
    "10.255.255.255 203.0.113.9",
    "::ffff:11.0.0.0 203.0.113.9",
    "64:ff9b::10.0.0.1 203.0.113.9",
    "[fe80::1%eth0]:443 203.0.113.9",
    "fe80::1%ETH0 203.0.113.9",
  ])

  stdout = printed([
    "line 1: 203.0.113.9 (not a proxy); trusted: four 10.255.255.255",
    "line 2: 11.0.0.0 (not a proxy); trusted: none",
    "line 3: 203.0.113.9 (not a proxy); trusted: six 64:ff9b::a00:1",
    "line 4: 203.0.113.9 (not a proxy); trusted: link fe80::1%eth0",
    "line 5: fe80::1%ETH0 (not a proxy); trusted: none",
  ])

  with_tool(() => {
    write_file("families", settings)
    expect run_command("trace families", input: input) == CommandResult { stdout }
  })
}

// How lines and hops are read.

test "lines may end in CR LF, or in nothing" with scenarios {
  with_tool(() => {
    expect run_command("trace current", input: "::1\r\n\r\n10.0.1.5 10.0.1.6").stdout == printed([
      "line 1: ::1 (not a proxy); trusted: none",
      "line 3: 10.0.1.6 (may not forward to balancer); trusted: balancer 10.0.1.5",
    ])
  })
}

test "a CR alone doesn't end a line, and is shown escaped, as ESC is" with scenarios {
  input = printed(["10.0.1.5 \x1b[2J", "10.0.1.5 203.0.113.9\r192.0.2.4"])
  stdout = printed([
    `line 1: unknown (malformed hop "\u001b[2J"); trusted: balancer 10.0.1.5`,
    `line 2: unknown (malformed hop "203.0.113.9\r192.0.2.4"); trusted: balancer 10.0.1.5`,
  ])

  with_tool(() => {
    expect run_command("trace current", input: input) == CommandResult { stdout }
  })
}

test "a header can't stand in for a missing peer" with scenarios {
  line = each(" ", "\t") + each("10.0.1.5 203.0.113.9", "203.0.113.9", "# not a comment")
  with_tool(() => {
    expect run_command("trace current", input: line).stdout
      == printed([`line 1: unknown (malformed hop ""); trusted: none`])
  })
}

test "an empty peer or an empty entry is a malformed hop, and the run goes on" with scenarios {
  input = printed([
    "10.0.1.5 203.0.113.9\r",
    "\r",
    " 10.0.1.5 203.0.113.9",
    "10.0.1.5 203.0.113.9,,198.51.100.7",
    "10.0.1.5 203.0.113.9,",
  ]) + "10.0.1.5"

  stdout = printed([
    "line 1: 203.0.113.9 (not a proxy); trusted: balancer 10.0.1.5",
    `line 3: unknown (malformed hop ""); trusted: none`,
    `line 4: unknown (malformed hop ""); trusted: cdn 198.51.100.7 > balancer 10.0.1.5`,
    `line 5: unknown (malformed hop ""); trusted: balancer 10.0.1.5`,
    "line 6: 10.0.1.5 (end of chain); trusted: balancer 10.0.1.5",
  ])

  with_tool(() => {
    expect run_command("trace current", input: input) == CommandResult { stdout }
  })
}

test "a wrapped address may have a port, as a plain one may" with scenarios {
  input = printed([
    "10.0.1.5:80 203.0.113.9",
    "::ffff:10.0.1.5:80 203.0.113.9",
    "0:0:0:0:0:FFFF:10.0.1.5:65535 ::ffff:203.0.113.9:0, ::ffff:198.51.100.7:443",
  ])

  stdout = printed([
    "line 1: 203.0.113.9 (not a proxy); trusted: balancer 10.0.1.5",
    "line 2: 203.0.113.9 (not a proxy); trusted: balancer 10.0.1.5",
    "line 3: 203.0.113.9 (not a proxy); trusted: cdn 198.51.100.7 > balancer 10.0.1.5",
  ])

  with_tool(() => {
    expect run_command("trace current", input: input) == CommandResult { stdout }
  })
}

test "a hop that only resembles a wrapped address with a port isn't taken for one" with scenarios {
  input = printed([
    "::ffff:a00:105:80 203.0.113.9",
    "::ffff:10.0.1.5:65536 203.0.113.9",
    "::ffff:10.0.1.5: 203.0.113.9",
    "64:ff9b::10.0.1.5:80",
    "::10.0.1.5:80",
    "[::ffff:10.0.1.5:80]",
    "::ffff:10.0.1.5%eth0:80",
  ])

  stdout = printed([
    "line 1: ::ffff:a00:105:80 (not a proxy); trusted: none",
    `line 2: unknown (malformed hop "::ffff:10.0.1.5:65536"); trusted: none`,
    `line 3: unknown (malformed hop "::ffff:10.0.1.5:"); trusted: none`,
    `line 4: unknown (malformed hop "64:ff9b::10.0.1.5:80"); trusted: none`,
    `line 5: unknown (malformed hop "::10.0.1.5:80"); trusted: none`,
    `line 6: unknown (malformed hop "[::ffff:10.0.1.5:80]"); trusted: none`,
    `line 7: unknown (malformed hop "::ffff:10.0.1.5%eth0:80"); trusted: none`,
  ])

  with_tool(() => {
    expect run_command("trace current", input: input) == CommandResult { stdout }
  })
}

test "a malformed hop can't reach the terminal as it is" with scenarios {
  with_tool(() => {
    input = concat(["10.0.1.5 \x1b[2J\r\"\u{202e}\u{9b}", [0xff]])
    hop = `"\u001b[2J\r\"` + "\u{fffd}".repeat(3) + `"`
    expect run_command("trace current", input: input).stdout
      == "line 1: unknown (malformed hop {hop}); trusted: balancer 10.0.1.5\n"
  })
}
