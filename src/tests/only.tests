// Examples of `trace --only`: what it shows, what it warns of, and what it refuses.
import shlex
import server/scenarios { CommandResult, run_command }
import ../main { with_tool }
import ./helpers { believed, from_balancer, logged, printed, requests, trouble, via_cdn, warning }

fn trace_only(address: Str, input: [u8]) -> CommandResult {
  run_command(shlex.join(["trace", "--only", address, "current"]), input: input)
}

test "--only picks a proxy's requests, or a visitor's, out of the README's file" with scenarios {
  with_tool(() => {
    all = run_command("trace current requests").stdout
    lines = all.lines()
    expect trace_only("198.51.100.7", requests).stdout == printed([lines[0], lines[2], lines[3]])
    expect trace_only("203.0.113.9", requests) == CommandResult {
      stdout: printed([lines[0], lines[1]]),
      stderr: warning(:left_out, 1, first: 5),
    }
  })
}

test "--only shows an address's requests, however it's spelled, and no others" with scenarios {
  input = printed([
    "# a sample",
    "10.0.1.5 203.0.113.9, 198.51.100.7",
    "10.0.1.5 203.0.113.90, 198.51.100.7",
    "10.0.1.5 [::ffff:cb00:7109]:443",
    "203.0.113.9:5000",
    "10.0.1.5",
  ])

  stdout = printed([
    "line 2: {believed}",
    "line 4: 203.0.113.9 (not a proxy); trusted: balancer 10.0.1.5",
    "line 5: 203.0.113.9 (not a proxy); trusted: none",
  ])

  address = each("203.0.113.9", "203.0.113.9/32", "::ffff:203.0.113.9", "0::FFFF:CB00:7109/128")
  with_tool(() => {
    expect trace_only(address, input) == CommandResult { stdout }
  })
}

test "--only shows a request through a network once, even if its client is unknown" with scenarios {
  input = printed([
    "10.0.1.5 203.0.113.9, 198.51.100.7",
    "10.0.1.5 203.0.113.9, 198.51.100.128",
    "198.51.100.127",
    "10.0.1.5 unknown, 198.51.100.7",
    "10.0.1.5 198.51.100.8, 198.51.100.7",
    "10.0.1.5 198.51.100.7:99999",
  ])

  route = "trusted: cdn 198.51.100.7 > balancer 10.0.1.5"
  stdout = printed([
    "line 1: {believed}",
    "line 3: 198.51.100.127 (may not forward to server); trusted: none",
    "line 4: unknown (malformed hop \"unknown\"); {route}",
    "line 5: 198.51.100.8 (may not forward to cdn); {route}",
  ])

  with_tool(() => {
    expect trace_only("198.51.100.0/25", input)
      == CommandResult { stdout, stderr: warning(:left_out, 1, first: 6) }
  })
}

test "--only prints nothing and exits with 0 if no request matches" with scenarios {
  input = printed(["fe80::1%eth0", "10.0.1.5 {via_cdn}"])
  with_tool(() => {
    expect trace_only(each("fe80::1", "fe80::1%ETH0", "::/0"), input) == CommandResult {}
  })
}

test "--only doesn't match an address beyond the first untrusted hop" with scenarios {
  input = printed([
    "6.6.6.6 203.0.113.9",
    "junk 203.0.113.9",
    "10.0.1.5 203.0.113.9, 6.6.6.6, 198.51.100.7",
    "10.0.1.5 203.0.113.9, unknown, 198.51.100.7",
    "10.0.1.5 203.0.113.9, 10.0.1.6",
  ])

  stderr = warning(:left_out, 2, first: 2)
  with_tool(() => {
    expect trace_only("203.0.113.9", input) == CommandResult { stderr }
  })
}

test "--only hides a line that doesn't fit, but the warning counts it" with scenarios {
  input = printed([
    logged("10.0.1.6", "203.0.113.9", agent: "10.0.1.5"),
    "10.0.1.5 203.0.113.9",
    logged("10.0.1.5", "-"),
    logged("10.0.1.5", "2001:DB8::7, 198.51.100.7"),
  ])

  stdout = printed([
    "line 3: {from_balancer}",
    "line 4: 2001:db8::7 (not a proxy); trusted: cdn 198.51.100.7 > balancer 10.0.1.5",
  ])

  with_tool(() => {
    expect run_command("trace --log-format main --only ::ffff:10.0.1.5 current", input: input)
      == CommandResult { stdout, stderr: warning(:misfits, 1, first: 2) }
  })
}

test "--only warns of a log's lines that have gained a prefix" with scenarios {
  line = logged("10.0.1.5", via_cdn)
  input = printed(["--", "a.log:{line}", "b.log:{line}"])
  stderr = printed([
    "realclient: --only left out 2 requests stopped by a malformed hop; the first is line 2",
    "realclient: 1 line doesn't fit the log format; the first is line 1",
  ])

  with_tool(() => {
    expect run_command("trace --log-format main --only 203.0.113.9 current", input: input)
      == CommandResult { stderr }
  })
}

test "--only warns of a log that's read without --log-format" with scenarios {
  with_tool(() => {
    expect trace_only("203.0.113.9", logged("10.0.1.5", via_cdn))
      == CommandResult { stderr: warning(:left_out, 1, first: 1) }
  })
}

test "--only doesn't warn of a request that it shows, or that stops before a malformed hop"
    with scenarios {
  input = printed([
    "10.0.1.5 unknown, 198.51.100.7",
    "10.0.1.5 junk, 203.0.113.9",
    "10.0.1.5 198.51.100.7, unknown",
    "192.0.2.4 junk",
  ])

  stdout = printed([
    `line 1: unknown (malformed hop "unknown"); trusted: cdn 198.51.100.7 > balancer 10.0.1.5`,
  ])

  with_tool(() => {
    expect trace_only("198.51.100.7", input)
      == CommandResult { stdout, stderr: warning(:left_out, 1, first: 3) }
  })
}

test "--only refuses what the settings would, before any request is read" with scenarios {
  (address, problem) = each(
    ("10.0.1.5/24", "has bits set after its prefix length"),
    ("::ffff:10.0.1.5%eth0", "can't have that zone"),
    (each("", "cdn", "-x", " 10.0.1.5", "10.0.1.5:80", "[::1]"), "isn't an address or a network"),
  )

  refusal = trouble("--only: \"{address}\" {problem}")
  with_tool(() => {
    expect trace_only(address, "10.0.1.5\n") == refusal
    expect run_command(shlex.join(["trace", "--only", address, "current", "missing"])) == refusal
  })
}

test "diff doesn't take --only" with scenarios {
  with_tool(() => {
    refused = run_command("diff --only 10.0.1.5 current current", input: "10.0.1.5\n")
    expect refused.exit_code == 2 and refused.stdout == "" and refused.stderr.contains("--only")
  })
}
