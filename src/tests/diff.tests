// Examples of `diff`: what it shows, its exit code, and its warning of more trusted hops.
import server/scenarios { CommandResult, run_command, write_file }
import ../main { with_tool }
import ./helpers { logged, printed, requests, too_few_known, via_cdn, warning, with_cdn }

// What counts as a difference.

test "diff shows the requests whose client would change, and exits with 1" with scenarios {
  stdout = printed([
    "line 3: 203.0.113.9 -> 198.51.100.200",
    "  old: 203.0.113.9 (not a proxy); trusted: cdn 198.51.100.200 > balancer 10.0.1.5",
    "  new: 198.51.100.200 (not a proxy); trusted: balancer 10.0.1.5",
    "line 4: 198.51.100.7 -> 2001:db8::7",
    "  old: 198.51.100.7 (may not forward to server); trusted: none",
    "  new: 2001:db8::7 (not a proxy); trusted: cdn 198.51.100.7",
    "2 of 6 requests would be attributed differently; 1 would still have an unknown client",
  ])

  with_tool(() => {
    expect run_command("diff current proposed requests") == CommandResult { exit_code: 1, stdout }
  })
}

test "a new reason for the same client isn't a difference" with scenarios {
  stdout = "0 of 2 requests would be attributed differently\n"
  with_tool(() => {
    expect run_command("diff current proposed", input: "198.51.100.7\n198.51.100.200")
      == CommandResult { stdout, stderr: warning(:more_trusted, 1, first: 1) }
  })
}

test "a client that becomes unknown is a difference" with scenarios {
  stdout = printed([
    "line 1: 198.51.100.7 -> unknown",
    "  old: 198.51.100.7 (may not forward to server); trusted: none",
    `  new: unknown (malformed hop "junk"); trusted: cdn 198.51.100.7`,
    "1 of 1 request would be attributed differently",
  ])

  with_tool(() => {
    expect run_command("diff current proposed", input: "198.51.100.7 junk")
      == CommandResult { exit_code: 1, stdout }
  })
}

test "a client that stops being unknown is a difference, but two unknowns aren't" with scenarios {
  input = printed(["198.51.100.7 junk", "10.0.1.5 junk, 198.51.100.200", "10.0.1.5 junk"])
  stdout = printed([
    "line 1: 198.51.100.7 -> unknown",
    "  old: 198.51.100.7 (may not forward to server); trusted: none",
    `  new: unknown (malformed hop "junk"); trusted: cdn 198.51.100.7`,
    "line 2: unknown -> 198.51.100.200",
    `  old: unknown (malformed hop "junk"); trusted: cdn 198.51.100.200 > balancer 10.0.1.5`,
    "  new: 198.51.100.200 (not a proxy); trusted: balancer 10.0.1.5",
    "2 of 3 requests would be attributed differently; 1 would still have an unknown client",
  ])

  with_tool(() => {
    expect run_command("diff current proposed", input: input)
      == CommandResult { exit_code: 1, stdout }
  })
}

test "a long chain is read as far as either of the settings needs" with scenarios {
  input = "10.0.1.5 1.1.1.1, 203.0.113.9" + ", 10.0.0.1".repeat(each(1, 10, 11, 12, 24, 100))
  with_tool(() => {
    expect run_command("trace mesh", input: input).stdout.starts_with("line 1: 203.0.113.9 (")
    expect run_command("diff current mesh", input: input).stdout.lines()[0]
      == "line 1: 10.0.0.1 -> 203.0.113.9"
    expect run_command("diff mesh current", input: input).stdout.lines()[0]
      == "line 1: 203.0.113.9 -> 10.0.0.1"
  })
}

test "diff reads a log too, and counts a line that doesn't fit as unknown" with scenarios {
  input = printed([
    logged("10.0.1.5", via_cdn),
    logged("10.0.1.5", "203.0.113.9, 198.51.100.200"),
    "10.0.1.5 203.0.113.9, 198.51.100.200",
    logged("10.0.1.5", "-"),
  ])

  stdout = printed([
    "line 2: 203.0.113.9 -> 198.51.100.200",
    "  old: 203.0.113.9 (not a proxy); trusted: cdn 198.51.100.200 > balancer 10.0.1.5",
    "  new: 198.51.100.200 (not a proxy); trusted: balancer 10.0.1.5",
    "1 of 4 requests would be attributed differently; 1 would still have an unknown client",
  ])

  with_tool(() => {
    expect run_command("diff --log-format main current proposed", input: input)
      == CommandResult { exit_code: 1, stdout, stderr: warning(:misfits, 1, first: 3) }
  })
}

// The exit code.

test "diff exits with 1 for a change, however many requests are unknown" with scenarios {
  input = printed([
    "junk",
    "10.0.1.5 unknown",
    "::ffff:10.0.1.5:40112 203.0.113.9, ::ffff:198.51.100.200:443",
  ])

  stdout = printed([
    "line 3: 203.0.113.9 -> 198.51.100.200",
    "  old: 203.0.113.9 (not a proxy); trusted: cdn 198.51.100.200 > balancer 10.0.1.5",
    "  new: 198.51.100.200 (not a proxy); trusted: balancer 10.0.1.5",
    "1 of 3 requests would be attributed differently; 2 would still have an unknown client",
  ])

  with_tool(() => {
    expect run_command("diff current proposed", input: input)
      == CommandResult { exit_code: 1, stdout }
  })
}

test "diff exits with 0 only if more than half of the requests have a known client" with scenarios {
  half = printed(["10.0.1.5 203.0.113.9, 198.51.100.7", "10.0.1.5 -"])
  counts = "requests would be attributed differently; 1 would still have an unknown client\n"
  with_tool(() => {
    expect run_command("diff current proposed", input: half) == too_few_known("0 of 2 {counts}")
    expect run_command("diff current proposed", input: half + "192.0.2.4 junk\n")
      == CommandResult { stdout: "0 of 3 {counts}" }
  })
}

test "a blank line doesn't count against diff's all-clear, but an indented one does"
    with scenarios {
  with_tool(() => {
    expect run_command("diff current proposed", input: "192.0.2.4\n\n \t\n# comment\n")
      == CommandResult { stdout: "0 of 1 request would be attributed differently\n" }
    expect run_command("diff current proposed", input: "192.0.2.4\n\t192.0.2.4\n").exit_code == 2
  })
}

test "diff exits with 2 for a file in the wrong format" with scenarios {
  input = printed([`{"peer": "10.0.1.5"}`, "10.0.1.5,203.0.113.9", "GET / 10.0.1.5"])
  stdout = "0 of 3 requests would be attributed differently; 3 would still have an unknown client\n"
  with_tool(() => {
    expect run_command("diff current proposed", input: input) == too_few_known(stdout)
  })
}

test "diff exits with 2 for a file with no requests" with scenarios {
  with_tool(() => {
    expect run_command("diff current proposed", input: each("", "# nothing was recorded\n\n"))
      == too_few_known("0 of 0 requests would be attributed differently\n")
  })
}

test "diff exits with 2 for requests in UTF-16" with scenarios {
  input = concat([[0xff, 0xfe], requests.flat_map(byte => concat([[byte, 0]]))])
  stdout = "0 of 8 requests would be attributed differently; 8 would still have an unknown client\n"
  with_tool(() => {
    expect run_command("diff current proposed", input: input) == too_few_known(stdout)
    expect run_command("trace current", input: input).exit_code == 0
  })
}

test "diff exits with 2 for a log of mostly proxied requests without --log-format" with scenarios {
  fields = ` - - [06/Jan/2027:10:00:00 +0000] "GET / HTTP/1.1" 200 5 "-" "curl/8.5.0" `
  input = printed([
    "10.0.1.5" + fields + `"203.0.113.9, 198.51.100.200"`,
    "10.0.1.6" + fields + `"203.0.113.8, 198.51.100.7"`,
    "192.0.2.4" + fields + `"-"`,
  ])

  stdout = "0 of 3 requests would be attributed differently; 2 would still have an unknown client\n"
  with_tool(() => {
    expect run_command("diff current proposed", input: input) == too_few_known(stdout)
  })
}

test "diff exits with 2 for a log in another format, even if its visitors came directly"
    with scenarios {
  input = printed([
    logged("192.0.2.4", "-").trim_suffix(` "-"`),
    logged("192.0.2.5", "-").trim_suffix(` "-"`),
    logged("192.0.2.6", "-"),
  ])

  stdout = "0 of 3 requests would be attributed differently; 2 would still have an unknown client\n"
  stderr = too_few_known(stdout).stderr + warning(:misfits, 2, first: 1)
  with_tool(() => {
    expect run_command("diff --log-format main current proposed", input: input)
      == CommandResult { exit_code: 2, stdout, stderr }
  })
}

test "diff exits with 2 if a line doesn't fit, since it may hide a change" with scenarios {
  input = printed([
    logged("10.0.1.5", via_cdn),
    logged("10.0.1.5", "-"),
    logged("10.0.1.5", "203.0.113.9, 198.51.100.200") + " 0.003",
  ])

  stdout = "0 of 3 requests would be attributed differently; 1 would still have an unknown client\n"
  with_tool(() => {
    write_file("narrow", with_cdn("198.51.100.0/25"))
    expect run_command("diff --log-format main current narrow", input: input)
      == CommandResult { exit_code: 2, stdout, stderr: warning(:misfits, 1, first: 3) }
  })
}

test "diff's warning numbers a line that doesn't fit as the output would" with scenarios {
  input =
    printed([logged("10.0.1.5", via_cdn), logged("10.0.1.5", "-")]) + "\n".repeat(1000) + "junk"
  stdout = "0 of 3 requests would be attributed differently; 1 would still have an unknown client\n"
  with_tool(() => {
    expect run_command("diff --log-format main current proposed", input: input)
      == CommandResult { exit_code: 2, stdout, stderr: warning(:misfits, 1, first: 1003) }
  })
}

// The warning of more trusted hops.

test "diff warns of settings that would take a visitor for a proxy" with scenarios {
  input = printed(["10.0.1.5 203.0.113.9", "10.0.1.5 {via_cdn}"])
  stdout = "0 of 2 requests would be attributed differently\n"
  stderr = "realclient: more hops would be trusted in 1 unchanged request; the first is line 1\n"
  with_tool(() => {
    write_file("wide", with_cdn("0.0.0.0/0"))
    expect run_command("diff current wide", input: input) == CommandResult { stdout, stderr }
    expect run_command("diff wide current", input: input) == CommandResult { stdout }
  })
}

test "the warning of more trusted hops leaves out a request whose client would change"
    with scenarios {
  input = printed([
    "10.0.1.5 6.6.6.6, 203.0.113.9",
    "10.0.1.5",
    "10.0.1.5 ::ffff:203.0.113.9, 203.0.113.9",
    "192.0.2.4",
    "10.0.1.5 192.0.2.4",
  ])

  stdout = printed([
    "line 1: 203.0.113.9 -> 6.6.6.6",
    "  old: 203.0.113.9 (not a proxy); trusted: balancer 10.0.1.5",
    "  new: 6.6.6.6 (may not forward to cdn); trusted: cdn 203.0.113.9 > balancer 10.0.1.5",
    "1 of 5 requests would be attributed differently",
  ])

  with_tool(() => {
    write_file("wide", with_cdn("0.0.0.0/0"))
    expect run_command("diff current wide", input: input)
      == CommandResult { exit_code: 1, stdout, stderr: warning(:more_trusted, 2, first: 3) }
  })
}

test "diff warns of too few clients, then more trusted hops, then lines that don't fit"
    with scenarios {
  input = printed(["junk", logged("10.0.1.5", "203.0.113.9")])
  stdout = "0 of 2 requests would be attributed differently; 1 would still have an unknown client\n"
  stderr = too_few_known(stdout).stderr
    + warning(:more_trusted, 1, first: 2)
    + warning(:misfits, 1, first: 1)
  with_tool(() => {
    write_file("wide", with_cdn("0.0.0.0/0"))
    expect run_command("diff --log-format main current wide", input: input)
      == CommandResult { exit_code: 2, stdout, stderr }
  })
}
