// These tests run the real main on a simulated machine.
import shlex
import server/scenarios { CommandResult, run_command, start_command, write_file }
import ./tests/helpers {
  access_log, believed, current, from_balancer, logged, mesh, misfit, printed, proposed, requests,
  trouble, via_cdn, warning,
}

pub fn with_tool(scene: fn()) {
  scenarios.run(
    main,
    autostart: false,
    files: [("current", current), ("proposed", proposed), ("mesh", mesh), ("requests", requests)],
    scene,
  )
}

test "trace gives each request's client, reason and route" with scenarios {
  stdout = printed([
    "line 2: 203.0.113.9 (not a proxy); trusted: cdn 198.51.100.7 > balancer 10.0.1.5",
    "line 3: 203.0.113.9 (not a proxy); trusted: cdn 198.51.100.200 > balancer 10.0.1.5",
    "line 4: 198.51.100.7 (may not forward to server); trusted: none",
    `line 5: unknown (malformed hop "unknown"); trusted: cdn 198.51.100.7 > balancer 10.0.1.6`,
    "line 6: 10.0.1.5 (end of chain); trusted: balancer 10.0.1.5",
    "line 7: fe80::1%eth0 (not a proxy); trusted: none",
  ])

  with_tool(() => {
    expect run_command("trace current requests") == CommandResult { stdout }
    expect run_command("trace current", input: requests) == CommandResult { stdout }
    expect run_command("trace current", input: "") == CommandResult {}
  })
}

test "a wrapped address may have a port, as a plain one may" with scenarios {
  input = printed([
    "10.0.1.5:80 203.0.113.9",
    "::ffff:10.0.1.5:80 203.0.113.9",
    "0:0:0:0:0:FFFF:10.0.1.5:65535 ::ffff:203.0.113.9:0, ::ffff:198.51.100.7:443",
  ])

  stdout = printed([
    "line 1: 203.0.113.9 (not a proxy); trusted: balancer 10.0.1.5",
    "line 2: 203.0.113.9 (not a proxy); trusted: balancer 10.0.1.5",
    "line 3: 203.0.113.9 (not a proxy); trusted: cdn 198.51.100.7 > balancer 10.0.1.5",
  ])

  with_tool(() => {
    expect run_command("trace current", input: input) == CommandResult { stdout }
  })
}

test "nothing that only resembles that is taken for it" with scenarios {
  input = printed([
    "::ffff:a00:105:80 203.0.113.9",
    "::ffff:10.0.1.5:65536 203.0.113.9",
    "::ffff:10.0.1.5: 203.0.113.9",
    "64:ff9b::10.0.1.5:80",
    "::10.0.1.5:80",
    "[::ffff:10.0.1.5:80]",
    "::ffff:10.0.1.5%eth0:80",
  ])

  stdout = printed([
    "line 1: ::ffff:a00:105:80 (not a proxy); trusted: none",
    `line 2: unknown (malformed hop "::ffff:10.0.1.5:65536"); trusted: none`,
    `line 3: unknown (malformed hop "::ffff:10.0.1.5:"); trusted: none`,
    `line 4: unknown (malformed hop "64:ff9b::10.0.1.5:80"); trusted: none`,
    `line 5: unknown (malformed hop "::10.0.1.5:80"); trusted: none`,
    `line 6: unknown (malformed hop "[::ffff:10.0.1.5:80]"); trusted: none`,
    `line 7: unknown (malformed hop "::ffff:10.0.1.5%eth0:80"); trusted: none`,
  ])

  with_tool(() => {
    expect run_command("trace current", input: input) == CommandResult { stdout }
  })
}

test "settings can't have a port, in either form" with scenarios {
  address = each("10.0.1.5:80", "::ffff:10.0.1.5:80", "[::ffff:10.0.1.5]:80")
  entry = `{"addresses": ["` + address + `"], "forwards_to": ["server"]}`
  with_tool(() => {
    write_file("bad", `{"proxies": {"balancer": ` + entry + "}}")
    expect run_command("trace bad", input: "10.0.1.5\n")
      == trouble("bad: balancer: \"{address}\" isn't an address or a network")
  })
}

test "lines may end in CR LF, or in nothing" with scenarios {
  with_tool(() => {
    expect run_command("trace current", input: "::1\r\n\r\n10.0.1.5 10.0.1.6").stdout == printed([
      "line 1: ::1 (not a proxy); trusted: none",
      "line 3: 10.0.1.6 (may not forward to balancer); trusted: balancer 10.0.1.5",
    ])
  })
}

test "a header can't stand in for a missing peer" with scenarios {
  line = each(" ", "\t") + each("10.0.1.5 203.0.113.9", "203.0.113.9", "# not a comment")
  with_tool(() => {
    expect run_command("trace current", input: line).stdout
      == printed([`line 1: unknown (malformed hop ""); trusted: none`])
  })
}

test "a malformed hop can't reach the terminal as it is" with scenarios {
  with_tool(() => {
    input = concat(["10.0.1.5 \x1b[2J\r\"\u{202e}\u{9b}", [0xff]])
    hop = `"\u001b[2J\r\"` + "\u{fffd}".repeat(3) + `"`
    expect run_command("trace current", input: input).stdout
      == "line 1: unknown (malformed hop {hop}); trusted: balancer 10.0.1.5\n"
  })
}

test "trouble with the files or the arguments exits with 2" with scenarios {
  with_tool(() => {
    write_file("bad", `{"proxies": {"a": {"addresses": ["::1/64"], "forwards_to": []}}}`)
    expect run_command("trace bad requests")
      == trouble(`bad: a: "::1/64" has bits set after its prefix length`)
    expect run_command("diff current bad requests")
      == trouble(`bad: a: "::1/64" has bits set after its prefix length`)
    expect run_command("diff current proposed x") == trouble("x: no such file or folder")
    expect run_command("trace x requests") == trouble("x: no such file or folder")
    expect run_command("trace current x") == trouble("x: no such file or folder")
    expect run_command(each("", "trace", "walk current")).exit_code == 2
  })
}

test "a reader that goes away ends the tool with 141" with scenarios {
  with_tool(() => {
    process = start_command("trace current requests")
    process.close_output()
    expect process.wait_for_exit(1m) == 141
  })
}

fn trace_log(format: Str, input: [u8]) -> CommandResult {
  run_command(shlex.join(["trace", "--log-format", format, "current"]), input: input)
}

test "an access log is read as it is" with scenarios {
  log = each("", "\u{feff}") + printed([
    logged("10.0.1.5", via_cdn),
    logged("10.0.1.5", "-"),
    logged("::ffff:10.0.1.5", each("", " \t")),
    "",
    logged("10.0.1.5", "-, 198.51.100.7"),
    logged("192.0.2.4", "6.6.6.6") + "\r",
    logged("unix:", via_cdn),
    logged("-", via_cdn),
    logged("#", via_cdn),
  ])

  stdout = printed([
    "line 1: {believed}",
    "line 2: {from_balancer}",
    "line 3: {from_balancer}",
    `line 5: unknown (malformed hop "-"); trusted: cdn 198.51.100.7 > balancer 10.0.1.5`,
    "line 6: 192.0.2.4 (not a proxy); trusted: none",
    `line 7: unknown (malformed hop "unix:"); trusted: none`,
    `line 8: unknown (malformed hop "-"); trusted: none`,
    `line 9: unknown (malformed hop "#"); trusted: none`,
  ])

  with_tool(() => {
    write_file("access.log", log)
    expect run_command("trace --log-format main current access.log") == CommandResult { stdout }
  })
}

test "the README's log is read as it shows" with scenarios {
  stdout = printed(["line 1: {believed}", "line 2: {from_balancer}", "line 3: {misfit}"])
  with_tool(() => {
    expect trace_log("main", access_log)
      == CommandResult { stdout, stderr: warning(:misfits, 1, first: 3) }
  })
}

test "an escaped quote stays in its field, and escapes aren't undone" with scenarios {
  input = printed([
    logged("10.0.1.5", via_cdn, agent: `x\x22 \x226.6.6.6`).replace("- - [", "- a b] [c ["),
    logged("10.0.1.5", via_cdn, agent: `x\" \"6.6.6.6\\`).replace("GET /", `GET /\"`),
    logged("10.0.1.5", `\" \"6.6.6.6\\, ` + via_cdn),
    logged("10.0.1.5", `203.0.113.9\x2C 198.51.100.7`),
    logged("10.0.1.5", `fe80::1%a\x62`),
  ])

  stdout = printed([
    "line 1: {believed}",
    "line 2: {believed}",
    "line 3: {believed}",
    `line 4: unknown (malformed hop "203.0.113.9\\x2C 198.51.100.7"); trusted: balancer 10.0.1.5`,
    `line 5: unknown (malformed hop "fe80::1%a\\x62"); trusted: balancer 10.0.1.5`,
  ])

  with_tool(() => { expect trace_log("main", input) == CommandResult { stdout } })
}

test "a line that doesn't fit has no client, and the run goes on" with scenarios {
  input = printed([
    logged("10.0.1.5", via_cdn),
    logged("10.0.1.5", "-", agent: "6.6.6.6").trim_suffix(` "-"`),
    "# rotated",
    logged("10.0.1.5", via_cdn) + " 0.004",
    logged("192.0.2.4", "-").trim_suffix(` "-"`),
    " \t",
  ]) + logged("10.0.1.5", via_cdn).trim_suffix("\"")

  stdout = "line 1: {believed}\n" + [2, 3, 4, 5, 7].map(n => "line {n}: {misfit}\n").join("")
  stderr = "realclient: 5 lines don't fit the log format; the first is line 2\n"
  with_tool(() => {
    expect trace_log("main", input) == CommandResult { stdout, stderr }
  })
}

test "a format may write JSON" with scenarios {
  format =
    `{"ua":"$http_user_agent","xff":"$http_x_forwarded_for","status":$status,"ip":"$remote_addr"}`
  input = printed([
    `{"ua":"\",\"xff\":\"6.6.6.6","xff":"203.0.113.9, 198.51.100.7","status":200,"ip":"10.0.1.5"}`,
    `{"ua":"","xff":"","status":200,"ip":"10.0.1.5"}`,
    `{"xff":"203.0.113.9","ua":"6.6.6.6","status":200,"ip":"10.0.1.5"}`,
    `{"ua":"","xff":"","status":200,"ip":"10.0.1.5 6.6.6.6"}`,
    `{"ua":"","xff":"","status":200,"ip":""}`,
  ])

  stdout = printed([
    "line 1: {believed}",
    "line 2: {from_balancer}",
    "line 3: {misfit}",
    `line 4: unknown (malformed hop "10.0.1.5 6.6.6.6"); trusted: none`,
    `line 5: unknown (malformed hop ""); trusted: none`,
  ])

  stderr = warning(:misfits, 1, first: 3)
  with_tool(() => {
    expect trace_log(format, input) == CommandResult { stdout, stderr }
  })
}

test "a rewritten $remote_addr isn't the peer, and a user can't start a comment" with scenarios {
  start = each("", "--")  // A format may look like an option.
  format = start + `$remote_user $remote_addr "$http_x_forwarded_for" "$realip_remote_addr"`
  input =
    ["-", "# me"].map(user => "{start}{user} 203.0.113.9 \"{via_cdn}\" \"10.0.1.5\"\n").join("")
  with_tool(() => {
    expect trace_log(format, input)
      == CommandResult { stdout: "line 1: {believed}\nline 2: {believed}\n" }
  })
}

test "a format without the peer or the header is refused, with its name" with scenarios {
  peer = "alone between two quotes, or at its start with a space after it"
  header = "$http_x_forwarded_for alone between two quotes"
  (format, needs) = each(
    (`$remote_addr "$http_x_forwarded_for" peer=$realip_remote_addr`, "$realip_remote_addr {peer}"),
    (`[$remote_addr] "$http_x_forwarded_for"`, "$remote_addr {peer}"),
    (`$remote_addr "$http_user_agent"`, "{header}"),
    ("", "$remote_addr {peer}, and {header}"),
  )

  command = each("trace current", "diff current proposed") + each("", " missing")
  with_tool(() => {
    input = "203.0.113.9 \"{via_cdn}\" peer=10.0.1.5\n"
    expect run_command("{command} {shlex.join(["--log-format", format])}", input: input)
      == trouble("the log format needs {needs}")
  })
}

test "so is one that braces the peer or puts a backslash before a variable" with scenarios {
  braces = `"${realip_remote_addr}" (leave out the braces)`
  backslash = `"\$" (a backslash before a variable can undo an escape)`
  (format, input, hazards) = each(
    (
      `$remote_addr "$http_x_forwarded_for" "${realip_remote_addr}"`,
      `6.6.6.6 "6.6.6.6" "203.0.113.9"`,
      "{braces}",
    ),
    (
      `$remote_addr CORP\$remote_user "$http_x_forwarded_for"`,
      `10.0.1.5 CORP\ann "203.0.113.9"`,
      "{backslash}",
    ),
    (`\${realip_remote_addr}`, "", "{braces} or {backslash}"),
  )

  command = each("trace current", "diff current current")
  with_tool(() => {
    expect run_command("{command} {shlex.join(["--log-format", format])}", input: "{input}\n")
      == trouble("the log format can't have {hazards}")
  })
}

test "so is one that has the true peer in capitals" with scenarios {
  peer = each("$REALIP_REMOTE_ADDR", `${Realip_remote_addr}`)
  format = "$remote_addr \"{peer}\" \"$http_x_forwarded_for\""
  command = each("trace current", "diff current current")
  input = printed([`10.0.1.5 "203.0.113.9" "6.6.6.6"`])
  hazard = "a capital letter in the true peer's variable (write $realip_remote_addr)"
  with_tool(() => {
    expect run_command("{command} {shlex.join(["--log-format", format])}", input: input)
      == trouble("the log format can't have {hazard}")
  })
}

test "a repeated option is refused, even with the same value" with scenarios {
  (command, option, first, second) = each(
    ("trace current", "--only", each("203.0.113.9", "junk"), each("192.0.2.1", "203.0.113.9")),
    (each("trace current", "diff current current"), "--log-format", each("main", "junk"), "main"),
  )

  arguments = "{command} {option} {first} {option}{each(" ", "=")}{second}"
  with_tool(() => {
    refused = run_command(arguments, input: "10.0.1.5 203.0.113.9\n")
    expect refused.exit_code == 2 and refused.stdout == ""
    expect refused.stderr.contains("{option} was given twice")
  })
}

test "an address under several proxies is shown with each name that fits its place" with scenarios {
  settings = `
    {"proxies": {
      "outer": {"addresses": ["10.0.0.0/8"], "forwards_to": ["inner"]},
      "inner": {"addresses": ["10.0.0.0/8"], "forwards_to": ["server"]},
      "admin": {"addresses": ["10.0.0.1"], "forwards_to": ["server"]}
    }}
    `

  input = printed([
    "10.0.0.1 203.0.113.9",
    "10.0.0.1 203.0.113.9, 10.0.0.2",
    "10.0.0.4 203.0.113.9, 10.0.0.3, 10.0.0.2",
  ])

  stdout = printed([
    "line 1: 203.0.113.9 (not a proxy); trusted: inner|admin 10.0.0.1",
    "line 2: 203.0.113.9 (not a proxy); trusted: outer 10.0.0.2 > inner|admin 10.0.0.1",
    "line 3: 10.0.0.3 (may not forward to outer); trusted: outer 10.0.0.2 > inner 10.0.0.4",
  ])

  with_tool(() => {
    write_file("shared", settings)
    expect run_command("trace shared", input: input) == CommandResult { stdout }
  })
}

test "a proxy may forward to itself only if its settings say so" with scenarios {
  settings = `
    {"proxies": {
      "mesh": {"addresses": ["10.0.0.0/24"], "forwards_to": ["mesh", "server"]},
      "balancer": {"addresses": ["10.0.1.0/24"], "forwards_to": ["server"]}
    }}
    `

  input = printed(["10.0.0.1 203.0.113.9, 10.0.0.1, 10.0.0.2", "10.0.1.5 203.0.113.9, 10.0.1.5"])
  stdout = printed([
    "line 1: 203.0.113.9 (not a proxy); trusted: mesh 10.0.0.1 > mesh 10.0.0.2 > mesh 10.0.0.1",
    "line 2: 10.0.1.5 (may not forward to balancer); trusted: balancer 10.0.1.5",
  ])

  with_tool(() => {
    write_file("loops", settings)
    expect run_command("trace loops", input: input) == CommandResult { stdout }
  })
}

test "a proxy's network holds only addresses of its own family and zone" with scenarios {
  settings = `
    {"proxies": {
      "four": {"addresses": ["::ffff:10.0.0.0/104"], "forwards_to": ["server"]},
      "six": {"addresses": ["::/0"], "forwards_to": ["server"]},
      "link": {"addresses": ["fe80::%eth0/64"], "forwards_to": ["server"]}
    }}
    `

  input = printed([
    "10.255.255.255 203.0.113.9",
    "::ffff:11.0.0.0 203.0.113.9",
    "64:ff9b::10.0.0.1 203.0.113.9",
    "[fe80::1%eth0]:443 203.0.113.9",
    "fe80::1%ETH0 203.0.113.9",
  ])

  stdout = printed([
    "line 1: 203.0.113.9 (not a proxy); trusted: four 10.255.255.255",
    "line 2: 11.0.0.0 (not a proxy); trusted: none",
    "line 3: 203.0.113.9 (not a proxy); trusted: six 64:ff9b::a00:1",
    "line 4: 203.0.113.9 (not a proxy); trusted: link fe80::1%eth0",
    "line 5: fe80::1%ETH0 (not a proxy); trusted: none",
  ])

  with_tool(() => {
    write_file("families", settings)
    expect run_command("trace families", input: input) == CommandResult { stdout }
  })
}

test "settings that forward to a misspelled proxy are refused, with its name" with scenarios {
  with_tool(() => {
    write_file("bad", current.replace(`["balancer"]`, `["balancr"]`))
    expect run_command("trace bad", input: "10.0.1.5 203.0.113.9\n")
      == trouble(`bad: cdn forwards to "balancr", which isn't a proxy or "server"`)
  })
}

test "an empty peer or an empty entry is a malformed hop, and the run goes on" with scenarios {
  input = printed([
    "10.0.1.5 203.0.113.9\r",
    "\r",
    " 10.0.1.5 203.0.113.9",
    "10.0.1.5 203.0.113.9,,198.51.100.7",
    "10.0.1.5 203.0.113.9,",
  ]) + "10.0.1.5"

  stdout = printed([
    "line 1: 203.0.113.9 (not a proxy); trusted: balancer 10.0.1.5",
    `line 3: unknown (malformed hop ""); trusted: none`,
    `line 4: unknown (malformed hop ""); trusted: cdn 198.51.100.7 > balancer 10.0.1.5`,
    `line 5: unknown (malformed hop ""); trusted: balancer 10.0.1.5`,
    "line 6: 10.0.1.5 (end of chain); trusted: balancer 10.0.1.5",
  ])

  with_tool(() => {
    expect run_command("trace current", input: input) == CommandResult { stdout }
  })
}

test "a CR alone doesn't end a line, and is shown escaped, as ESC is" with scenarios {
  input = printed(["10.0.1.5 \x1b[2J", "10.0.1.5 203.0.113.9\r192.0.2.4"])
  stdout = printed([
    `line 1: unknown (malformed hop "\u001b[2J"); trusted: balancer 10.0.1.5`,
    `line 2: unknown (malformed hop "203.0.113.9\r192.0.2.4"); trusted: balancer 10.0.1.5`,
  ])

  with_tool(() => {
    expect run_command("trace current", input: input) == CommandResult { stdout }
  })
}

test "if a format has the peer or the header twice, the first is read" with scenarios {
  format =
    `$remote_addr ${request_time}s "$remote_addr" "$http_x_forwarded_for" "$http_x_forwarded_for"`
  input = printed([`10.0.1.5 0.003s "192.0.2.4" "203.0.113.9" "6.6.6.6"`])
  stdout = "line 1: 203.0.113.9 (not a proxy); trusted: balancer 10.0.1.5\n"
  with_tool(() => { expect trace_log(format, input) == CommandResult { stdout } })
}
