// Examples of `--log-format`: how a log is read, and which formats are refused.
import shlex
import server/scenarios { CommandResult, run_command, write_file }
import ../main { with_tool }
import ./helpers {
  access_log, believed, from_balancer, logged, misfit, printed, trouble, via_cdn, warning,
}

fn trace_log(format: Str, input: [u8]) -> CommandResult {
  run_command(shlex.join(["trace", "--log-format", format, "current"]), input: input)
}

test "the README's log is read as it shows" with scenarios {
  stdout = printed(["line 1: {believed}", "line 2: {from_balancer}", "line 3: {misfit}"])
  with_tool(() => {
    expect trace_log("main", access_log)
      == CommandResult { stdout, stderr: warning(:misfits, 1, first: 3) }
  })
}

test "each line of a log in the format main gets its peer's and its header's verdict"
    with scenarios {
  log = each("", "\u{feff}") + printed([
    logged("10.0.1.5", via_cdn),
    logged("10.0.1.5", "-"),
    logged("::ffff:10.0.1.5", each("", " \t")),
    "",
    logged("10.0.1.5", "-, 198.51.100.7"),
    logged("192.0.2.4", "6.6.6.6") + "\r",
    logged("unix:", via_cdn),
    logged("-", via_cdn),
    logged("#", via_cdn),
  ])

  stdout = printed([
    "line 1: {believed}",
    "line 2: {from_balancer}",
    "line 3: {from_balancer}",
    `line 5: unknown (malformed hop "-"); trusted: cdn 198.51.100.7 > balancer 10.0.1.5`,
    "line 6: 192.0.2.4 (not a proxy); trusted: none",
    `line 7: unknown (malformed hop "unix:"); trusted: none`,
    `line 8: unknown (malformed hop "-"); trusted: none`,
    `line 9: unknown (malformed hop "#"); trusted: none`,
  ])

  with_tool(() => {
    write_file("access.log", log)
    expect run_command("trace --log-format main current access.log") == CommandResult { stdout }
  })
}

test "an escaped quote stays in its field, and escapes aren't undone" with scenarios {
  input = printed([
    logged("10.0.1.5", via_cdn, agent: `x\x22 \x226.6.6.6`).replace("- - [", "- a b] [c ["),
    logged("10.0.1.5", via_cdn, agent: `x\" \"6.6.6.6\\`).replace("GET /", `GET /\"`),
    logged("10.0.1.5", `\" \"6.6.6.6\\, ` + via_cdn),
    logged("10.0.1.5", `203.0.113.9\x2C 198.51.100.7`),
    logged("10.0.1.5", `fe80::1%a\x62`),
  ])

  stdout = printed([
    "line 1: {believed}",
    "line 2: {believed}",
    "line 3: {believed}",
    `line 4: unknown (malformed hop "203.0.113.9\\x2C 198.51.100.7"); trusted: balancer 10.0.1.5`,
    `line 5: unknown (malformed hop "fe80::1%a\\x62"); trusted: balancer 10.0.1.5`,
  ])

  with_tool(() => { expect trace_log("main", input) == CommandResult { stdout } })
}

test "a line that doesn't fit has no client, and the run goes on" with scenarios {
  input = printed([
    logged("10.0.1.5", via_cdn),
    logged("10.0.1.5", "-", agent: "6.6.6.6").trim_suffix(` "-"`),
    "# rotated",
    logged("10.0.1.5", via_cdn) + " 0.004",
    logged("192.0.2.4", "-").trim_suffix(` "-"`),
    " \t",
  ]) + logged("10.0.1.5", via_cdn).trim_suffix("\"")

  stdout = "line 1: {believed}\n" + [2, 3, 4, 5, 7].map(n => "line {n}: {misfit}\n").join("")
  stderr = "realclient: 5 lines don't fit the log format; the first is line 2\n"
  with_tool(() => {
    expect trace_log("main", input) == CommandResult { stdout, stderr }
  })
}

test "a log format may write JSON" with scenarios {
  format =
    `{"ua":"$http_user_agent","xff":"$http_x_forwarded_for","status":$status,"ip":"$remote_addr"}`
  input = printed([
    `{"ua":"\",\"xff\":\"6.6.6.6","xff":"203.0.113.9, 198.51.100.7","status":200,"ip":"10.0.1.5"}`,
    `{"ua":"","xff":"","status":200,"ip":"10.0.1.5"}`,
    `{"xff":"203.0.113.9","ua":"6.6.6.6","status":200,"ip":"10.0.1.5"}`,
    `{"ua":"","xff":"","status":200,"ip":"10.0.1.5 6.6.6.6"}`,
    `{"ua":"","xff":"","status":200,"ip":""}`,
  ])

  stdout = printed([
    "line 1: {believed}",
    "line 2: {from_balancer}",
    "line 3: {misfit}",
    `line 4: unknown (malformed hop "10.0.1.5 6.6.6.6"); trusted: none`,
    `line 5: unknown (malformed hop ""); trusted: none`,
  ])

  stderr = warning(:misfits, 1, first: 3)
  with_tool(() => {
    expect trace_log(format, input) == CommandResult { stdout, stderr }
  })
}

test "a rewritten $remote_addr isn't the peer, and a user can't start a comment" with scenarios {
  start = each("", "--")  // A format may look like an option.
  format = start + `$remote_user $remote_addr "$http_x_forwarded_for" "$realip_remote_addr"`
  input =
    ["-", "# me"].map(user => "{start}{user} 203.0.113.9 \"{via_cdn}\" \"10.0.1.5\"\n").join("")
  with_tool(() => {
    expect trace_log(format, input)
      == CommandResult { stdout: "line 1: {believed}\nline 2: {believed}\n" }
  })
}

test "if a format has the peer or the header twice, the first is read" with scenarios {
  format =
    `$remote_addr ${request_time}s "$remote_addr" "$http_x_forwarded_for" "$http_x_forwarded_for"`
  input = printed([`10.0.1.5 0.003s "192.0.2.4" "203.0.113.9" "6.6.6.6"`])
  stdout = "line 1: 203.0.113.9 (not a proxy); trusted: balancer 10.0.1.5\n"
  with_tool(() => { expect trace_log(format, input) == CommandResult { stdout } })
}

test "a format without the peer or the header is refused, with its name" with scenarios {
  peer = "alone between two quotes, or at its start with a space after it"
  header = "$http_x_forwarded_for alone between two quotes"
  (format, needs) = each(
    (`$remote_addr "$http_x_forwarded_for" peer=$realip_remote_addr`, "$realip_remote_addr {peer}"),
    (`[$remote_addr] "$http_x_forwarded_for"`, "$remote_addr {peer}"),
    (`$remote_addr "$http_user_agent"`, "{header}"),
    ("", "$remote_addr {peer}, and {header}"),
  )

  command = each("trace current", "diff current proposed") + each("", " missing")
  with_tool(() => {
    input = "203.0.113.9 \"{via_cdn}\" peer=10.0.1.5\n"
    expect run_command("{command} {shlex.join(["--log-format", format])}", input: input)
      == trouble("the log format needs {needs}")
  })
}

test "a format that braces the true peer or has a backslash before a variable is refused"
    with scenarios {
  braces = `"${realip_remote_addr}" (leave out the braces)`
  backslash = `"\$" (a backslash before a variable can undo an escape)`
  (format, input, hazards) = each(
    (
      `$remote_addr "$http_x_forwarded_for" "${realip_remote_addr}"`,
      `6.6.6.6 "6.6.6.6" "203.0.113.9"`,
      "{braces}",
    ),
    (
      `$remote_addr CORP\$remote_user "$http_x_forwarded_for"`,
      `10.0.1.5 CORP\ann "203.0.113.9"`,
      "{backslash}",
    ),
    (`\${realip_remote_addr}`, "", "{braces} or {backslash}"),
  )

  command = each("trace current", "diff current current")
  with_tool(() => {
    expect run_command("{command} {shlex.join(["--log-format", format])}", input: "{input}\n")
      == trouble("the log format can't have {hazards}")
  })
}

test "a format that has the true peer in capitals is refused" with scenarios {
  peer = each("$REALIP_REMOTE_ADDR", `${Realip_remote_addr}`)
  format = "$remote_addr \"{peer}\" \"$http_x_forwarded_for\""
  command = each("trace current", "diff current current")
  input = printed([`10.0.1.5 "203.0.113.9" "6.6.6.6"`])
  hazard = "a capital letter in the true peer's variable (write $realip_remote_addr)"
  with_tool(() => {
    expect run_command("{command} {shlex.join(["--log-format", format])}", input: input)
      == trouble("the log format can't have {hazard}")
  })
}
