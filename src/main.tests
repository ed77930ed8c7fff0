// Runs the real main on a simulated machine, and tests what it does with wrong arguments and files.
// The other tests of the whole command are in tests/.
import server/scenarios { run_command, start_command, write_file }
import ./tests/helpers { current, mesh, proposed, requests, trouble }

// Runs a scene on a machine that has the tool, and the files current, proposed, mesh and requests.
pub fn with_tool(scene: fn()) {
  scenarios.run(
    main,
    autostart: false,
    files: [("current", current), ("proposed", proposed), ("mesh", mesh), ("requests", requests)],
    scene,
  )
}

test "an address in the settings can't have a port, whether it's plain or wrapped" with scenarios {
  address = each("10.0.1.5:80", "::ffff:10.0.1.5:80", "[::ffff:10.0.1.5]:80")
  entry = `{"addresses": ["` + address + `"], "forwards_to": ["server"]}`
  with_tool(() => {
    write_file("bad", `{"proxies": {"balancer": ` + entry + "}}")
    expect run_command("trace bad", input: "10.0.1.5\n")
      == trouble("bad: balancer: \"{address}\" isn't an address or a network")
  })
}

test "trouble with the files or the arguments exits with 2" with scenarios {
  with_tool(() => {
    write_file("bad", `{"proxies": {"a": {"addresses": ["::1/64"], "forwards_to": []}}}`)
    expect run_command("trace bad requests")
      == trouble(`bad: a: "::1/64" has bits set after its prefix length`)
    expect run_command("diff current bad requests")
      == trouble(`bad: a: "::1/64" has bits set after its prefix length`)
    expect run_command("diff current proposed x") == trouble("x: no such file or folder")
    expect run_command("trace x requests") == trouble("x: no such file or folder")
    expect run_command("trace current x") == trouble("x: no such file or folder")
    expect run_command(each("", "trace", "walk current")).exit_code == 2
  })
}

test "a reader that goes away ends the tool with 141" with scenarios {
  with_tool(() => {
    process = start_command("trace current requests")
    process.close_output()
    expect process.wait_for_exit(1m) == 141
  })
}

test "a repeated option is refused, even with the same value" with scenarios {
  (command, option, first, second) = each(
    ("trace current", "--only", each("203.0.113.9", "junk"), each("192.0.2.1", "203.0.113.9")),
    (each("trace current", "diff current current"), "--log-format", each("main", "junk"), "main"),
  )

  arguments = "{command} {option} {first} {option}{each(" ", "=")}{second}"
  with_tool(() => {
    refused = run_command(arguments, input: "10.0.1.5 203.0.113.9\n")
    expect refused.exit_code == 2 and refused.stdout == ""
    expect refused.stderr.contains("{option} was given twice")
  })
}

test "settings that forward to a misspelled proxy are refused, with its name" with scenarios {
  with_tool(() => {
    write_file("bad", current.replace(`["balancer"]`, `["balancr"]`))
    expect run_command("trace bad", input: "10.0.1.5 203.0.113.9\n")
      == trouble(`bad: cdn forwards to "balancr", which isn't a proxy or "server"`)
  })
}
