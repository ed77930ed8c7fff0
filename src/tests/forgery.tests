// Nothing that a stranger writes beyond the first untrusted hop changes what either command does.
import server/scenarios { CommandResult, run_command, write_file }
import ../main { with_tool }
import ./helpers { via_cdn, warning, with_cdn }
import ./log_writer { Layout, escaped }

// One piece of what a stranger sends. Arbitrary bytes seldom spell an address, or look like the
// punctuation of a header or a log, so a piece may be one of those too.
pub type Forgery = bytes(List<u8>) | entry(Entry) | punctuation(Punctuation)

pub table Entry | address: Str {
  cdn           | "198.51.100.7"
  balancer      | "10.0.1.5"
  mesh          | "10.0.0.1"
  wrapped_mesh  | "::ffff:10.0.0.1"
  stranger      | "1.1.1.1"
}

pub table Punctuation | text: Str {
  comma               | ","
  quote               | `"`
  backslash           | `\`
  next_field          | `" "`
  comment             | "# "
  dash                | "-"
}

pub fn forged_bytes(pieces: [Forgery]) -> List<u8> {
  pieces.flat_map(piece => match piece {
    :bytes(bytes) => bytes
    :entry(entry) => concat([",", entry.address])
    :punctuation(punctuation) => concat([punctuation.text])
  })
}

// Outside a log nothing is escaped, so a line feed would begin another request. HTTP doesn't allow
// one in a header.
fn forged_header(pieces: [Forgery]) -> List<u8> {
  forged_bytes(pieces).filter(byte => byte != '\n')
}

test "no bytes beyond the first untrusted hop change the output" (pieces: List<Forgery>)
    with scenarios {
  // Under each of the settings, the walk stops at the header's first entry or sooner.
  headers: List<Text> = [
    "203.0.113.9, 198.51.100.7",
    "203.0.113.9, 198.51.100.200",
    "203.0.113.9, 10.0.1.6",
    "junk, 198.51.100.7",
    "203.0.113.9" + ", 10.0.0.1".repeat(10),  // The stranger ends the first batch.
    "203.0.113.9" + ", 10.0.0.1".repeat(11),
    "junk" + ", 10.0.0.1".repeat(20),
  ]

  forged = forged_header(pieces)
  var honest_input = List<u8>(), forged_input = List<u8>()
  for header in headers {
    honest_input.extend("10.0.1.5 {header}\n")
    forged_input.extend(concat(["10.0.1.5 ", forged, ",{header}\n"]))
  }

  // After an untrusted peer, the whole header is forged.
  for peer in ["203.0.113.9", "junk"] {
    honest_input.extend("{peer}\n")
    forged_input.extend(concat(["{peer} ", forged, "\n"]))
  }

  // So it is after an empty peer. The comma keeps the line from being blank.
  honest_input.extend("\t,\n")
  forged_input.extend(concat(["\t", forged, ",\n"]))

  with_tool(() => {
    for (command, exit_code) in [
      ("trace current", 0),
      ("trace mesh", 0),
      ("trace --only 1.1.1.1 mesh", 0),
      ("trace --only 198.51.100.0/24 current", 0),
      ("diff current current", 0),
      ("diff current proposed", 1),
      ("diff current mesh", 1),
      ("diff mesh current", 1),
    ] {
      honest = run_command(command, input: honest_input)
      expect honest.exit_code == exit_code
      expect run_command(command, input: forged_input) == honest
    }
  })
}

// One more or one fewer known request would change each of these exit codes.
test "no forged bytes tip diff's balance between known and unknown clients" (pieces: List<Forgery>)
    with scenarios {
  forged = forged_header(pieces)
  known = concat(["10.0.1.5 ", forged, ",203.0.113.9\n203.0.113.9 ", forged, "\n"])
  unknown = concat(["10.0.1.5 ", forged, ",junk\n"])
  unknown_peer = concat(["junk ", forged, "\n"])
  with_tool(() => {
    expect run_command("diff current proposed", input: known + unknown).exit_code == 0
    expect run_command("diff current proposed", input: known + unknown + unknown_peer).exit_code
      == 2
  })
}

// One of the settings may believe more of a header than the other, and so read more of it.
test "what only one of the settings believes doesn't change the other's verdict" (
  pieces: List<Forgery>,
) with scenarios {
  input = concat(["10.0.1.5 ", forged_header(pieces), ",10.0.1.6"])
  verdict = "10.0.1.6 (may not forward to balancer); trusted: balancer 10.0.1.5"
  with_tool(() => {
    expect run_command("trace current", input: input).stdout == "line 1: {verdict}\n"

    // A verdict is only shown if the clients differ, which the second entry sees to.
    longer = concat(["10.0.1.5 ", forged_header(pieces), ",203.0.113.9,10.0.1.6"])
    for (command, side) in [("diff current mesh", "old"), ("diff mesh current", "new")] {
      compared = run_command(command, input: longer)
      expect compared.exit_code == 1 and compared.stdout.lines().has("  {side}: {verdict}")
    }
  })
}

test "no bytes beyond where both walks stop change the warning of more trusted hops" (
  pieces: List<Forgery>,
) with scenarios {
  headers: List<Text> = [via_cdn, "203.0.113.9, 203.0.113.9", "junk, 198.51.100.7"]
  input = headers.flat_map(header => concat(["10.0.1.5 ", forged_header(pieces), ",{header}\n"]))
  stdout = "0 of 3 requests would be attributed differently; 1 would still have an unknown client\n"
  with_tool(() => {
    write_file("wide", with_cdn("0.0.0.0/0"))
    expect run_command("diff current wide", input: input)
      == CommandResult { stdout, stderr: warning(:more_trusted, 1, first: 2) }
  })
}

test "no bytes beyond the first untrusted hop change the output for a log" (
  layout: Layout,
  pieces: List<Forgery>,
  is_json: Bool,
) with scenarios {
  forged = escaped(forged_bytes(pieces), is_json)
  var honest_input = List<u8>(), forged_input = List<u8>()
  for header in [via_cdn, "203.0.113.9, 198.51.100.200", "junk", "-, 198.51.100.7"] {
    honest_input.extend(layout.line("10.0.1.5", header, "-") + ['\n'])
    forged_input.extend(layout.line("10.0.1.5", concat([forged, ",{header}"]), forged) + ['\n'])
  }

  // After an untrusted peer, the whole header is forged.
  for peer in ["203.0.113.9", "198.51.100.200", "-"] {
    honest_input.extend(layout.line(peer, "-", "-") + ['\n'])
    forged_input.extend(layout.line(peer, forged, forged) + ['\n'])
  }

  // Four of the seven have a client, so one fewer would turn the 0 into a 2.
  with_tool(() => {
    for (command, exit_code, stderr) in [
      ("trace --only 10.0.0.0/8 current", 0, warning(:left_out, 1, first: 7)),
      ("trace --only 10.0.0.1 current", 0, warning(:left_out, 3, first: 3)),
      ("trace current", 0, ""),
      ("diff current current", 0, ""),
      ("diff current proposed", 1, ""),
    ] {
      honest = run_command("{command} {layout.option()}", input: honest_input)
      expect honest.exit_code == exit_code and honest.stderr == stderr
      expect run_command("{command} {layout.option()}", input: forged_input) == honest
    }
  })
}
