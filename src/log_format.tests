fn shown_pieces(text: Str) -> Text { cut(text).map(piece => piece.utf8_lossy()).join("|") }

test "text is cut at its quotes" {
  expect shown_pieces(`a "b" ""`) == "a |b| ||"
  expect shown_pieces("") == ""
}

test "a backslash and the byte after it never cut" {
  expect shown_pieces(`a\"b"c`) == `a\"b|c`
  expect shown_pieces(`a\\"b`) == `a\\|b`
  expect shown_pieces(`a\\\"b\x22"`) == `a\\\"b\x22|`
  expect shown_pieces(`"\`) == `|\`
}

// Gives the peer's place, and the position of the header's piece.
fn places(text: Str) -> (PeerPlace, Int) {
  format = LogFormat.parse(text)
  (format.peer_place, format.header_at)
}

const header = `"$http_x_forwarded_for"`

test "main is the stock format" {
  stock = `$remote_addr - $remote_user [$time_local] "$request" $status $body_bytes_sent `
    + `"$http_referer" "$http_user_agent" "$http_x_forwarded_for"`
  expect LogFormat.parse("main") == LogFormat.parse(stock)
  expect places("main") == (:line_start, 7)
}

test "the first place counts, and a mention that isn't one is passed over" {
  expect places(`$remote_addr "$remote_addr" ` + header + header) == (:line_start, 3)
  expect places(`$remote_addr:1 "$remote_addr" "$remote_addr" ` + header) == (:quoted(1), 5)
  expect places(`$remote_addr " $http_x_forwarded_for" ` + header) == (:line_start, 3)
  expect places(`"a"$remote_addr` + header) == (:quoted(2), 3)
}

test "the peer is $realip_remote_addr if the format has that anywhere" {
  expect places("$remote_addr " + header + ` "$realip_remote_addr"`) == (:quoted(3), 1)
  expect places(`$realip_remote_addr "$remote_addr" ` + header) == (:line_start, 3)

  mention = each("", " peer=", "$", "$a") + "$realip_remote_addr" + each("", ":80", "$a", "é")
  expect places("$remote_addr " + header + mention) fails Missing {
    peer: "$realip_remote_addr",
    header: none,
  }
}

test "a longer name is another variable" {
  other = "$realip_remote_addr" + each("s", "S", "2", "_")
  expect places("$remote_addr {header} \"{other}\" realip_remote_addr") == (:line_start, 1)
}

test "a format with no place for the header is refused" {
  rest = each(
    `"$http_user_agent"`,
    `$http_x_forwarded_for`,
    `"$http_x_forwarded_for`,
    `"a" $http_x_forwarded_for"`,
    `"$http_x_forwarded_for2"`,
    `"$http_x_forwarded_for, $remote_addr"`,
    `\"$http_x_forwarded_for\"`,
  )

  expect places("$remote_addr " + rest) fails Missing {
    peer: none,
    header: "$http_x_forwarded_for",
  }
}

test "a format with no place for the peer is refused" {
  start = each("", "$remote_addr", "$remote_addr\t", " $remote_addr ", "$remote_address ")
  expect places(
    start + header + each("", "$remote_addr", ` "$remote_addr:$remote_port"`)
  ) fails Missing { peer: "$remote_addr", header: none }
}

test "a format with no place for the peer or the header is refused for both" {
  expect places(each("", "combined", "main ")) fails Missing {
    peer: "$remote_addr",
    header: "$http_x_forwarded_for",
  }
}

test "a format with $realip_remote_addr in braces is refused, even if it has its places" {
  braced = `${realip_remote_addr}`
  format = each(
    "$remote_addr {header} \"{braced}\"",
    "$realip_remote_addr {header} peer={braced}s",
    "{braced} {header}",
    braced,
  )

  expect places(format) fails Hazardous { hazards: [:braced_peer] }
}

test "a format with a backslash before a $ is refused, even after another backslash" {
  start = each("$remote_addr {header}", "") + each(`\`, ` CORP\\`, `\\\`)
  rest = each("$remote_user", "$realip_remote_addr" + each("", ":80", "$a", "é"), `${status}`, "$")
  expect places(start + rest) fails Hazardous { hazards: [:backslash] }
}

test "a format with any capital in $realip_remote_addr is refused, in braces or not" (
  capitals: [Bool; 18],
) {
  small = "realip_remote_addr"
  name = List
    .filled_by(18, at => if capitals[at] { small[at].upper_ascii() } else { small[at] })
    .utf8_lossy()
  if name == small { return }

  variable = each("${name}", "${name}:80", "\"${name}\"", "$\{{name}}", "$\{{name}}_OLD")
  start = each("$remote_addr {header} ", "$realip_remote_addr {header} $a", "")
  expect places(start + variable) fails Hazardous { .. }
}

test "other variables may have capitals" {
  rest = each(
    "$REALIP_REMOTE_ADDR" + each("_OLD", "s", "2"),
    "$REALIP_REMOTE_ADD",
    "$MY_REALIP_REMOTE_ADDR",
    "REALIP_REMOTE_ADDR=$REMOTE_ADDR",
    `${REALIP_REMOTE_ADDR_OLD}`,
    `${REALIP_REMOTE_ADDR`,
    `{REALIP_REMOTE_ADDR} ${`,
  )

  expect places("$remote_addr {header} {rest}") == (:line_start, 1)
}

test "other braces and backslashes are allowed" {
  rest = each(
    `${request_time}`,
    `${remote_addr}`,
    `${realip_remote_addr2}`,
    `{realip_remote_addr}`,
    `\"$remote_user\"`,
    `\ $status$\`,
  )

  expect places("$remote_addr {header} {rest}") == (:line_start, 1)
}

// Gives the peer and the header, or none if the line doesn't fit.
fn found(format: Str, line: [u8]) -> Text? {
  parsed = LogFormat.parse(format)
  fields = try parsed.fields(line)
  "{fields.peer.utf8_lossy()}|{fields.header.utf8_lossy()}"
}

const leading = `$remote_addr "$http_user_agent" "$http_x_forwarded_for"`
const quoted = `ip="$remote_addr" $status "$http_x_forwarded_for";`

test "the header is its whole piece, and so is a quoted peer" {
  expect found(quoted, `ip="::1" 200 "::3, ::2";`) == "::1|::3, ::2"
  expect found(quoted, `ip=" ::1 ::2" 200 " \x22\"\\ ";`) == ` ::1 ::2| \x22\"\\ `
  expect found(quoted, `ip="" 200 "";`) == "|"
}

test "a peer that begins the format is what's before the line's first space" {
  expect found(leading, `::1 ::2 "a" "::3"`) == "::1|::3"
  expect found(leading, "::1\t::2 \"a\" \"::3\"") == "::1\t::2|::3"
  expect found(leading, ` ::1 "a" "::3"`) == "|::3"
  expect found(leading, `::1"a b" "::3"`) == `::1"a|::3`
  expect found("$remote_addr " + header, `::1"::3"`) == `::1"::3"|::3`
}

test "only a header of just - means that none was sent" {
  expect found(quoted, `ip="-" 200 "-";`) == "-|"

  sent = each(" -", "- ", "--", "-, ::2", "::2,-")
  expect found(leading, "::1 \"-\" \"{sent}\"") == "::1|{sent}"
}

test "a line doesn't fit with too few pieces or too many" {
  line = each(
    `::1`,
    `::1 "::3"`,
    `::1 "a" "::3`,
    `::1 "a" "::3\"`,
    `::1 "a" "::3""`,
    `::1 "a" "b" "::3"`,
  )
  expect found(leading, line) is none
}

test "a line doesn't fit if a piece that has no $ differs at all" {
  expect found(leading, each(`::1 "a"  "::3"`, `::1 "a""::3"`, `::1 "a" "::3" `)) is none
  expect found(quoted, each(`IP="::1" 200 "::3";`, ` ip="::1" 200 "::3";`, `ip="::1" 200 "::3"`))
    is none
}

test "a piece that has a $ may hold any bytes, even if it has no variable" {
  expect found(quoted, concat([`ip="::1"`, [0, 0xff], `"::3";`])) == "::1|::3"
  expect found(leading + " 5$", `::1 "a" "::3"` + each("", "x", `\`)) == "::1|::3"
}
