fn parse_line(line: [u8], is_enough: fn([Hop]) -> Bool) -> List<Hop>? {
  parse(try plain_fields(line), is_enough)
}

// Shows each hop, with a malformed one in angle brackets.
fn shown(line: [u8]) -> Text? {
  hops = try parse_line(line, _ => false)
  hops
    .map(hop => match hop {
      :address(parsed) => "{parsed}"
      :malformed(text) => "<{text.utf8_lossy()}>"
    })
    .join(" ")
}

test "the peer comes first, and then the header from its end" {
  expect shown("10.0.0.3:443 10.0.0.1, ::ffff:10.0.0.2") == "10.0.0.3 10.0.0.2 10.0.0.1"
  expect shown("10.0.0.3\t10.0.0.1 ,\t10.0.0.2 ") == "10.0.0.3 10.0.0.2 10.0.0.1"
}

test "a request needn't have a header" { expect shown(each("::1", "::1 \t")) == "::1" }

test "blank lines and comments aren't requests" {
  expect shown(each("", " \t", "# 10.0.0.1", "#")) is none
}

test "a line that begins with a blank has an empty peer" {
  expect shown(" \t10.0.0.3\t10.0.0.1 ,\t10.0.0.2 ") == "<> 10.0.0.2 <10.0.0.3\t10.0.0.1>"
  expect shown("  #") == "<> <#>"
}

test "a header can't start a comment" { expect shown("::1 # a, ::2") == "::1 ::2 <# a>" }

test "an empty entry is a malformed hop" {
  expect shown("::1 ::3,,::2") == "::1 ::2 <> ::3"
  expect shown("::1 ::2, ") == "::1 <> ::2"
  expect shown("::1 ,") == "::1 <> <>"
}

test "only a comma separates entries" {
  expect shown("::1 ::3 ::2") == "::1 <::3 ::2>"
  expect shown("::1, ::2") == "<::1,> ::2"
}

test "a quote or a stray byte stays inside its own hop" {
  expect shown("::1 \"::3, ::2") == "::1 ::2 <\"::3>"
  expect shown(concat(["::1 ", [0xe2], ",::2"])) == "::1 ::2 <\u{fffd}>"
}

fn numbered_line(count: Int) -> Text {
  "::1 " + List.filled_by(count, at => "10.0.0.{count - at}").join(",")
}

test "no hop is lost or repeated where two batches meet" {
  count = each(1..70)
  expect shown(numbered_line(count))
    == "::1 " + List.filled_by(count, at => "10.0.0.{at + 1}").join(" ")
}

test "parsing ends with the first batch that's enough" {
  all = parse_line(numbered_line(200), _ => false) else panic("it's a request")

  // The first two batches end within 128 and 256 bytes.
  expect parse_line(numbered_line(200), hops => hops.size > 13) == copy all[..14]
  expect parse_line(numbered_line(200), hops => hops.size > 16) == copy all[..26]
}

test "a huge entry beyond the hops that are needed isn't given to Go" {
  line = "10.0.1.5 1:" + "\x01".repeat(100_000) + ", 203.0.113.9"
  _ = parse_line(line, hops => hops.size >= 2)
  expect Netip.parse_hops.calls.flat_map(call => call.args.texts).map(text => text.size) == [8, 11]
}

type Length = Int where 0 <= it <= 1000
type Count = Int where 1 <= it <= 40
data Run { length: Length, count: Count }
type Runs = List<Run> where it.size <= 6

// Too much in a batch would let a forgery use up the memory. Too little would make a long route
// slow, since it's walked again after each batch.
test "the work depends on the hops that are needed, and not on what's beyond" (
  needed: Runs,
  forged: Runs,
) {
  near = needed.flat_map(run => List.filled(run.count, "n".repeat(run.length)))
  far = forged.flat_map(run => List.filled(run.count, "f".repeat(run.length)))
  _ = parse_line("::1 " + (far + near).join(","), hops => hops.size > near.size)

  // Each entry is counted with its separator, so that empty ones aren't free.
  needed_bytes = "::1 ".size + near.sum(text => text.size + 1)
  batches = Netip.parse_hops.calls.map(call => call.args.texts.sum(text => text.size + 1))
  expect batches.sum() <= max(256, 3 * needed_bytes)
  expect (1 << (batches.size / 2)) <= needed_bytes
}
