// What a run warns of once it has read every request, and in what order.

// Each command fills in the warnings that it can give, and leaves the others empty.
pub data Warnings {
  // diff found no change, but too few of the requests have a client for that to mean much.
  has_too_few_known: Bool = false,
  // The requests that keep their client in diff, but would have more trusted hops.
  more_trusted: LineCount = LineCount {},
  // The requests that --only left out and a malformed hop stopped. Any may be one that's wanted.
  left_out: LineCount = LineCount {},
  // The lines that don't fit the log format.
  misfits: LineCount = LineCount {},
}

// Gives a line for each warning that applies, in the order that they're printed.
pub fn Warnings.messages(self) -> List<Text> {
  var messages = List<Text>()
  if @has_too_few_known {
    messages.push("too few requests with a known client to compare")
  }

  unchanged = @more_trusted.count.with_noun("unchanged request")
  requests = @left_out.count.with_noun("request")
  lines = @misfits.count.with_noun("line doesn't", "lines don't")
  for (counted, message) in [
    (@more_trusted, "more hops would be trusted in {unchanged}"),
    (@left_out, "--only left out {requests} stopped by a malformed hop"),
    (@misfits, "{lines} fit the log format"),
  ] {
    if counted.first_line is some(first) { messages.push("{message}; the first is line {first}") }
  }

  messages
}

// Keeps count of the lines that a warning is about.
pub type LineCount { pub readonly count: Int = 0, pub readonly first_line: Int? = none }
  // There's a first line to name just when any were counted.
  claim @count >= 0 and (@first_line is none) == (@count == 0)

pub fn LineCount.add(edit self, line_number: Int) {
  @count += 1
  if @first_line is none { @first_line = line_number }
}
