// Keeps count of the lines that a warning is about, such as those that don't fit the log format.

pub type LineCount { pub readonly count: Int = 0, pub readonly first_line: Int? = none }
  // There's a first line to name just when any were counted.
  claim @count >= 0 and (@first_line is none) == (@count == 0)

pub fn LineCount.new() -> LineCount { LineCount {} }

pub fn LineCount.add(edit self, line_number: Int) {
  @count += 1
  if @first_line is none { @first_line = line_number }
}
