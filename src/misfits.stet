// Keeps count of the lines that don't fit the log format, for the warning that ends a run.

pub type Misfits { pub readonly count: Int = 0, pub readonly first_line: Int? = none }

pub fn Misfits.new() -> Misfits { Misfits {} }

pub fn Misfits.add(edit self, line_number: Int) {
  @count += 1
  if @first_line is none { @first_line = line_number }
}
