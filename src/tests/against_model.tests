// Compares all that both commands print, and their exit codes, with what the model expects.
import server/scenarios { CommandResult, run_command, write_file }
import ../main { with_tool }
import ./forgery { Forgery, forged_bytes }
import ./helpers { too_few_known, warning }
import ./log_writer { Layout, escaped }
import ./model { Count, Machine, Range, Run, Sample, Sent, World }

fn expect_as_modeled(before: World, after: World, samples: [Sample]) {
  input = samples.map(sample => sample.line()).join("")
  expect_input_as_modeled(before, after, samples.map(sample => some(sample)), input, options: "")
}

// Compares all that both commands print, and their exit codes. The input has a line for each
// sample.
fn expect_input_as_modeled(
  before: World,
  after: World,
  samples: [Sample?],
  input: [u8],
  options: Str,
) {
  var traced = "", compared = "", changed = 0, unknown = 0, known = 0
  var more_trusted = List<Int>()
  for index, sample in samples {
    (was, now) = (before.expected(sample), after.expected(sample))
    traced.add("line {index + 1}: {was.line}\n")
    if was.client != now.client {
      changed += 1
      compared.add("line {index + 1}: {was.client} -> {now.client}\n")
      compared.add("  old: {was.line}\n  new: {now.line}\n")
    } else if was.client == "unknown" {
      unknown += 1
    } else {
      known += 1
    }

    if was.client == now.client and now.trusted_hops > was.trusted_hops {
      more_trusted.push(index + 1)
    }
  }

  compared.add("{changed} of {samples.size.with_noun("request")} would be attributed differently")
  if unknown > 0 {
    compared.add("; {unknown} would still have an unknown client")
  }

  stdout = "{compared}\n"
  expected = if changed > 0 {
    CommandResult { exit_code: 1, stdout }
  } else if known > unknown {
    CommandResult { exit_code: if samples.any(sample => sample is none) { 2 } else { 0 }, stdout }
  } else {
    too_few_known(stdout)
  }

  misfits: Text = match samples.find_where(sample => sample is none) {
    some(index) => warning(:misfits, samples.count(sample => sample is none), first: index + 1)
    none => ""
  }

  trust =
    more_trusted.first().map(first => warning(:more_trusted, more_trusted.size, first)) else ""
  with_tool(() => {
    write_file("before", before.settings())
    write_file("after", after.settings())
    expect run_command("trace {options} before", input: input)
      == CommandResult { stdout: traced, stderr: misfits }
    expect run_command("diff {options} before after", input: input)
      == CommandResult { ..expected, stderr: expected.stderr + trust + misfits }

    for range in Range.all {
      (shown, left_out) = before.traced_within(range, samples)
      for address in [range.plain, range.wrapped] {
        expect run_command("trace {options} --only {address} before", input: input)
          == CommandResult { stdout: shown, stderr: left_out + misfits }
      }
    }
  })
}

test "both commands agree with the model" (before: World, after: World, samples: List<Sample>)
    with scenarios {
  expect_as_modeled(before, after, samples)
}

// A generated world seldom trusts a long chain. In this one, a and b take turns for as long as the
// chain lasts, and c may be anywhere.
const looped = World {
  ranges: [:private, :private, :only_first],
  links: [[false, true, false, true], [true, false, true, false], [true, true, true, true]],
  is_wrapped: false,
}

test "both commands agree with the model wherever in a batch the walk stops, and however it does"
    with scenarios {
  peer = Sent { machine: :second, is_wrapped: true }
  forged = Run { sent: peer, count: 3 }
  var samples = List<Sample>()
  for length in 2..=36 {
    trusted: List<Run> = [
      Run { sent: Sent { machine: :first, is_wrapped: false }, count: length / 2 },
      Run { sent: peer, count: length - length / 2 },
    ]

    samples.push(Sample { peer, header: trusted })
    for machine in [some(Machine.stranger), some(:link_local), none] {
      stop = Run { sent: Sent { machine, is_wrapped: true }, count: 1 }
      samples.push(Sample { peer, header: [forged, stop] + trusted })
    }
  }

  // In `off_route`, c is a proxy that's never in its place. `short` trusts two hops at most.
  off_route = World {
    ranges: [:private, :private, :link],
    links: [[true, true, false, true], [true, false, false, false], [false; 4]],
    is_wrapped: true,
  }

  short = World {
    ..looped,
    links: [[false, false, false, true], [true, false, false, false], [false; 4]],
  }

  for (before, after) in [(looped, short), (short, looped), (off_route, looped)] {
    expect_as_modeled(before, after, samples)
  }
}

test "both commands agree with the model on every small mix of known, unknown, newly trusted and changed clients"
    with scenarios {
  junk = Sent { machine: none, is_wrapped: false }
  proxy = Sent { machine: :first, is_wrapped: false }
  known = Sample { peer: proxy, header: [] }
  unknown = Sample { peer: junk, header: [] }
  changed = Sample { peer: proxy, header: [Run { sent: junk, count: 1 }] }
  samples = List.filled(each(0..=3), known)
    + List.filled(each(0..=3), unknown)
    + List.filled(each(0..=1), changed)
  unlinked = World { ..looped, links: [[false; 4]; 3] }
  (before, after) = each((looped, unlinked), (unlinked, looped))
  expect_as_modeled(before, after, samples)
}

test "wrapping the hops and the networks doesn't change a byte of the output" (
  world: World,
  other: World,
  only: Range,
  samples: List<Sample>,
) with scenarios {
  with_tool(() => {
    outputs = [false, true].map(is_wrapped => {
      write_file("world", World { ..world, is_wrapped: world.is_wrapped != is_wrapped }.settings())
      write_file("other", World { ..other, is_wrapped: other.is_wrapped != is_wrapped }.settings())
      input = samples.map(sample => sample.in_form(is_wrapped).line()).join("")
      address = if is_wrapped { only.wrapped } else { only.plain }
      ["trace world", "trace --only {address} world", "diff world other"].map(
        command => run_command(command, input: input)
      )
    })

    expect outputs[0][..2].all(traced => traced.exit_code == 0) and outputs[0] == outputs[1]
  })
}

// The same model, for logs.

type Damage = unescaped_quote | cut_short | stray_blank
data Visit { sample: Sample, other: List<Forgery>, is_json: Bool, damage: Damage? }

fn Visit.line(self, layout: Layout) -> List<u8> {
  entries = @sample.entries().map(sent => sent.text())
  header: Text = if entries.is_empty() and not @is_json { "-" } else { entries.join(", ") }
  other = escaped(forged_bytes(@other), @is_json)
  line = layout.line(@sample.peer.text(), header, other)
  match @damage {
    none => line
    some(:unescaped_quote) => layout.line(@sample.peer.text(), header + `"`, other)
    some(:cut_short) => copy line[..line.find('"') else panic("it has quotes")] + ['"']
    some(:stray_blank) => line.replace(`" "`, `"  "`).replace(`","`, `", "`)
  }
}

fn expect_log_as_modeled(before: World, after: World, layout: Layout, visits: [Visit]) {
  samples = visits.map(visit => if visit.damage is none { some(visit.sample) } else { none })
  input = visits.flat_map(visit => visit.line(layout) + ['\n'])
  expect_input_as_modeled(before, after, samples, input, layout.option())
}

test "both commands agree with the model on a log, whatever visitors put in the other fields" (
  before: World,
  after: World,
  layout: Layout,
  visits: List<Visit>,
) with scenarios {
  expect_log_as_modeled(before, after, layout, visits)
}

// A generated log seldom has a damaged line, no change and mostly known clients, all at once.
test "both commands agree with the model on one damaged line, wherever it is among good ones" (
  layout: Layout,
  damage: Damage,
  good_lines: Count,
  place: u8,
) with scenarios {
  sample = Sample { peer: Sent { machine: :stranger, is_wrapped: false }, header: [] }
  good = Visit { sample, other: [], is_json: false, damage: none }
  var visits = List.filled(good_lines, good)
  visits.insert(Int(place) % (good_lines + 1), Visit { ..good, damage })
  expect_log_as_modeled(looped, looped, layout, visits)
}
