// Compares all that both commands print, and their exit codes, with what the model expects.
import server/scenarios { run_command, write_file }
import ../main { with_tool }
import ./forgery { Forgery, forged_bytes }
import ./log_writer { Layout, escaped }
import ./model { Count, Machine, Range, Run, Sample, Sent, World, expected_diff, expected_trace }

fn expect_as_modeled(before: World, after: World, samples: [Sample]) {
  input = samples.map(sample => sample.line()).join("")
  expect_input_as_modeled(before, after, samples.map(sample => some(sample)), input, options: "")
}

// The input has a line for each sample, and one with no sample doesn't fit the log format.
fn expect_input_as_modeled(
  before: World,
  after: World,
  samples: [Sample?],
  input: [u8],
  options: Str,
) {
  with_tool(() => {
    write_file("before", before.settings())
    write_file("after", after.settings())
    expect run_command("trace {options} before", input: input) == expected_trace(before, samples)
    expect run_command("diff {options} before after", input: input)
      == expected_diff(before, after, samples)

    for range in Range.all {
      expected = expected_trace(before, samples, only: range)
      for address in [range.plain, range.respelled] {
        expect run_command("trace {options} --only {address} before", input: input) == expected
      }
    }
  })
}

test "both commands agree with the model" (before: World, after: World, samples: List<Sample>)
    with scenarios {
  expect_as_modeled(before, after, samples)
}

// A generated world seldom trusts a long chain. In this one, a and b take turns for as long as the
// chain lasts, and c may be anywhere.
const looped = World {
  ranges: [:private, :private, :only_first],
  links: [[false, true, false, true], [true, false, true, false], [true, true, true, true]],
  is_respelled: false,
}

test "both commands agree with the model wherever in a batch the walk stops, and however it does"
    with scenarios {
  peer = Sent { machine: :second, is_respelled: true }
  forged = Run { sent: peer, count: 3 }
  var samples = List<Sample>()
  for length in 2..=36 {
    trusted: List<Run> = [
      Run { sent: Sent { machine: :first, is_respelled: false }, count: length / 2 },
      Run { sent: peer, count: length - length / 2 },
    ]

    samples.push(Sample { peer, header: trusted })
    for machine in [some(Machine.stranger), some(:link_local), none] {
      stop = Run { sent: Sent { machine, is_respelled: true }, count: 1 }
      samples.push(Sample { peer, header: [forged, stop] + trusted })
    }
  }

  // In `off_route`, c is a proxy that's never in its place. `short` trusts two hops at most.
  off_route = World {
    ranges: [:private, :private, :link],
    links: [[true, true, false, true], [true, false, false, false], [false; 4]],
    is_respelled: true,
  }

  short = World {
    ..looped,
    links: [[false, false, false, true], [true, false, false, false], [false; 4]],
  }

  for (before, after) in [(looped, short), (short, looped), (off_route, looped)] {
    expect_as_modeled(before, after, samples)
  }
}

test "the model agrees on each small mix of known, unknown, newly trusted and changed clients"
    with scenarios {
  junk = Sent { machine: none, is_respelled: false }
  proxy = Sent { machine: :first, is_respelled: false }
  known = Sample { peer: proxy, header: [] }
  unknown = Sample { peer: junk, header: [] }
  changed = Sample { peer: proxy, header: [Run { sent: junk, count: 1 }] }
  samples = List.filled(each(0..=3), known)
    + List.filled(each(0..=3), unknown)
    + List.filled(each(0..=1), changed)
  unlinked = World { ..looped, links: [[false; 4]; 3] }
  (before, after) = each((looped, unlinked), (unlinked, looped))
  expect_as_modeled(before, after, samples)
}

test "wrapping or respelling the hops and the networks doesn't change a byte of the output" (
  world: World,
  other: World,
  only: Range,
  samples: List<Sample>,
) with scenarios {
  with_tool(() => {
    outputs = [false, true].map(is_respelled => {
      write_file(
        "world",
        World { ..world, is_respelled: world.is_respelled != is_respelled }.settings(),
      )
      write_file(
        "other",
        World { ..other, is_respelled: other.is_respelled != is_respelled }.settings(),
      )
      input = samples.map(sample => sample.in_form(is_respelled).line()).join("")
      address = if is_respelled { only.respelled } else { only.plain }
      ["trace world", "trace --only {address} world", "diff world other"].map(
        command => run_command(command, input: input)
      )
    })

    expect outputs[0][..2].all(traced => traced.exit_code == 0) and outputs[0] == outputs[1]
  })
}

// The same comparison, for logs.

type Damage = unescaped_quote | cut_short | stray_blank
data Visit { sample: Sample, other: List<Forgery>, is_json: Bool, damage: Damage? }

fn Visit.line(self, layout: Layout) -> List<u8> {
  entries = @sample.entries().map(sent => sent.text())
  header: Text = if entries.is_empty() and not @is_json { "-" } else { entries.join(", ") }
  other = escaped(forged_bytes(@other), @is_json)
  line = layout.line(@sample.peer.text(), header, other)
  match @damage {
    none => line
    some(:unescaped_quote) => layout.line(@sample.peer.text(), header + `"`, other)
    some(:cut_short) => copy line[..line.find('"') else panic("it has quotes")] + ['"']
    some(:stray_blank) => line.replace(`" "`, `"  "`).replace(`","`, `", "`)
  }
}

fn expect_log_as_modeled(before: World, after: World, layout: Layout, visits: [Visit]) {
  samples = visits.map(visit => if visit.damage is none { some(visit.sample) } else { none })
  input = visits.flat_map(visit => visit.line(layout) + ['\n'])
  expect_input_as_modeled(before, after, samples, input, layout.option())
}

test "both commands agree with the model on a log, whatever visitors put in the other fields" (
  before: World,
  after: World,
  layout: Layout,
  visits: List<Visit>,
) with scenarios {
  expect_log_as_modeled(before, after, layout, visits)
}

// A generated log seldom has a damaged line, no change and mostly known clients, all at once.
test "both commands agree with the model on one damaged line, wherever it is among good ones" (
  layout: Layout,
  damage: Damage,
  good_lines: Count,
  place: u8,
) with scenarios {
  sample = Sample { peer: Sent { machine: :stranger, is_respelled: false }, header: [] }
  good = Visit { sample, other: [], is_json: false, damage: none }
  var visits = List.filled(good_lines, good)
  visits.insert(Int(place) % (good_lines + 1), Visit { ..good, damage })
  expect_log_as_modeled(looped, looped, layout, visits)
}
