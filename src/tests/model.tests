// A model of the whole command, in a world of five machines and three proxies. It calls none of the
// program's code: it knows each network's members by heart, and follows every route from the
// server.
import server/scenarios { CommandResult }
import ./helpers { Warning, misfit, too_few_known, warning }

// `respelled` is the same address, written another way. For IPv4, that's always a wrapped form.
pub table Machine | plain: Str     | respelled: Str {
  first           | "10.0.0.1"     | "::ffff:10.0.0.1"
  second          | "10.0.0.2"     | "[::ffff:a00:2]:80"
  stranger        | "203.0.113.9"  | "[::FFFF:203.0.113.9]"
  link_local      | "fe80::1%eth0" | "[fe80::1%eth0]:443"
  other_zone      | "fe80::1%eth1" | "fe80:0::1%eth1"
}

// A zoned network is written the same in both columns.
pub table Range | plain: Str       | respelled: Str {
  only_first    | "10.0.0.1"       | "::ffff:10.0.0.1"
  private       | "10.0.0.0/8"     | "::ffff:10.0.0.0/104"
  link          | "fe80::%eth0/64" | "fe80::%eth0/64"
}

table is_member(machine: Machine, range: Range) -> Bool {
  :first            | :only_first => true
  :first or :second | :private    => true
  :link_local       | :link       => true
  _                 | _           => false
}

// `links[sender][receiver]` says who may forward to whom. The last receiver is the server.
pub data World { ranges: [Range; 3], links: [[Bool; 4]; 3], is_respelled: Bool }
const node_names: List<Text> = ["a", "b", "c", "server"]
const server_node = 3

// A hop with no machine is malformed. `joins_port` puts a port straight after IPv4, in either form.
pub data Sent { machine: Machine?, is_respelled: Bool, joins_port: Bool = false }

// Repeats make a chain long enough for several batches.
pub type Count = Int where 1 <= it <= 20
pub data Run { sent: Sent, count: Count }
pub data Sample { peer: Sent, header: List<Run> } where header.size <= 5

pub fn World.settings(self) -> Text {
  entries = List.filled_by(3, node => {
    range = if @is_respelled { @ranges[node].respelled } else { @ranges[node].plain }
    receivers = [0, 1, 2, 3].filter(to => @links[node][to]).map(to => "\"{node_names[to]}\"")
    fields = "\"addresses\": [\"{range}\"], \"forwards_to\": [{receivers.join(",")}]"
    "\"{node_names[node]}\": \{{fields}}"
  })

  "\{\"proxies\": \{{entries.join(",")}}}"
}

pub fn Sent.text(self) -> Text {
  machine = @machine else return "junk"
  if @joins_port and machine is :first | :second | :stranger {
    return if @is_respelled { "::ffff:{machine.plain}:80" } else { "{machine.plain}:80" }
  }

  if @is_respelled { machine.respelled } else { machine.plain }
}

pub fn Sample.entries(self) -> List<Sent> {
  @header.flat_map(run => List.filled(run.count, run.sent))
}

pub fn Sample.line(self) -> Text {
  "{@peer.text()}\t{@entries().map(sent => sent.text()).join(", ")}\n"
}

pub fn Sample.in_form(self, is_respelled: Bool) -> Sample {
  Sample {
    peer: Sent { ..@peer, is_respelled },
    header: @header.map(run => Run { ..run, sent: Sent { ..run.sent, is_respelled } }),
  }
}

// Adds each `(hop, node)` that's on some route to `receiver`, from hop `at` on. The peer is hop 0.
fn World.follow(self, hops: [Machine?], at: Int, receiver: Int, edit reached: Set<(Int, Int)>) {
  some(some(machine)) = hops.get(at) else return
  for node in 0..3 {
    if is_member(machine, @ranges[node])
        and @links[node][receiver]
        and not reached.has((at, node)) {
      reached.add((at, node))
      @follow(hops, at + 1, node, edit reached)
    }
  }
}

// `senders` are the machines among the hops, as far as the first one that isn't trusted.
data Verdict { client: Text, line: Text, senders: List<Machine> = [], trusted_hops: Int = 0 }

// A request with no sample is a line that doesn't fit the log format.
fn World.verdict(self, request: Sample?) -> Verdict {
  sample = request else return Verdict { client: "unknown", line: misfit }
  hops = (sample.entries() + [sample.peer]).reversed().map(sent => sent.machine)
  var reached = Set<(Int, Int)>(), route = List<Text>(), receiver: Text = "server"
  @follow(hops, 0, server_node, edit reached)
  for at, hop in hops {
    nodes = [0, 1, 2].filter(node => reached.has((at, node)))
    if hop is some(machine) and not nodes.is_empty() {
      receiver = nodes.map(node => copy node_names[node]).join("|")
      route.insert(0, "{receiver} {machine.plain}")
    }
  }

  found = hops[min(route.size, hops.size - 1)]
  client: Text = found?.plain else "unknown"
  reason: Text = match found {
    none => `malformed hop "junk"`
    some(_) if route.size == hops.size => "end of chain"
    some(machine) if @ranges.any(range => is_member(machine, range)) =>
      "may not forward to {receiver}"
    some(_) => "not a proxy"
  }

  trusted: Text = if route.is_empty() { "none" } else { route.join(" > ") }
  senders = hops.first_items(route.size + 1).filter_map(hop => hop)
  Verdict {
    client,
    line: "{client} ({reason}); trusted: {trusted}",
    senders,
    trusted_hops: route.size,
  }
}

// What `trace` does with an input that has a line for each sample, with `--only` if there's a
// range.
pub fn expected_trace(world: World, samples: [Sample?], only: Range? = none) -> CommandResult {
  var stdout = "", left_out = List<Int>()
  for index, sample in samples {
    verdict = world.verdict(sample)
    is_shown = match only {
      some(range) => verdict.senders.any(machine => is_member(machine, range))
      none => true
    }

    if is_shown {
      stdout.add("line {index + 1}: {verdict.line}\n")
    } else if verdict.client == "unknown" and sample is not none {
      left_out.push(index + 1)
    }
  }

  CommandResult { stdout, stderr: warning_of(:left_out, left_out) + warning_of_misfits(samples) }
}

// What `diff` does with the same input.
pub fn expected_diff(before: World, after: World, samples: [Sample?]) -> CommandResult {
  var stdout = "", changed = 0, unknown = 0, known = 0, more_trusted = List<Int>()
  for index, sample in samples {
    (was, now) = (before.verdict(sample), after.verdict(sample))
    if was.client != now.client {
      changed += 1
      stdout.add("line {index + 1}: {was.client} -> {now.client}\n")
      stdout.add("  old: {was.line}\n  new: {now.line}\n")
    } else {
      if was.client == "unknown" { unknown += 1 } else { known += 1 }
      if now.trusted_hops > was.trusted_hops { more_trusted.push(index + 1) }
    }
  }

  stdout.add(summary(changed, unknown, samples.size))
  ending = conclusion(changed, known, unknown, has_misfit: samples.any(sample => sample is none))
  warnings = warning_of(:more_trusted, more_trusted) + warning_of_misfits(samples)
  CommandResult { exit_code: ending.exit_code, stdout, stderr: ending.stderr + warnings }
}

fn summary(changed: Int, unknown: Int, total: Int) -> Text {
  counts = "{changed} of {total.with_noun("request")} would be attributed differently"
  if unknown == 0 { return "{counts}\n" }
  "{counts}; {unknown} would still have an unknown client\n"
}

// The exit code of `diff`, and its `too few` line.
fn conclusion(changed: Int, known: Int, unknown: Int, has_misfit: Bool) -> CommandResult {
  if changed > 0 { return CommandResult { exit_code: 1 } }
  if known <= unknown { return too_few_known(stdout: "") }
  CommandResult { exit_code: if has_misfit { 2 } else { 0 } }
}

fn warning_of(kind: Warning, line_numbers: [Int]) -> Text {
  first = line_numbers.first() else return ""
  warning(kind, line_numbers.size, first)
}

fn warning_of_misfits(samples: [Sample?]) -> Text {
  line_numbers = List.filled_by(samples.size, index => index + 1)
  warning_of(:misfits, line_numbers.filter(number => samples[number - 1] is none))
}
