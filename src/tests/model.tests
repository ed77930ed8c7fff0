// A model of the whole command, in a world of five machines and three proxies. It calls none of the
// program's code: it knows each network's members by heart, and follows every route from the
// server.
import ./helpers { misfit, warning }

pub table Machine | plain: Str     | wrapped: Str {
  first           | "10.0.0.1"     | "::ffff:10.0.0.1"
  second          | "10.0.0.2"     | "[::ffff:a00:2]:80"
  stranger        | "203.0.113.9"  | "[::FFFF:203.0.113.9]"
  link_local      | "fe80::1%eth0" | "[fe80::1%eth0]:443"
  other_zone      | "fe80::1%eth1" | "fe80:0::1%eth1"
}

pub table Range | plain: Str       | wrapped: Str {
  only_first    | "10.0.0.1"       | "::ffff:10.0.0.1"
  private       | "10.0.0.0/8"     | "::ffff:10.0.0.0/104"
  link          | "fe80::%eth0/64" | "fe80::%eth0/64"
}

table is_member(machine: Machine, range: Range) -> Bool {
  :first            | :only_first => true
  :first or :second | :private    => true
  :link_local       | :link       => true
  _                 | _           => false
}

// `links[sender][receiver]` says who may forward to whom. The last receiver is the server.
pub data World { ranges: [Range; 3], links: [[Bool; 4]; 3], is_wrapped: Bool }
const node_names: List<Text> = ["a", "b", "c", "server"]
const server_node = 3

// A hop with no machine is malformed. `joins_port` puts a port straight after IPv4, in either form.
pub data Sent { machine: Machine?, is_wrapped: Bool, joins_port: Bool = false }

// Repeats make a chain long enough for several batches.
pub type Count = Int where 1 <= it <= 20
pub data Run { sent: Sent, count: Count }
pub data Sample { peer: Sent, header: List<Run> } where header.size <= 5

pub fn World.settings(self) -> Text {
  entries = List.filled_by(3, node => {
    range = if @is_wrapped { @ranges[node].wrapped } else { @ranges[node].plain }
    receivers = [0, 1, 2, 3].filter(to => @links[node][to]).map(to => "\"{node_names[to]}\"")
    fields = "\"addresses\": [\"{range}\"], \"forwards_to\": [{receivers.join(",")}]"
    "\"{node_names[node]}\": \{{fields}}"
  })

  "\{\"proxies\": \{{entries.join(",")}}}"
}

pub fn Sent.text(self) -> Text {
  machine = @machine else return "junk"
  if @joins_port and machine is :first | :second | :stranger {
    return if @is_wrapped { "::ffff:{machine.plain}:80" } else { "{machine.plain}:80" }
  }

  if @is_wrapped { machine.wrapped } else { machine.plain }
}

pub fn Sample.entries(self) -> List<Sent> {
  @header.flat_map(run => List.filled(run.count, run.sent))
}

pub fn Sample.line(self) -> Text {
  "{@peer.text()}\t{@entries().map(sent => sent.text()).join(", ")}\n"
}

pub fn Sample.in_form(self, is_wrapped: Bool) -> Sample {
  Sample {
    peer: Sent { ..@peer, is_wrapped },
    header: @header.map(run => Run { ..run, sent: Sent { ..run.sent, is_wrapped } }),
  }
}

// Adds each `(hop, node)` that's on some route to `receiver`, from hop `at` on. The peer is hop 0.
fn World.follow(self, hops: [Machine?], at: Int, receiver: Int, edit reached: Set<(Int, Int)>) {
  some(some(machine)) = hops.get(at) else return
  for node in 0..3 {
    if is_member(machine, @ranges[node])
        and @links[node][receiver]
        and not reached.has((at, node)) {
      reached.add((at, node))
      @follow(hops, at + 1, node, edit reached)
    }
  }
}

// `senders` are the machines among the hops, as far as the first one that isn't trusted.
pub data Expected { client: Text, line: Text, senders: List<Machine> = [], trusted_hops: Int = 0 }

// A request with no sample is a line that doesn't fit the log format.
pub fn World.expected(self, request: Sample?) -> Expected {
  sample = request else return Expected { client: "unknown", line: misfit }
  hops = (sample.entries() + [sample.peer]).reversed().map(sent => sent.machine)
  var reached = Set<(Int, Int)>(), route = List<Text>(), receiver: Text = "server"
  @follow(hops, 0, server_node, edit reached)
  for at, hop in hops {
    nodes = [0, 1, 2].filter(node => reached.has((at, node)))
    if hop is some(machine) and not nodes.is_empty() {
      receiver = nodes.map(node => copy node_names[node]).join("|")
      route.insert(0, "{receiver} {machine.plain}")
    }
  }

  found = hops[min(route.size, hops.size - 1)]
  client: Text = found?.plain else "unknown"
  reason: Text = match found {
    none => `malformed hop "junk"`
    some(_) if route.size == hops.size => "end of chain"
    some(machine) if @ranges.any(range => is_member(machine, range)) =>
      "may not forward to {receiver}"
    some(_) => "not a proxy"
  }

  trusted: Text = if route.is_empty() { "none" } else { route.join(" > ") }
  senders = hops.first_items(route.size + 1).filter_map(hop => hop)
  Expected {
    client,
    line: "{client} ({reason}); trusted: {trusted}",
    senders,
    trusted_hops: route.size,
  }
}

// What `trace --only` prints, and its warning of the unknown clients that it leaves out. Lines that
// don't fit have their own.
pub fn World.traced_within(self, range: Range, samples: [Sample?]) -> (Text, Text) {
  var traced = "", left_out = List<Int>()
  for index, sample in samples {
    expected = @expected(sample)
    if expected.senders.any(machine => is_member(machine, range)) {
      traced.add("line {index + 1}: {expected.line}\n")
    } else if expected.client == "unknown" and sample is not none {
      left_out.push(index + 1)
    }
  }

  (traced, left_out.first().map(first => warning(:left_out, left_out.size, first)) else "")
}
