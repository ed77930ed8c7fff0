// realclient trace PROXIES [REQUESTS]
// realclient diff OLD NEW [REQUESTS]
//
// Reads the files and writes the report. The rules are in walk.stet.
import cli
import io
import system
import ./chain { Hop }
import ./comparison { Tally }
import ./proxies { Settings }
import ./report
import ./walk

// Works out which address in a forwarding chain can be believed.
// Each line of REQUESTS, or of standard input, is a peer's address and then its X-Forwarded-For.
type Command =
  | trace(proxies: cli.File, requests: cli.File?)            // show each request's client, and why
  | diff(old: cli.File, new: cli.File, requests: cli.File?)  // show whose client would change

Command is cli.Cli

const exit_changed: u8 = 1
const exit_trouble: u8 = 2

type BadSettings { file: Text, message: Text }

fn read_settings(file: cli.File) -> Settings {
  source = io.read(file.path())
  listed = proxies.parse(source) catch e {
    fail BadSettings { file: file.text(), message: e.message }
  }

  Settings.new(listed)
}

// Passes each request's line number and hops to `handle`, holding only one line at a time. The
// hops go at least as far as a walk would under any of the settings.
fn for_each_request(
  file: cli.File?,
  all_settings: [Settings],
  handle: fn(Int, [Hop]) fails io.Error,
) {
  var line_number = 0
  io.reader_or_stdin(file?.path()).each_line(line => {
    line_number += 1
    if walk.read_hops(line, all_settings) is some(hops) { handle(line_number, hops) }
  })
}

fn trace_requests(settings: Settings, requests: cli.File?) {
  // Each verdict that's shown is that of the whole line that was just read.
  claim before report.describe(verdict) {
    last walk.read_hops(line, _) returned some(hops)
      and verdict == walk.walk(settings, hops)
      and walk.stand_for_the_line(settings, hops, line)
  }

  io.with_stdout(add => for_each_request(requests, [copy settings], (line_number, hops) => {
    add("line {line_number}: {report.describe(walk.walk(settings, hops))}\n")
  }))
}

fn compare_requests(current: Settings, proposed: Settings, requests: cli.File?) -> Tally {
  // Each line is read far enough for both settings, and those are the ones that are compared.
  claim before Tally.compare(_, first, second, compared) {
    identical(first, current)
      and identical(second, proposed)
      and last walk.read_hops(line, _) returned some(hops)
      and compared == hops
      and walk.stand_for_the_line(current, hops, line)
      and walk.stand_for_the_line(proposed, hops, line)
  }

  // Every request is compared, and as many changes are shown as are counted.
  claim if succeeds {
    result.requests == walk.read_hops.calls.count(call => call.result is some(some(_)))
  }

  claim if succeeds { result.changed == report.describe_change.calls.size }
  claim before report.describe_change(shown) {
    last Tally.compare returned some(change) and shown == change
  }

  claim before report.summarize(shown) { shown.requests == Tally.compare.calls.size }

  // The counts that decide the exit code are those of all the comparisons.
  claim if succeeds { result.requests == Tally.compare.calls.size }
  claim if succeeds and result.changed == 0 { no_client_changed() }
  claim if succeeds and result.changed + result.unknown < result.requests {
    some_client_was_known()
  }

  var tally = Tally.new()
  io.with_stdout(add => {
    for_each_request(requests, [copy current, copy proposed], (line_number, hops) => {
      if tally.compare(current, proposed, hops) is some(change) {
        add("line {line_number}: {report.describe_change(change)}\n")
      }
    })

    add("{report.summarize(tally)}\n")
  })

  tally
}

spec fn no_client_changed() -> Bool {
  every Tally.compare(_, current, proposed, hops) returned _ {
    walk.walk(current, hops).client() == walk.walk(proposed, hops).client()
  }
}

spec fn some_client_was_known() -> Bool {
  any Tally.compare(_, current, _, hops) returned _ {
    walk.walk(current, hops).client() is not none
  }
}

fn run(command: Command) -> u8 {
  claim if succeeds {
    every compare_requests returned tally {
      is_mostly_known = 2 * (tally.requests - tally.unknown) > tally.requests
      result == (if tally.changed > 0 { 1 } else if is_mostly_known { 0 } else { 2 })
    }
  }

  // **No false all-clear.** However the counts are weighed, 0 means that a real client was
  // compared, and that none changed.
  claim if succeeds and command is :diff(..) and result == 0 {
    some_client_was_known() and no_client_changed()
  }

  match command {
    :trace(settings, requests) => {
      trace_requests(read_settings(settings), requests)
      0
    }
    :diff(current, proposed, requests) => {
      tally = compare_requests(read_settings(current), read_settings(proposed), requests)
      if tally.changed > 0 { return exit_changed }
      if tally.is_mostly_known() { return 0 }
      io.report(exit_trouble, "realclient: too few requests with a known client to compare")
    }
  }
}

fn main() -> u8 {
  command = cli.read<Command>("realclient") catch e { return cli.report(e) }
  run(command) catch e {
    message = match e {
      BadSettings(bad) => "{bad.file}: {bad.message}"
      io.Error(failure) => "{failure.unquoted()}"
    }

    io.report(exit_trouble, "realclient: {system.unquoted_line(message)}")
  }
}
