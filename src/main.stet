// realclient trace [--log-format FORMAT] [--only ADDRESS] PROXIES [REQUESTS]
// realclient diff [--log-format FORMAT] OLD NEW [REQUESTS]
//
// Reads the files, prints each request's answer, and chooses the exit code. reading.stet turns a
// line into a request, walk.stet decides who its client is, comparison.stet what counts as a
// change, and warning.stet what's said at the end.
import cli
import io
import system
import ./comparison { Tally }
import ./log_format { LogFormat }
import ./network { Network }
import ./proxies { Settings }
import ./reading { Request }
import ./report
import ./walk { Verdict }
import ./warning { Warnings }

// Works out which address in a forwarding chain can be believed.
// Each line of REQUESTS, or of standard input, is a peer's address and then its X-Forwarded-For.
// With --log-format, it's a line of an nginx access log.
type Command =
  // show each request's client, and why
  | trace(proxies: cli.File, requests: cli.File?, TraceOptions)
  // show whose client would change
  | diff(old: cli.File, new: cli.File, requests: cli.File?, DiffOptions)

data TraceOptions {
  log_format: cli.AnyText?,  // read an access log: the text of nginx's log_format, or main
  only: cli.AnyText?,        // show only the requests from or through this address or network
}

data DiffOptions {
  log_format: cli.AnyText?,  // read an access log: the text of nginx's log_format, or main
}

Command is cli.Cli

TraceOptions is cli.Cli {
  log_format as "--log-format FORMAT", only as "--only ADDRESS"
}

DiffOptions is cli.Cli { log_format as "--log-format FORMAT" }

const exit_changed: u8 = 1
const exit_trouble: u8 = 2

type BadSettings { file: Text, message: Text }
type BadAddress { text: Text, problem: network.Problem }

fn read_settings(file: cli.File) -> Settings {
  source = io.read(file.path())
  listed = proxies.parse(source) catch e {
    fail BadSettings { file: file.text(), message: e.message }
  }

  Settings.new(listed)
}

fn read_format(option: cli.AnyText?) -> LogFormat? {
  argument = try option
  LogFormat.parse(system.raw_name_bytes(argument.text()))
}

fn read_network(option: cli.AnyText?) -> Network? {
  // It's read, or refused, just as an address in the settings is.
  claim if succeeds { (result is none) == (option is none) }
  claim if succeeds and option is some(given) and result is some(wanted) {
    network.is_read_from(given.text(), wanted)
  }

  claim if fails { option is some(given) and network.is_refused(given.text()) }

  argument = try option
  text = argument.text()
  Network.parse(text) catch problem { fail BadAddress { text, problem } }
}

// Passes each request and its line number to `handle`, holding only one line at a time. The hops go
// at least as far as a walk would under any of the settings.
fn for_each_request(
  file: cli.File?,
  format: LogFormat?,
  all_settings: [Settings],
  handle: fn(Int, Request) fails io.Error,
) {
  var line_number = 0
  io.reader_or_stdin(file?.path()).each_line(line => {
    line_number += 1
    if reading.read_request(line, format, all_settings) is some(request) {
      handle(line_number, request)
    }
  })
}

fn trace_requests(
  settings: Settings,
  requests: cli.File?,
  format: LogFormat?,
  only: Network?,
  add: fn([u8]) fails io.Error,
) -> Warnings {
  // Each verdict that's shown is that of the whole line that was just read.
  claim before report.describe(verdict) {
    last reading.read_request(line, _, _) returned some(request)
      and verdict == request.verdict(settings)
      and reading.is_read_far_enough(settings, request, line, format)
  }

  // No other request is shown, and as many are shown as match.
  claim before report.describe(verdict) { is_wanted(verdict, only) }
  claim if succeeds {
    report.describe.calls.size == reading.read_request.calls.count(
      call => call.result is some(some(request)) and is_wanted(request.verdict(settings), only)
    )
  }

  // **Never taken for absent.** A request with an unknown client that isn't shown is counted once:
  // as a line that doesn't fit, or else as left out.
  claim if succeeds { result.misfits.count == misfits_read() }
  claim if succeeds { result.left_out.count == left_out_read(settings, only) }

  var warnings = Warnings {}
  for_each_request(requests, format, [copy settings], (line_number, request) => {
    if request is :misfit { warnings.misfits.add(line_number) }
    verdict = request.verdict(settings)
    if only is some(wanted) and not verdict.came_by(wanted) {
      if verdict.stop is :malformed(_) { warnings.left_out.add(line_number) }
      return
    }

    add("line {line_number}: {report.describe(verdict)}\n")
  })

  warnings
}

spec fn is_wanted(verdict: Verdict, only: Network?) -> Bool {
  if only is some(wanted) { verdict.came_by(wanted) } else { true }
}

spec fn left_out_read(settings: Settings, only: Network?) -> Int {
  reading.read_request.calls.count(
    call => call.result is some(some(request))
      and request is not :misfit
      and request.verdict(settings).client() is none
      and not is_wanted(request.verdict(settings), only)
  )
}

data Compared { tally: Tally, warnings: Warnings }

fn compare_requests(
  current: Settings,
  proposed: Settings,
  requests: cli.File?,
  format: LogFormat?,
  add: fn([u8]) fails io.Error,
) -> Compared {
  // Each line is read far enough for both settings, and those are the ones that are compared.
  claim before Tally.compare(_, first, second, compared) {
    identical(first, current)
      and identical(second, proposed)
      and last reading.read_request(line, _, _) returned some(request)
      and compared == request
      and reading.is_read_far_enough(current, request, line, format)
      and reading.is_read_far_enough(proposed, request, line, format)
  }

  // Every request is compared, and as many changes are shown as are counted.
  claim if succeeds {
    result.tally.requests == reading.read_request.calls.count(call => call.result is some(some(_)))
  }

  claim if succeeds { result.tally.changed == report.describe_change.calls.size }
  claim before report.describe_change(shown) {
    last Tally.compare returned :changed(change) and shown == change
  }

  claim before report.summarize(shown) { shown.requests == Tally.compare.calls.size }

  // The counts that decide the exit code are those of all the comparisons.
  claim if succeeds { result.tally.requests == Tally.compare.calls.size }
  claim if succeeds and result.tally.changed == 0 { no_client_changed() }
  claim if succeeds and result.tally.changed + result.tally.unknown < result.tally.requests {
    some_client_was_known()
  }

  // The warnings count each line that doesn't fit, and each request with more trusted hops.
  claim if succeeds { result.warnings.misfits.count == misfits_read() }
  claim if succeeds { result.warnings.more_trusted.count == more_trusted_found() }

  var tally = Tally.new(), warnings = Warnings {}
  for_each_request(requests, format, [copy current, copy proposed], (line_number, request) => {
    if request is :misfit { warnings.misfits.add(line_number) }
    match tally.compare(current, proposed, request) {
      :changed(change) => add("line {line_number}: {report.describe_change(change)}\n")
      :more_trusted => warnings.more_trusted.add(line_number)
      :unchanged => {}
    }
  })

  add("{report.summarize(tally)}\n")
  warnings.has_too_few_known = tally.changed == 0 and not tally.is_mostly_known()
  Compared { tally, warnings }
}

spec fn no_client_changed() -> Bool {
  every Tally.compare(_, current, proposed, request) returned _ {
    request.verdict(current).client() == request.verdict(proposed).client()
  }
}

spec fn some_client_was_known() -> Bool {
  any Tally.compare(_, current, _, request) returned _ {
    request.verdict(current).client() is not none
  }
}

spec fn more_trusted_found() -> Int {
  Tally.compare.calls.count(call => call.result is some(:more_trusted))
}

spec fn misfits_read() -> Int {
  reading.read_request.calls.count(call => call.result is some(some(:misfit)))
}

// Runs a command to the end of its requests, prints its warnings, and returns its exit code.
fn run(command: Command) -> u8 {
  claim if succeeds {
    every compare_requests returned compared {
      tally = compared.tally
      is_mostly_known = 2 * (tally.requests - tally.unknown) > tally.requests
      is_understood = is_mostly_known and misfits_read() == 0
      result == (if tally.changed > 0 { 1 } else if is_understood { 0 } else { 2 })
    }
  }

  // **No false all-clear.** However the counts are weighed, 0 means that every line fit, that a
  // real client was compared, and that none changed.
  claim if succeeds and command is :diff(..) and result == 0 {
    misfits_read() == 0 and some_client_was_known() and no_client_changed()
  }

  var exit_code: u8 = 0, warnings = Warnings {}
  io.with_stdout(add => match command {
    :trace(settings, requests, options) => {
      format = read_format(options.log_format)
      only = read_network(options.only)
      warnings = trace_requests(read_settings(settings), requests, format, only, add)
    }
    :diff(current, proposed, requests, options) => {
      format = read_format(options.log_format)
      compared =
        compare_requests(read_settings(current), read_settings(proposed), requests, format, add)
      exit_code = diff_exit_code(compared)
      warnings = compared.warnings
    }
  })

  for message in warnings.messages() { print_message(message) }
  exit_code
}

fn diff_exit_code(compared: Compared) -> u8 {
  if compared.tally.changed > 0 { return exit_changed }

  // A line that doesn't fit may hide a change.
  warnings = compared.warnings
  if warnings.has_too_few_known or warnings.misfits.count > 0 { exit_trouble } else { 0 }
}

fn print_message(message: Str) { Log.line("realclient: {system.unquoted_line(message)}") }

fn main() -> u8 {
  command = cli.read<Command>("realclient", reject_repeats: true) catch e { return cli.report(e) }
  run(command) catch e {
    message = match e {
      BadSettings(bad) => "{bad.file}: {bad.message}"
      BadAddress(bad) => "--only: \"{bad.text}\" {bad.problem.message}"
      log_format.Hazardous(format) => report.describe_hazards(format.hazards)
      log_format.Missing(missing) => report.describe_missing(missing)
      io.Error(failure) => "{failure.unquoted()}"
    }

    print_message(message)
    exit_trouble
  }
}
