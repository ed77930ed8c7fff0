// Words the verdicts, the comparisons and a log format's refusals. Nothing beyond the hop that
// stopped the walk is ever shown.
import json
import printf
import ./comparison { Change, Tally }
import ./log_format { Hazard, Missing }
import ./proxies
import ./walk { Trusted, Verdict }

// Gives the client, the reason and the trusted route, on one line.
pub fn describe(verdict: Verdict) -> Text {
  line = "{client(verdict)} ({reason(verdict)}); trusted: {route(verdict)}"

  // A malformed hop is a stranger's text, and mustn't be able to redraw the terminal.
  printf.replace_control_chars(line)
}

pub fn describe_change(change: Change) -> Text {
  heading = "{client(change.before)} -> {client(change.after)}"
  "{heading}\n  old: {describe(change.before)}\n  new: {describe(change.after)}"
}

pub fn summarize(tally: Tally) -> Text {
  requests = tally.requests.with_noun("request")
  summary = "{tally.changed.with_commas()} of {requests} would be attributed differently"
  if tally.unknown == 0 { return summary }
  "{summary}; {tally.unknown.with_commas()} would still have an unknown client"
}

pub fn describe_missing(missing: Missing) -> Text {
  var needs = List<Text>()
  if missing.peer is some(peer) {
    needs.push("{peer} alone between two quotes, or at its start with a space after it")
  }

  if missing.header is some(header) { needs.push("{header} alone between two quotes") }
  "the log format needs {needs.join(", and ")}"
}

pub fn describe_hazards(hazards: [Hazard]) -> Text {
  reasons = hazards.map(hazard => "{hazard.description} ({hazard.advice})")
  "the log format can't have {reasons.join(" or ")}"
}

fn client(verdict: Verdict) -> Text {
  if verdict.client() is some(found) { "{found}" } else { "unknown" }
}

fn reason(verdict: Verdict) -> Text {
  match verdict.stop {
    :not_a_proxy(_) => "not a proxy"
    :off_route(_) => "may not forward to {last_receiver(verdict)}"
    :malformed(text) => "malformed hop {json.quote(text.utf8_lossy())}"
    :end_of_chain => "end of chain"
    :misfit => "doesn't fit the log format"
  }
}

fn last_receiver(verdict: Verdict) -> Text {
  if verdict.route.last() is some(trusted) { names(trusted) } else { proxies.server }
}

// The route is shown in the order that the request traveled, as the header is.
fn route(verdict: Verdict) -> Text {
  if verdict.route.is_empty() { return "none" }
  verdict.route.reversed().map(trusted => "{names(trusted)} {trusted.address}").join(" > ")
}

fn names(trusted: Trusted) -> Text { trusted.names.join("|") }
