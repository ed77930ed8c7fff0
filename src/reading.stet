// Reads one line, plain or from a log, as a request. It parses only as many hops as the walk needs.
part proofs/reading

import ./chain { Hop }
import ./log_format { LogFormat }
import ./network { Network }
import ./proxies { Settings }
import ./walk { Verdict, walk }

// What's read from one line. A misfit is a line of a log that doesn't fit its format.
pub type Request = hops(List<Hop>) | misfit

pub fn Request.verdict(self, settings: Settings) -> Verdict {
  claim if self is :hops(hops) { result == walk(settings, hops) }
  claim if self is :hops(hops) and hops.size > 0 {
    (result.client() is none) == (result.stop is :malformed(_))
  }

  // **Never guessed at.** A line that doesn't fit has no client, and nothing in it is trusted.
  claim if self is :misfit { result.client() is none and result.route.size == 0 }
  claim if self is :misfit {
    every wanted: Network { not result.came_by(wanted) }
  }

  match self {
    :hops(hops) => walk(settings, hops)
    :misfit => Verdict { route: [], stop: :misfit }
  }
}

// Reads a line's hops at least as far as a walk would go under any of the settings. The line is a
// log's if there's a format. Returns none for a blank line or a comment, and a log has no comments.
pub fn read_request(line: [u8], format: LogFormat?, all_settings: [Settings]) -> Request? {
  claim (result is none)
    == if format is none { chain.is_blank_or_comment(line) } else { chain.is_all_blank(line) }
  claim if result is some(:hops(hops)) {
    entries(line, format) is some(all) and hops.size > 0 and chain.are_nearest_hops(all, hops)
  }

  claim if result is some(request) {
    every settings in all_settings { is_read_far_enough(settings, request, line, format) }
  }

  if format is some(log) {
    if chain.is_blank(line) { return none }
    fields = log.fields(line) else return Request.misfit
    Request.hops(read_hops(fields, all_settings))
  } else {
    Request.hops(read_hops(try chain.plain_fields(line), all_settings))
  }
}

fn read_hops(fields: chain.Fields, all_settings: [Settings]) -> List<Hop> {
  claim result.size > 0 and chain.are_nearest_hops(fields.entries(), result)
  claim every settings in all_settings { are_enough_hops(settings, result, fields.entries()) }

  hops = chain.parse(fields, nearest => all_settings.all(settings => is_settled(settings, nearest)))
  prove every settings in all_settings { are_enough_hops(settings, hops, fields.entries()) } by {
    whole_or_settled_is_enough(settings, hops, fields.entries())
  }

  hops
}

// Whether these nearest hops decide the verdict, whatever comes after them.
fn is_settled(settings: Settings, nearest: [Hop]) -> Bool {
  walk(settings, nearest).stop is not :end_of_chain
}

// A line's entries, nearest first, or none if it doesn't fit the format.
spec fn entries(line: [u8], format: LogFormat?) -> [[u8]]? {
  log = format else return chain.plain_entries(line)
  log.fields(line)?.entries()
}

// The request is a misfit just if the line doesn't fit, and otherwise has enough of its hops.
pub spec fn is_read_far_enough(
  settings: Settings,
  request: Request,
  line: [u8],
  format: LogFormat?,
) -> Bool {
  match request {
    :hops(hops) => entries(line, format) is some(all) and are_enough_hops(settings, hops, all)
    :misfit => entries(line, format) is none
  }
}

// These hops give the whole chain's verdict, whatever the entries that weren't read would have
// been.
spec fn are_enough_hops(settings: Settings, hops: [Hop], all: [[u8]]) -> Bool {
  every whole: List<Hop> {
    if whole.size == all.size
        and hops.is_prefix_of(whole)
        and walk(settings, whole) returns verdict {
      walk(settings, hops) == verdict
    }
  }
}
