// Finds the requests that new settings would attribute differently.
import ./line_count { LineCount }
import ./proxies { Settings }
import ./walk { Request, Verdict }

pub data Change { before: Verdict, after: Verdict }

// `unknown` counts the requests that have no client under either settings. They haven't changed,
// but a file in the wrong format is nothing else, and that mustn't look like an all-clear.
//
// `more_trusted` has those that keep their client, but with more trusted hops. That client may be
// a visitor who would now pass for a proxy, and only hasn't forged anything yet.
pub type Tally {
  pub readonly requests: Int = 0,
  pub readonly changed: Int = 0,
  pub readonly unknown: Int = 0,
  pub readonly more_trusted: LineCount = LineCount.new(),
}
  // No request is counted as both changed and unknown.
  claim 0 <= @changed and 0 <= @unknown and @changed + @unknown <= @requests

pub fn Tally.new() -> Tally {
  claim result.requests == 0

  Tally {}
}

// Whether more than half of the requests have a client. With no requests, that's false.
pub fn Tally.is_mostly_known(self) -> Bool { @requests - @unknown > @unknown }

// Counts one request, and returns both of its verdicts if its client would change.
pub fn Tally.compare(
  edit self,
  current: Settings,
  proposed: Settings,
  request: Request,
  line_number: Int,
) -> Change? {
  claim (result is none)
    == (request.verdict(current).client() == request.verdict(proposed).client())
  claim if result is some(change) {
    change.before == request.verdict(current) and change.after == request.verdict(proposed)
  }

  claim @requests == old @requests + 1
  claim @changed == old @changed + (if result is none { 0 } else { 1 })
  spec stays_unknown =
    request.verdict(current).client() is none and request.verdict(proposed).client() is none
  claim @unknown == old @unknown + (if stays_unknown { 1 } else { 0 })

  // **No false all-clear.** A line whose peer isn't an address, or that doesn't fit the log format,
  // is counted as unknown, whatever the settings are.
  claim if request is :hops(hops) and hops.first() is some(:malformed(_)) {
    @unknown == old @unknown + 1
  }

  claim if request is :misfit { @unknown == old @unknown + 1 }

  spec trusts_more = request.verdict(proposed).route.size > request.verdict(current).route.size
  claim @more_trusted.count
    == old @more_trusted.count + (if result is none and trusts_more { 1 } else { 0 })

  // **No silent way in.** If the walk used to stop, and would now go on to whatever else the sender
  // wrote, the request is shown or counted.
  claim if request.verdict(current).stop is not :end_of_chain
      and request.verdict(proposed).stop is :end_of_chain {
    result is not none or @more_trusted.count > old @more_trusted.count
  }

  before = request.verdict(current)
  after = request.verdict(proposed)
  @requests += 1
  if before.client() == after.client() {
    if before.client() is none { @unknown += 1 }
    if after.route.size > before.route.size { @more_trusted.add(line_number) }
    return none
  }

  @changed += 1
  Change { before, after }
}
