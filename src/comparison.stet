// Finds the requests that new settings would attribute differently.
import ./proxies { Settings }
import ./reading { Request }
import ./walk { Verdict }

pub data Change { before: Verdict, after: Verdict }

// What new settings would do to one request.
pub type Effect =
  | changed(Change)
  // It keeps its client, but has more trusted hops. That client may be a visitor who would now pass
  // for a proxy, and only hasn't forged anything yet.
  | more_trusted
  | unchanged

// `unknown` counts the requests that have no client under either settings. They haven't changed,
// but a file in the wrong format is nothing else, and that mustn't look like an all-clear.
pub type Tally {
  pub readonly requests: Int = 0,
  pub readonly changed: Int = 0,
  pub readonly unknown: Int = 0,
}
  // No request is counted as both changed and unknown.
  claim 0 <= @changed and 0 <= @unknown and @changed + @unknown <= @requests

pub fn Tally.new() -> Tally {
  claim result.requests == 0

  Tally {}
}

// Whether more than half of the requests have a client. With no requests, that's false.
pub fn Tally.is_mostly_known(self) -> Bool { @requests - @unknown > @unknown }

// Counts one request, and says what the proposed settings would do to it.
pub fn Tally.compare(edit self, current: Settings, proposed: Settings, request: Request) -> Effect {
  claim (result is not :changed(_))
    == (request.verdict(current).client() == request.verdict(proposed).client())
  claim if result is :changed(change) {
    change.before == request.verdict(current) and change.after == request.verdict(proposed)
  }

  claim @requests == old @requests + 1
  claim @changed == old @changed + (if result is :changed(_) { 1 } else { 0 })
  spec stays_unknown =
    request.verdict(current).client() is none and request.verdict(proposed).client() is none
  claim @unknown == old @unknown + (if stays_unknown { 1 } else { 0 })

  // **No false all-clear.** A line whose peer isn't an address, or that doesn't fit the log format,
  // is counted as unknown, whatever the settings are.
  claim if request is :hops(hops) and hops.first() is some(:malformed(_)) {
    @unknown == old @unknown + 1
  }

  claim if request is :misfit { @unknown == old @unknown + 1 }

  spec trusts_more = request.verdict(proposed).route.size > request.verdict(current).route.size
  claim (result is :more_trusted) == (result is not :changed(_) and trusts_more)

  // **No silent way in.** If the walk used to stop, and would now go on to whatever else the sender
  // wrote, the request is shown or counted.
  claim if request.verdict(current).stop is not :end_of_chain
      and request.verdict(proposed).stop is :end_of_chain {
    result is not :unchanged
  }

  before = request.verdict(current)
  after = request.verdict(proposed)
  @requests += 1
  if before.client() == after.client() {
    if before.client() is none { @unknown += 1 }
    return if after.route.size > before.route.size { :more_trusted } else { :unchanged }
  }

  @changed += 1
  :changed(Change { before, after })
}
