// Finds the requests that new settings would attribute differently.
import ./chain { Hop }
import ./proxies { Settings }
import ./walk { Verdict }

pub data Change { before: Verdict, after: Verdict }

// `unknown` counts the requests that have no client under either settings. They haven't changed,
// but a file in the wrong format is nothing else, and that mustn't look like an all-clear.
pub type Tally {
  pub readonly requests: Int = 0,
  pub readonly changed: Int = 0,
  pub readonly unknown: Int = 0,
}
  // No request is counted as both changed and unknown.
  claim 0 <= @changed and 0 <= @unknown and @changed + @unknown <= @requests

pub fn Tally.new() -> Tally {
  claim result.requests == 0

  Tally {}
}

// Whether more than half of the requests have a client. With no requests, that's false.
pub fn Tally.is_mostly_known(self) -> Bool { @requests - @unknown > @unknown }

// Counts one request, and returns both of its verdicts if its client would change.
pub fn Tally.compare(edit self, current: Settings, proposed: Settings, hops: [Hop]) -> Change? {
  claim (result is none)
    == (walk.walk(current, hops).client() == walk.walk(proposed, hops).client())
  claim if result is some(change) {
    change.before == walk.walk(current, hops) and change.after == walk.walk(proposed, hops)
  }

  claim @requests == old @requests + 1
  claim @changed == old @changed + (if result is none { 0 } else { 1 })
  spec stays_unknown =
    walk.walk(current, hops).client() is none and walk.walk(proposed, hops).client() is none
  claim @unknown == old @unknown + (if stays_unknown { 1 } else { 0 })

  // **No false all-clear.** A line that doesn't begin with an address is counted as unknown,
  // whatever the settings are.
  claim if hops.first() is some(:malformed(_)) { @unknown == old @unknown + 1 }

  before = walk.walk(current, hops)
  after = walk.walk(proposed, hops)
  @requests += 1
  if before.client() == after.client() {
    if before.client() is none { @unknown += 1 }
    return none
  }

  @changed += 1
  Change { before, after }
}
