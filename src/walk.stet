// Walks a chain backward from the server, to find who can be believed. Hops are nearest first.
part proofs/walk

import ./address { Address }
import ./chain { Hop }
import ./network { Network }
import ./proxies { Proxy, Settings, server }

// A hop that's trusted, with the names of all the proxies that it may be.
pub data Trusted { address: Address, names: List<Text> }

pub type Stop =
  | not_a_proxy(Address)
  | off_route(Address)  // It's a proxy, but may not forward to whoever received from it.
  | malformed(List<u8>)
  | end_of_chain
  | misfit  // There was no chain to walk.

// `route` is nearest first, and `stop` is about the hop that comes next.
pub data Verdict { route: List<Trusted>, stop: Stop }

// Returns none if the client is unknown. The proxy that passed on a malformed hop is no stand-in
// for it, since a proxy's address is often let in where a stranger's isn't.
pub fn Verdict.client(self) -> Address? {
  match @stop {
    :not_a_proxy(sender) | :off_route(sender) => sender
    :malformed(_) | :misfit => none
    :end_of_chain => @route.last()?.address
  }
}

// Whether the request came from this network or through it. An address beyond the first untrusted
// hop doesn't count, since anyone could have written it there.
pub fn Verdict.came_by(self, wanted: Network) -> Bool {
  @route.any(trusted => wanted.contains(trusted.address))
    or (@client() is some(sender) and wanted.contains(sender))
}

pub fn walk(settings: Settings, hops: [Hop]) -> Verdict {
  claim is_route(settings.proxies, hops, result.route)
  claim is_stop(settings.proxies, hops, result.route, result.stop)

  var route = List<Trusted>(), receivers: List<Text> = [server]
  for at, hop in hops {
    invariant route.size == at and receivers == receivers_of(route, at)
    invariant is_route(settings.proxies, hops, route)  // Every hop so far has been trusted.

    sender = match hop {
      :address(parsed) => parsed
      :malformed(text) => return Verdict { route, stop: :malformed(text) }
    }

    names = senders(settings, sender, receivers)
    if names.is_empty() {
      is_proxy = settings.which_have(sender).has(true)
      return Verdict {
        route,
        stop: if is_proxy { :off_route(sender) } else { :not_a_proxy(sender) },
      }
    }

    route.push(Trusted { address: sender, names })
    receivers = names
  }

  Verdict { route, stop: :end_of_chain }
}

// Returns the names of the proxies that have this address and may forward to one of the receivers.
fn senders(settings: Settings, sender: Address, receivers: [Text]) -> List<Text> {
  claim result == allowed_senders(settings.proxies, sender, receivers)

  is_owner = settings.which_have(sender)
  var names = List<Text>()
  for at, proxy in settings.proxies {
    if is_owner[at] and proxy.forwards_to.any(name => receivers.has(name)) {
      names.push(proxy.name)
    }
  }

  names
}

spec fn allowed_senders(proxies: [Proxy], sender: Address, receivers: [Text]) -> [Text] {
  claim every name: Text {
    result.has(name) == any proxy in proxies {
      proxy.name == name
        and proxy.has_address(sender)
        and any receiver in receivers { proxy.forwards_to.has(receiver) }
    }
  }

  proxies
    .filter(
      proxy => proxy.forwards_to.any(name => receivers.has(name)) and proxy.has_address(sender)
    )
    .map(proxy => proxy.name)
}

// Who received the request from hop `at`.
spec fn receivers_of(route: [Trusted], at: Int) -> [Text] {
  if 0 < at <= route.size { route[at - 1].names } else { [server] }
}

// The route is the chain's nearest hops, and each is a proxy that may forward to its receiver.
spec fn is_route(proxies: [Proxy], hops: [Hop], route: [Trusted]) -> Bool {
  route.size <= hops.size and every at, trusted in route {
    hops[at] == :address(trusted.address)
      and trusted.names.size > 0
      and trusted.names == allowed_senders(proxies, trusted.address, receivers_of(route, at))
  }
}

// The route can't go on, and `stop` says why.
spec fn is_stop(proxies: [Proxy], hops: [Hop], route: [Trusted], stop: Stop) -> Bool {
  next = hops.get(route.size)
  match stop {
    :not_a_proxy(sender) =>
      next == :address(sender) and not proxies.any(proxy => proxy.has_address(sender))
    :off_route(sender) => next == :address(sender)
      and proxies.any(proxy => proxy.has_address(sender))
      and allowed_senders(proxies, sender, receivers_of(route, route.size)).size == 0
    :malformed(text) => next == :malformed(text)
    :end_of_chain => next is none
    :misfit => false
  }
}

// The rest of this file is what the walk guarantees, for any settings and any hops.

// The client is the first untrusted hop, or the farthest one if they're all trusted. It's unknown
// just when that hop is malformed.
pub proof fn the_client_is_where_trust_ends(settings: Settings, hops: [Hop]) {
  require hops.size > 0

  claim walk(settings, hops).client()
    == match hops[min(walk(settings, hops).route.size, hops.size - 1)] {
      :address(sender) => some(sender)
      :malformed(_) => none
    }
}

// **Forgery is futile.** If another chain is the same up to and including the first untrusted hop,
// it gets the same verdict, whatever is changed, added or removed beyond that.
pub proof fn nothing_beyond_matters(settings: Settings, hops: [Hop], forged: [Hop]) {
  require walk(settings, hops).stop is not :end_of_chain
  require every at in 0..=walk(settings, hops).route.size { forged.get(at) == hops.get(at) }
  claim walk(settings, forged) == walk(settings, hops)

  real = walk(settings, hops)
  other = walk(settings, forged)
  routes_agree(
    settings.proxies,
    hops,
    real.route,
    forged,
    other.route,
    min(real.route.size, other.route.size),
  )
}

// **Never skipped.** Nothing at or beyond a malformed hop is trusted, or taken for the client.
pub proof fn malformed_is_never_skipped(settings: Settings, hops: [Hop], bad: Size) {
  require hops.get(bad) is some(:malformed(_))
  claim walk(settings, hops).route.size <= bad
  claim if walk(settings, hops).client() is some(client) { hops[..bad].has(:address(client)) }
  claim if walk(settings, hops).route.size == bad { walk(settings, hops).client() is none }
}

// **No disguise.** A stranger can't shift the blame. If the hops before theirs are trusted, they're
// the client. That covers one who connects straight to the server.
pub proof fn a_stranger_is_the_client(
  settings: Settings,
  hops: [Hop],
  at: Size,
  stranger: Address,
) {
  require hops.get(at) == :address(stranger)
  require every proxy in settings.proxies { not proxy.has_address(stranger) }
  claim walk(settings, hops).route.size <= at
  claim if walk(settings, hops).route.size == at { walk(settings, hops).client() == stranger }
}

// A request came by a network just if one of its hops is in it, as far as the first untrusted one.
pub proof fn came_by_its_nearest_hops(settings: Settings, hops: [Hop], wanted: Network) {
  claim walk(settings, hops).came_by(wanted) == any at in 0..=walk(settings, hops).route.size {
    hops.get(at) is some(:address(sender)) and wanted.contains(sender)
  }
}

// **No framing.** Whatever a stranger writes in a header, their request never came by a network
// that has neither them nor a hop between them and the server.
pub proof fn a_stranger_frames_nobody(settings: Settings, hops: [Hop], at: Size, wanted: Network) {
  require hops.get(at) is some(:address(stranger))
    and every proxy in settings.proxies { not proxy.has_address(stranger) }
  require every hop in hops[..at + 1] { not (hop is :address(sender) and wanted.contains(sender)) }
  claim not walk(settings, hops).came_by(wanted)
}
