// The step which shows that hops beyond the first untrusted one don't matter.
part of walk

// Two chains whose nearest `count` hops are the same, and trusted, have the same route that far.
proof fn routes_agree(
  proxies: [Proxy],
  a: [Hop],
  a_route: [Trusted],
  b: [Hop],
  b_route: [Trusted],
  count: Size,
) {
  require is_route(proxies, a, a_route) and is_route(proxies, b, b_route)
  require count <= a_route.size and count <= b_route.size
  require every at in 0..count { a[at] == b[at] }
  claim every at in 0..count { a_route[at] == b_route[at] }

  if count > 0 { routes_agree(proxies, a, a_route, b, b_route, count - 1) }
}
