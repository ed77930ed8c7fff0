// Reads a sample request as a chain of hops.
import ./address { Address }
import ./netip { Netip }

// One sender in a chain. A malformed one keeps its place, so that the walk can stop there.
pub type Hop = address(Address) | malformed(List<u8>)

const blank = ascii_set(" \t")

// Most chains are shorter than this, and so take one call to Go.
const first_batch = 8

// Reads a line such as `PEER FIRST, SECOND` as its hops, nearest first: PEER, SECOND, FIRST.
// Returns none for a blank line or a comment.
//
// The header is the whole rest of the line, with no quoting or encoding, so nothing that a stranger
// puts in it can make the line unreadable. Nor can millions of forged hops use up the memory, since
// they're parsed in batches that double, and only until `is_enough` accepts the hops so far.
pub fn parse(line: [u8], is_enough: fn([Hop]) -> Bool) -> List<Hop>? {
  request = line.trim_chars(blank)
  if request.is_empty() or request.starts_with("#") { return none }

  peer_end = request.find_in(blank) else return parse_hops([copy request])
  var hops = List<Hop>(), batch: List<List<u8>> = [copy request[..peer_end]]
  var unread = request[peer_end..]
  loop {
    comma = unread.find_last(',')
    entry = if comma is some(at) { unread[at + 1..] } else { unread }
    batch.push(copy entry.trim_chars(blank))
    if comma is none or batch.size >= max(first_batch, hops.size) {
      hops.append(parse_hops(batch))
      batch.clear()
      if comma is none or is_enough(hops) { break }
    }

    unread = unread[..unread.size - entry.size - 1]
  }

  hops
}

fn parse_hops(texts: [List<u8>]) -> List<Hop> {
  // No hop is dropped or moved.
  claim result.size == texts.size
  claim every at, hop in result {
    if hop is :malformed(text) { text == texts[at] }
  }

  ips = Netip.parse_hops(texts)
  List.filled_by(texts.size, at => {
    if ips[at] is some(ip) and Address.of(ip) is some(parsed) {
      Hop.address(parsed)
    } else {
      Hop.malformed(texts[at])
    }
  })
}
