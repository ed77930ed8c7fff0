// Reads a sample request as a chain of hops.
import ./address { Address }
import ./netip { Netip }

// One sender in a chain. A malformed one keeps its place, so that the walk can stop there.
pub type Hop = address(Address) | malformed(List<u8>)

const blank = ascii_set(" \t")

// Splits a line such as `PEER FIRST, SECOND` into its hops, nearest first: PEER, SECOND, FIRST. The
// header is the whole rest of the line, with no quoting or encoding, so nothing that a stranger
// puts in it can make the line unreadable. Returns none for a blank line or a comment.
fn split(line: [u8]) -> List<List<u8>>? {
  request = line.trim_chars(blank)
  if request.is_empty() or request.starts_with("#") { return none }

  peer_end = request.find_in(blank) else return [copy request]
  var texts = request[peer_end..].split(',').map(entry => copy entry.trim_chars(blank))
  texts.push(copy request[..peer_end])
  texts.reverse()
  texts
}

fn parse_hops(texts: [List<u8>]) -> List<Hop> {
  // No hop is dropped or moved.
  claim result.size == texts.size
  claim every at, hop in result {
    if hop is :malformed(text) { text == texts[at] }
  }

  ips = Netip.parse_hops(texts)
  List.filled_by(texts.size, at => {
    if ips[at] is some(ip) and Address.of(ip) is some(parsed) {
      Hop.address(parsed)
    } else {
      Hop.malformed(texts[at])
    }
  })
}

// Returns the line's hops, nearest first, or none if the line isn't a request.
pub fn parse(line: [u8]) -> List<Hop>? { parse_hops(try split(line)) }
