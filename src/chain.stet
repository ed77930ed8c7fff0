// Reads a sample request as a chain of hops.
import ./address { Address, has_valid_zone }
import ./netip { Ip, Netip }

// One sender in a chain. A malformed one keeps its place, so that the walk can stop there.
pub type Hop = address(Address) | malformed(List<u8>)

const blank = ascii_set(" \t")
claim every byte: u8 { blank.has(byte) == (byte == ' ' or byte == '\t') }

// Most chains are shorter than this, and so take one call to Go.
const first_batch_bytes = 128

// The two texts that a request's hops are read from. The header is blank if none was sent.
pub data Fields { peer: [u8], header: [u8] }

// Cuts a line such as `PEER FIRST, SECOND` at its first blank. Returns none for a blank line or a
// comment.
//
// The header is the whole rest of the line, with no quoting or encoding, so nothing that a stranger
// puts in it can make the line unreadable.
pub fn plain_fields(line: [u8]) -> Fields? {
  claim (result is none) == is_blank_or_comment(line)
  claim if result is some(fields) { fields.entries() == plain_entries(line) }

  // A line that begins with a blank has an empty peer. Trimming it would let the header name one.
  request = line.trim_end_chars(blank)
  if request.is_empty() or request.starts_with("#") { return none }

  peer_end = request.find_in_or_end(blank)
  Fields { peer: request[..peer_end], header: request[peer_end..] }
}

// Reads a request's hops, nearest first: its peer, and then its header's entries from the last.
//
// Many or huge forged hops can't use up the memory. They're parsed in batches that double in bytes,
// and only until `is_enough` accepts the hops so far. So an entry that's too big for a batch is
// only parsed once it's known to be needed.
pub fn parse(fields: Fields, is_enough: fn([Hop]) -> Bool) -> List<Hop> {
  // **None left out.** The hops are the request's nearest entries, in order.
  claim result.size > 0 and are_nearest_hops(fields.entries(), result)
  claim result.size == fields.entries().size or is_enough(result)

  if is_blank(fields.header) { return parse_hops([copy fields.peer]) }

  spec entries = fields.entries()
  var hops = List<Hop>(), batch: List<List<u8>> = [copy fields.peer]
  var unread = fields.header, max_read_bytes = first_batch_bytes
  loop {
    spec done = hops.size + batch.size

    // The entries are the hops, then the batch, and then those that are unread.
    invariant 1 <= done <= entries.size and entries[done..] == header_entries(unread)
    invariant batch == entries[hops.size..done]
    invariant are_nearest_hops(entries, hops)

    comma = unread.find_last(',')
    entry = if comma is some(at) { unread[at + 1..] } else { unread }
    read_bytes = fields.peer.size + fields.header.size - unread.size
    if read_bytes + entry.size > max_read_bytes {
      hops.append(parse_hops(batch))
      if is_enough(hops) { return hops }
      batch.clear()
      max_read_bytes = 2 * read_bytes
    }

    proof last_entry_is_nearest(unread)
    batch.push(copy entry.trim_chars(blank))
    if comma is none { break }
    unread = unread[..unread.size - entry.size - 1]
  }

  hops.append(parse_hops(batch))
  hops
}

pub fn is_blank(text: [u8]) -> Bool {
  claim result == is_all_blank(text)

  text.trim_end_chars(blank).is_empty()
}

fn parse_hops(texts: [List<u8>]) -> List<Hop> {
  // No hop is dropped or moved.
  claim result.size == texts.size
  claim every at, hop in result { is_read_from(texts[at], hop) }
  claim every at, hop in result {
    if hop is :malformed(text) { text == texts[at] }
  }

  ips = Netip.parse_hops(texts)
  List.filled_by(texts.size, at => {
    if ips[at] is some(ip) and Address.of(ip) is some(parsed) {
      Hop.address(parsed)
    } else {
      Hop.malformed(texts[at])
    }
  })
}

pub spec fn is_all_blank(text: [u8]) -> Bool {
  every byte in text { blank.has(byte) }
}

pub spec fn is_blank_or_comment(line: [u8]) -> Bool {
  line.trim_end_chars(blank).first() is none | some('#')
}

// A request's entries, nearest first: its peer, and then its header's from the last.
pub spec fn Fields.entries(self) -> [[u8]] {
  if is_all_blank(@header) { [@peer] } else { [@peer] + header_entries(@header) }
}

// The same, for a line that's a peer, a blank and a header.
pub spec fn plain_entries(line: [u8]) -> [[u8]] {
  request = line.trim_end_chars(blank)
  peer_end = request.find_in(blank) else return [request]
  [request[..peer_end]] + header_entries(request[peer_end..])
}

spec fn header_entries(header: [u8]) -> [[u8]] {
  header.parts(',').reversed().map(part => part.trim_chars(blank))
}

pub spec fn are_nearest_hops(entries: [[u8]], hops: [Hop]) -> Bool {
  hops.size <= entries.size and every at, hop in hops { is_read_from(entries[at], hop) }
}

// Go was asked about this text, and the hop is what its answer means.
spec fn is_read_from(text: [u8], hop: Hop) -> Bool {
  any Netip.parse_hops(texts) returned ips {
    any at, answer in ips {
      at < texts.size and texts[at] == text and is_hop(text, answer, hop)
    }
  }
}

spec fn is_hop(text: [u8], answer: Ip?, hop: Hop) -> Bool {
  match hop {
    :address(parsed) => answer is some(ip) and Address.of(ip) == parsed
    :malformed(kept) => kept == text and not (answer is some(ip) and has_valid_zone(ip))
  }
}

// Taking the text after the last comma, as `parse` does, leaves the header's other entries.
proof fn last_entry_is_nearest(header: [u8]) {
  claim match header.find_last(',') {
    some(at) =>
      header_entries(header) == [header[at + 1..].trim_chars(blank)] + header_entries(header[..at])
    none => header_entries(header) == [header.trim_chars(blank)]
  }

  if header.find_last(',') is some(at) { prove header == header[..at] + [','] + header[at + 1..] }
}

// The peer is the nearest entry, whatever the header is, and even if the log left it empty.
pub proof fn no_header_moves_the_peer(peer: [u8], separator: u8, header: [u8]) {
  require is_peer(peer), blank.has(separator)

  spec line = peer + [separator] + header
  claim is_blank_or_comment(line) == (peer.size == 0 and every byte in header { blank.has(byte) })
  claim if not is_blank_or_comment(line) { plain_entries(line)[0] == peer }
}

// **No reach.** Whatever bytes come at the start of a header, they can't change or move the peer,
// or the entries that proxies appended after a comma. Nor can they make the line a comment.
pub proof fn forgery_moves_no_entry(peer: [u8], separator: u8, forged: [u8], appended: [u8]) {
  require is_peer(peer), blank.has(separator)

  spec line = peer + [separator] + forged + [','] + appended
  claim not is_blank_or_comment(line)
  claim ([peer] + header_entries(appended.trim_end_chars(blank))).is_prefix_of(plain_entries(line))

  kept = appended.trim_end_chars(blank)
  header = [separator] + forged + [','] + kept
  prove line.trim_end_chars(blank) == peer + header
  prove (peer + header).find_in(blank) == peer.size
  parts_join([separator] + forged, ',', kept)
  reversed_join(([separator] + forged).parts(','), kept.parts(','))
}

// The same goes for a header that was cut from an access log.
pub proof fn forgery_moves_no_logged_entry(fields: Fields, forged: [u8], appended: [u8]) {
  claim fields.entries()[0] == fields.peer
  claim if fields.header == forged + [','] + appended {
    ([fields.peer] + header_entries(appended)).is_prefix_of(fields.entries())
  }
}

// Anything that a log may have in the peer's field, including nothing.
spec fn is_peer(text: [u8]) -> Bool {
  text.first() is not some('#') and every byte in text { not blank.has(byte) }
}
