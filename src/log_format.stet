// Finds the peer and the header in an access log, by the text of nginx's log_format.
import ./chain { Fields }

// nginx's stock format, which the word `main` stands for.
const main_format = `$remote_addr - $remote_user [$time_local] "$request" $status `
  + `$body_bytes_sent "$http_referer" "$http_user_agent" "$http_x_forwarded_for"`

// nginx's realip module rewrites $remote_addr from a header, and keeps the true peer in this
// variable.
const true_peer_name = "realip_remote_addr"
const true_peer_variable = "$" + true_peer_name

const header_variable = "$http_x_forwarded_for"
const name_bytes = ascii_set_where(byte => byte is 'a'..='z' | 'A'..='Z' | '0'..='9' | '_')
const quote_or_backslash = ascii_set("\"\\")

claim every byte: u8 {
  quote_or_backslash.has(byte) == (byte == '"' or byte == '\\')
}

// The format, cut at its quotes, with the peer's place and the position of the header's piece.
pub type LogFormat { pieces: List<List<u8>>, peer_place: PeerPlace, header_at: Size }
  claim 0 < @header_at < @pieces.size
  claim if @peer_place is :quoted(at) { 0 < at < @pieces.size }

// The peer is all that's before a line's first space, or else the whole piece at this position.
type PeerPlace = line_start | quoted(Size)

// How a format writes the true peer's variable. A name that has a capital is `capitalized`, in
// braces or not.
type Spelling = plain | braced | capitalized

// The variables that a format has no place for.
pub data Missing { peer: Text?, header: Text? }

// What a format can't have anywhere. Only the plain spelling of the true peer can be the peer's
// place, so with another, a rewritten $remote_addr would be taken for the peer. A backslash before
// a variable would pair with the first byte that a visitor sent.
pub table Hazard | description: Str                               | advice: Str {
  braced_peer    | `"${realip_remote_addr}"`                      | "leave out the braces"
  capital_peer   | "a capital letter in the true peer's variable" | "write $realip_remote_addr"
  backslash      | `"\$"`                                         | "a backslash before a variable can undo an escape"
}

pub data Hazardous { hazards: List<Hazard> }

// Reads the text of a log_format, or the word `main`.
pub fn LogFormat.parse(argument: [u8]) -> LogFormat {
  spec written = if argument == "main" { main_format.bytes } else { argument }

  // A format is refused only for a hazard or a variable that has no place. The first place counts.
  claim succeeds
    == (not has_text(written, `${realip_remote_addr}`)
      and not has_text(written, `\$`)
      and not capitalizes_true_peer(written)
      and has_peer_place(written)
      and header_place_in(written) is not none)
  claim if succeeds {
    result.pieces == pieces_of(written)
      and is_peer_place(written, result.peer_place)
      and header_place_in(written) == result.header_at
  }

  // **The true peer is never ignored.** However a format spells it, it's the peer or it's refused.
  claim if succeeds {
    every at in 0..written.size {
      if true_peer_at(written, at) is not none { peer_name(written) == "$realip_remote_addr" }
    }
  }

  text: [u8] = if argument == "main" { main_format } else { argument }
  hazards = Hazard.all.filter(hazard => hazard.is_in(text))
  if not hazards.is_empty() { fail Hazardous { hazards } }

  pieces = cut(text)
  peer = peer_variable(text)
  found_peer: PeerPlace? = if text.starts_with(peer + " ") {
    :line_start
  } else {
    quoted_place(pieces, peer).map(at => PeerPlace.quoted(at))
  }

  found_header = quoted_place(pieces, header_variable)
  (some(peer_place), some(header_at)) = (found_peer, found_header) else fail Missing {
    peer: if found_peer is none { peer } else { none },
    header: if found_header is none { header_variable } else { none },
  }

  LogFormat { pieces, peer_place, header_at }
}

// Returns none if the line doesn't fit. It's cut only as far as the format goes, so a line of a
// million quotes takes no memory.
pub fn LogFormat.fields(self, line: [u8]) -> Fields? {
  claim (result is not none) == @fits(line)
  claim if result is some(found) {
    found.peer == @peer_in(line) and found.header == @header_in(line)
  }

  var peer = line[..0], header = line[..0], rest = line
  for at, wanted in @pieces {
    spec all = pieces_of(line)

    invariant if at < @pieces.size {
      at < all.size and all[at..] == pieces_of(rest)
    } else {
      at == all.size
    }

    invariant every done in 0..at { @pieces[done].has('$') or all[done] == @pieces[done] }
    invariant if @peer_place is :quoted(peer_at) and peer_at < at { peer == all[peer_at] }
    invariant if @header_at < at and all[@header_at] != "-" {
      header == all[@header_at]
    } else {
      header.size == 0
    }

    end = piece_end(rest)
    piece = rest[..end]
    is_last = at == @pieces.size - 1
    if (end == rest.size) != is_last { return none }
    if not wanted.has('$') and piece != wanted { return none }

    if @peer_place == :quoted(at) { peer = piece }
    if at == @header_at and piece != "-" { header = piece }
    if not is_last { rest = rest[end + 1..] }
  }

  if @peer_place is :line_start { peer = line.cut(' ').0 }
  Fields { peer, header }
}

fn Hazard.is_in(self, format: [u8]) -> Bool {
  match self {
    :braced_peer => has_true_peer(format, :braced)
    :capital_peer => has_true_peer(format, :capitalized)
    :backslash => format.contains(`\$`)
  }
}

fn peer_variable(format: [u8]) -> Str {
  claim result.bytes == peer_name(format)

  if has_true_peer(format, :plain) { true_peer_variable } else { "$remote_addr" }
}

fn has_true_peer(format: [u8], spelling: Spelling) -> Bool {
  claim result == match spelling {
    :plain => peer_name(format) == "$realip_remote_addr"
    :braced => has_text(format, `${realip_remote_addr}`)
    :capitalized => capitalizes_true_peer(format)
  }

  for at, byte in format {
    if byte == '$' and true_peer_spelling(format[at + 1..]) == spelling { return true }
  }

  false
}

// Reads the variable that follows a $. Returns none if it isn't the true peer, or if its brace
// isn't closed.
fn true_peer_spelling(text: [u8]) -> Spelling? {
  is_braced = text.first() == '{'
  start = if is_braced { 1 } else { 0 }
  end = text.skip(start, name_bytes)
  if is_braced and text.get(end) != '}' { return none }

  name = text[start..end]
  if not name.equals_no_case_ascii(true_peer_name) { return none }
  if name != true_peer_name { :capitalized } else if is_braced { :braced } else { :plain }
}

// Finds the first piece that's just this variable, and has a quote on each side.
fn quoted_place(pieces: [List<u8>], variable: [u8]) -> Size? {
  claim result == first_quoted(pieces, variable)

  for at in 1..pieces.size - 1 {
    if pieces[at] == variable { return at }
  }

  none
}

fn cut(text: [u8]) -> List<List<u8>> {
  claim result == pieces_of(text)

  var pieces = List<List<u8>>(), rest = text
  loop {
    end = piece_end(rest)
    pieces.push(copy rest[..end])
    if end == rest.size { return pieces }
    rest = rest[end + 1..]
  }
}

// Finds the first quote that cuts, or else the end. A backslash and the byte after it never cut.
fn piece_end(text: [u8]) -> Size {
  claim result == first_cut(text)

  var at = 0
  while at < text.size {
    invariant 0 <= at
      and first_cut(text) == if at <= text.size { at + first_cut(text[at..]) } else { text.size }

    proof plain_bytes_never_cut(text[at..], text[at..].find_in_or_end(quote_or_backslash))
    at += text[at..].find_in_or_end(quote_or_backslash)
    if text.get(at) != '\\' { return at }
    at += 2
  }

  text.size
}

// The same place, found a byte at a time.
spec fn first_cut(text: [u8]) -> Int {
  claim 0 <= result <= text.size

  if text.size == 0 or text[0] == '"' { return 0 }
  if text[0] == '\\' and text.size > 1 {
    2 + first_cut(text[2..])
  } else {
    1 + first_cut(text[1..])
  }
}

spec fn pieces_of(text: [u8]) -> [[u8]] {
  claim result.size > 0

  end = first_cut(text)
  if end == text.size { [text] } else { [text[..end]] + pieces_of(text[end + 1..]) }
}

spec fn first_quoted(pieces: [[u8]], variable: [u8]) -> Int? {
  if pieces.size < 3 { return none }
  1 + try pieces[1..pieces.size - 1].find(variable)
}

spec fn has_text(format: [u8], text: [u8]) -> Bool {
  any at in 0..format.size { appears_at(format, text, at) }
}

spec fn peer_name(format: [u8]) -> [u8] {
  realip = "$realip_remote_addr"
  has_realip = any at in 0..format.size {
    appears_at(format, realip, at)
      and not (format.get(at + realip.size) is some(next)
        and (next.is_letter() or next.is_digit() or next == '_'))
  }

  if has_realip { realip } else { "$remote_addr" }
}

// The name as it's written, if nginx would read what begins here as $realip_remote_addr.
spec fn true_peer_at(format: [u8], at: Int) -> [u8]? {
  is_braced = format.get(at + 1) == '{'
  start = if is_braced { at + 2 } else { at + 1 }
  end = start + "realip_remote_addr".size
  if format.get(at) != '$' or end > format.size { return none }

  name = format[start..end]
  is_whole = if is_braced {
    format.get(end) == '}'
  } else {
    not (format.get(end) is some(next) and (next.is_letter() or next.is_digit() or next == '_'))
  }

  if is_whole and name.equals_no_case_ascii("realip_remote_addr") { name } else { none }
}

spec fn capitalizes_true_peer(format: [u8]) -> Bool {
  any at in 0..format.size {
    true_peer_at(format, at) is some(name) and name != "realip_remote_addr"
  }
}

spec fn begins_with_peer(format: [u8]) -> Bool { (peer_name(format) + [' ']).is_prefix_of(format) }

spec fn has_peer_place(format: [u8]) -> Bool {
  begins_with_peer(format) or first_quoted(pieces_of(format), peer_name(format)) is not none
}

// It's the first of the peer's places.
spec fn is_peer_place(format: [u8], place: PeerPlace) -> Bool {
  match place {
    :line_start => begins_with_peer(format)
    :quoted(at) =>
      not begins_with_peer(format) and first_quoted(pieces_of(format), peer_name(format)) == at
  }
}

spec fn header_place_in(format: [u8]) -> Int? {
  first_quoted(pieces_of(format), "$http_x_forwarded_for")
}

spec fn LogFormat.fits(self, line: [u8]) -> Bool { @matches(pieces_of(line)) }

spec fn LogFormat.matches(self, pieces: [[u8]]) -> Bool {
  pieces.size == @pieces.size
    and every at, wanted in @pieces { wanted.has('$') or pieces[at] == wanted }
}

spec fn LogFormat.peer_in(self, line: [u8]) -> [u8] {
  match @peer_place {
    :line_start => line.cut(' ').0
    :quoted(at) => pieces_of(line).get(at) else []
  }
}

spec fn LogFormat.header_in(self, line: [u8]) -> [u8] {
  piece = pieces_of(line).get(@header_at) else []
  if piece == "-" { [] } else { piece }
}

proof fn plain_bytes_never_cut(text: [u8], count: Size) {
  require count <= text.size and every at in 0..count { text[at] != '"' and text[at] != '\\' }
  claim first_cut(text) == count + first_cut(text[count..])

  if count > 0 { plain_bytes_never_cut(text[1..], count - 1) }
}

// Each quote or backslash comes after a backslash that escapes it, as in \" or \\, or the backslash
// begins another escape, such as \x22.
spec fn is_escaped(text: [u8]) -> Bool {
  if text.size == 0 { return true }
  if text[0] == '\\' { return text.size > 1 and is_escaped(text[2..]) }
  text[0] != '"' and is_escaped(text[1..])
}

// The line that a log writes for these pieces.
spec fn line_of(pieces: [[u8]]) -> [u8] {
  if pieces.size <= 1 { pieces.first() else [] } else { pieces[0] + ['"'] + line_of(pieces[1..]) }
}

// **No reach from another field.** Whatever escaped bytes the pieces that have a variable hold, the
// line isn't skipped, it fits, and its peer and header are the ones that the log wrote.
pub proof fn no_field_reaches_another(format: LogFormat, written: [[u8]], peer: [u8]) {
  require format.matches(written) and every piece in written { is_escaped(piece) }
  require match format.peer_place {
    :line_start => not peer.has(' ') and (peer + [' ']).is_prefix_of(written[0])
    :quoted(at) => written[at] == peer
  }

  spec line = line_of(written)
  spec header = written[format.header_at]
  claim not chain.is_all_blank(line) and format.fits(line)
  claim format.peer_in(line) == peer
  claim format.header_in(line) == if header == "-" { [] } else { header }

  escaped_pieces_read_back(written)
}

proof fn escaped_pieces_read_back(written: [[u8]]) {
  require written.size > 0 and every piece in written { is_escaped(piece) }
  claim pieces_of(line_of(written)) == written

  if written.size == 1 {
    escaped_text_never_cuts(written[0], [])
  } else {
    escaped_text_never_cuts(written[0], ['"'] + line_of(written[1..]))
    escaped_pieces_read_back(written[1..])
  }
}

proof fn escaped_text_never_cuts(text: [u8], rest: [u8]) {
  require is_escaped(text)
  claim first_cut(text + rest) == text.size + first_cut(rest)

  if text.size > 0 {
    escaped_text_never_cuts(text[if text[0] == '\\' { 2 } else { 1 }..], rest)
  }
}
