// Finds the peer and the header in an access log, by the text of nginx's log_format.
import ./chain { Fields }

// nginx's stock format, which the word `main` stands for.
const main_format = `$remote_addr - $remote_user [$time_local] "$request" $status `
  + `$body_bytes_sent "$http_referer" "$http_user_agent" "$http_x_forwarded_for"`

const header_variable = "$http_x_forwarded_for"
const name_bytes = ascii_set_where(byte => byte is 'a'..='z' | 'A'..='Z' | '0'..='9' | '_')
const quote_or_backslash = ascii_set("\"\\")

// The format, cut at its quotes, with the positions of the pieces that matter. A peer that's in the
// first piece begins the format, and any other is quoted.
pub type LogFormat { pieces: List<List<u8>>, peer_at: Size, header_at: Size }

// The variables that a format has no place for.
pub data Missing { peer: Text?, header: Text? }

// Reads the text of a log_format, or the word `main`.
pub fn LogFormat.parse(argument: [u8]) -> LogFormat {
  text: [u8] = if argument == "main" { main_format } else { argument }
  pieces = cut(text)
  peer = peer_variable(text)
  peer_place = if text.starts_with(peer + " ") { some(0) } else { quoted_place(pieces, peer) }
  header_place = quoted_place(pieces, header_variable)
  (some(peer_at), some(header_at)) = (peer_place, header_place) else fail Missing {
    peer: if peer_place is none { peer } else { none },
    header: if header_place is none { header_variable } else { none },
  }

  LogFormat { pieces, peer_at, header_at }
}

// Returns none if the line doesn't fit. It's cut only as far as the format goes, so a line of a
// million quotes takes no memory.
pub fn LogFormat.fields(self, line: [u8]) -> Fields? {
  var peer = line.cut(' ').0, header = line[..0], rest = line
  for at, wanted in @pieces {
    end = piece_end(rest)
    piece = rest[..end]
    is_last = at == @pieces.size - 1
    if (end == rest.size) != is_last { return none }
    if not wanted.has('$') and piece != wanted { return none }

    if at == @peer_at and at > 0 { peer = piece }
    if at == @header_at and piece != "-" { header = piece }
    if not is_last { rest = rest[end + 1..] }
  }

  Fields { peer, header }
}

// nginx's realip module rewrites $remote_addr from a header, and keeps the true peer in the other.
fn peer_variable(format: [u8]) -> Str {
  if has_variable(format, "$realip_remote_addr") { "$realip_remote_addr" } else { "$remote_addr" }
}

fn has_variable(format: [u8], variable: [u8]) -> Bool {
  for at, byte in format {
    if byte == '$' and format[at..format.skip(at + 1, name_bytes)] == variable { return true }
  }

  false
}

// Finds the first piece that's just this variable, and has a quote on each side.
fn quoted_place(pieces: [List<u8>], variable: [u8]) -> Size? {
  for at in 1..pieces.size - 1 {
    if pieces[at] == variable { return at }
  }

  none
}

fn cut(text: [u8]) -> List<List<u8>> {
  var pieces = List<List<u8>>(), rest = text
  loop {
    end = piece_end(rest)
    pieces.push(copy rest[..end])
    if end == rest.size { return pieces }
    rest = rest[end + 1..]
  }
}

// Finds the first quote that cuts, or else the end. A backslash and the byte after it never cut.
fn piece_end(text: [u8]) -> Size {
  var at = 0
  while at < text.size {
    at += text[at..].find_in_or_end(quote_or_backslash)
    if text.get(at) != '\\' { return at }
    at += 2
  }

  text.size
}
