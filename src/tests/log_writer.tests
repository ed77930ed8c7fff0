// Writes the lines of an access log as nginx would, and never cuts one.
import shlex

pub table Layout | format: Str {
  stock          | "main"
  json           | `{"ua":"$http_user_agent","xff":"$http_x_forwarded_for","n":$status,"ip":"$remote_addr"}`
  realip         | `$remote_user $remote_addr "$http_x_forwarded_for" "$realip_remote_addr" $request`
}

pub fn Layout.option(self) -> Text { shlex.join(["--log-format", @format]) }

// Puts `other` in every field that a visitor can fill, apart from the header.
pub fn Layout.line(self, peer: [u8], header: [u8], other: [u8]) -> List<u8> {
  match self {
    :stock => concat([
      peer,
      " - ",
      other,
      ` [now] "`,
      other,
      `" 200 5 "`,
      other,
      `" "`,
      other,
      `" "`,
      header,
      `"`,
    ])
    :json => concat([`{"ua":"`, other, `","xff":"`, header, `","n":200,"ip":"`, peer, `"}`])
    :realip => concat([other, ` 6.6.6.6 "`, header, `" "`, peer, `" `, other])
  }
}

// nginx writes a quote as \x22 by default, and as \" with escape=json.
pub fn escaped(sent: [u8], is_json: Bool) -> List<u8> {
  sent.flat_map(byte => match byte {
    '"' | '\\' if is_json => concat([`\`, [byte]])
    '"' | '\\' | '\n' => concat([`\x`, Int(byte).hex(2)])
    else => concat([[byte]])
  })
}
