// The inputs and the expected messages that the tests of the whole command share. Nothing here
// calls the program's code.
import server/scenarios { CommandResult }

// The files that the README's examples use.
pub const current: [u8] = embed "../../examples/current.json"
pub const proposed: [u8] = embed "../../examples/proposed.json"
pub const requests: [u8] = embed "../../examples/requests.txt"
pub const access_log: [u8] = embed "../../examples/access.log"

// Settings that trust a chain of any length.
pub const mesh: [u8] =
  `{"proxies": {"mesh": {"addresses": ["10.0.0.0/8"], "forwards_to": ["mesh", "server"]}}}`

// The current settings, with another network for the CDN.
pub fn with_cdn(network: Str) -> List<u8> { current.replace("198.51.100.0/24", network) }

// The header of a request that came through the CDN.
pub const via_cdn = "203.0.113.9, 198.51.100.7"

// A line in the format `main`.
pub fn logged(peer: Str, header: Str, agent: Str = "curl/8.5.0") -> Text {
  "{peer} - - [06/Jan/2027:10:00:00 +0000] \"GET / HTTP/1.1\" 200 5 \"-\" \"{agent}\" \"{header}\""
}

pub fn printed(lines: [Str]) -> Text { lines.map(line => "{line}\n").join("") }

// The verdicts on a request through the CDN, on the balancer's own, and on a line that doesn't fit.
pub const believed = "203.0.113.9 (not a proxy); trusted: cdn 198.51.100.7 > balancer 10.0.1.5"
pub const from_balancer = "10.0.1.5 (end of chain); trusted: balancer 10.0.1.5"
pub const misfit = "unknown (doesn't fit the log format); trusted: none"

pub fn trouble(message: Str) -> CommandResult {
  CommandResult { exit_code: 2, stderr: "realclient: {message}\n" }
}

pub fn too_few_known(stdout: Str) -> CommandResult {
  CommandResult { ..trouble("too few requests with a known client to compare"), stdout }
}

pub type Warning = more_trusted | left_out | misfits

pub fn warning(kind: Warning, count: Int, first: Int) -> Text {
  plural = if count == 1 { "" } else { "s" }
  counted: Text = match kind {
    :more_trusted => "more hops would be trusted in {count} unchanged request{plural}"
    :left_out => "--only left out {count} request{plural} stopped by a malformed hop"
    :misfits if count == 1 => "1 line doesn't fit the log format"
    :misfits => "{count} lines don't fit the log format"
  }

  "realclient: {counted}; the first is line {first}\n"
}
