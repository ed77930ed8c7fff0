// The description of which proxies may forward to which, and how it's read from JSON.
import json { Json }
import ./address { Address }
import ./network { Network }

// The name, in `forwards_to`, of the machine that recorded the requests.
pub const server = "server"

pub data Proxy { name: Text, networks: List<Network>, forwards_to: List<Text> }

pub fn Proxy.has_address(self, address: Address) -> Bool {
  @networks.any(each_network => each_network.contains(address))
}

pub data Invalid { message: Text }

// No field has a default, since each of them decides who is trusted.
data Description is Json { proxies: Map<Text, Entry> }
data Entry is Json { addresses: List<Text>, forwards_to: List<Text> }

pub fn parse(source: [u8]) -> List<Proxy> {
  // A strict reading refuses a misspelled field, and a proxy that's described twice.
  description = json.decode_strict<Description>(source) catch e { fail Invalid { message: "{e}" } }
  var proxies = List<Proxy>()
  for name, entry in description.proxies {
    check_names(name, entry.forwards_to, description)
    networks = entry.addresses.map(text => parse_network(name, text))
    proxies.push(Proxy { name, networks, forwards_to: entry.forwards_to })
  }

  proxies
}

fn check_names(name: Str, forwards_to: [Text], description: Description) {
  if name.is_blank() or name == server {
    fail Invalid { message: "a proxy can't be named \"{name}\"" }
  }

  for receiver in forwards_to {
    if receiver != server and not description.proxies.has(receiver) {
      fail Invalid {
        message: "{name} forwards to \"{receiver}\", which isn't a proxy or \"{server}\"",
      }
    }
  }
}

fn parse_network(name: Str, text: Str) -> Network {
  Network.parse(text) catch problem {
    fail Invalid { message: "{name}: \"{text}\" {problem.message}" }
  }
}
