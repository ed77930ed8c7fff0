// The description of which proxies may forward to which, and how it's read from JSON.
import json { Json }
import ./address { Address }
import ./network { Index, Network }

// The name, in `forwards_to`, of the machine that recorded the requests.
pub const server = "server"

pub data Proxy { name: Text, networks: List<Network>, forwards_to: List<Text> }

pub spec fn Proxy.has_address(self, address: Address) -> Bool {
  any each_network in @networks { each_network.contains(address) }
}

// The proxies, with an index from each network to the positions of those that have it.
pub type Settings { pub readonly proxies: List<Proxy>, index: Index }
  claim every listed: Network, at: Int {
    @index.lists(listed, at) == (0 <= at < @proxies.size and @proxies[at].networks.has(listed))
  }

pub fn Settings.new(take proxies: List<Proxy>) -> Settings {
  claim result.proxies == proxies

  var index = Index.new()
  for at, proxy in proxies { index.add(proxy.networks, at) }

  Settings { proxies, index }
}

// Says of each proxy, in order, whether it has this address.
pub fn Settings.which_have(self, address: Address) -> List<Bool> {
  claim result.size == @proxies.size
  claim every at, proxy in @proxies { result[at] == proxy.has_address(address) }

  var is_owner = List.filled(@proxies.size, false)
  for owner in @index.owners_of(address) { is_owner[owner] = true }
  is_owner
}

pub data Invalid { message: Text }

// No field has a default, since each of them decides who is trusted.
data Description is Json { proxies: Map<Text, Entry> }
data Entry is Json { addresses: List<Text>, forwards_to: List<Text> }

pub fn parse(source: [u8]) -> List<Proxy> {
  // **Nothing is guessed.** Settings that are accepted have no mistake, and hold just what was
  // written, in its order.
  claim if succeeds {
    json.decode_strict<Description>(source) returns written
      and result.size == written.proxies.size
      and every at, item in written.proxies.entry_list() {
        has_valid_names(item.key, item.value.forwards_to, written)
          and is_as_written(result[at], item.key, item.value)
      }
  }

  // Nor are they refused without a mistake.
  claim if fails and json.decode_strict<Description>(source) returns written {
    any name, entry in written.proxies {
      not has_valid_names(name, entry.forwards_to, written)
        or any text in entry.addresses { network.is_refused(text) }
    }
  }

  // A strict reading refuses a misspelled field, and a proxy that's described twice.
  description = json.decode_strict<Description>(source) catch e { fail Invalid { message: "{e}" } }
  var proxies = List<Proxy>()
  for name, entry in description.proxies {
    check_names(name, entry.forwards_to, description)
    networks = entry.addresses.map(text => parse_network(name, text))
    proxies.push(Proxy { name, networks, forwards_to: entry.forwards_to })
  }

  proxies
}

fn check_names(name: Str, forwards_to: [Text], description: Description) {
  claim succeeds == has_valid_names(name, forwards_to, description)

  if name.is_blank() or name == server {
    fail Invalid { message: "a proxy can't be named \"{name}\"" }
  }

  for receiver in forwards_to {
    if receiver != server and not description.proxies.has(receiver) {
      fail Invalid {
        message: "{name} forwards to \"{receiver}\", which isn't a proxy or \"{server}\"",
      }
    }
  }
}

fn parse_network(name: Str, text: Str) -> Network {
  Network.parse(text) catch problem {
    fail Invalid { message: "{name}: \"{text}\" {problem.message}" }
  }
}

spec fn has_valid_names(name: Str, forwards_to: [Text], written: Description) -> Bool {
  not name.is_blank()
    and name != "server"
    and every receiver in forwards_to { receiver == "server" or written.proxies.has(receiver) }
}

spec fn is_as_written(proxy: Proxy, name: Str, entry: Entry) -> Bool {
  proxy.name == name
    and proxy.forwards_to == entry.forwards_to
    and proxy.networks.size == entry.addresses.size
    and every at, text in entry.addresses { network.is_read_from(text, proxy.networks[at]) }
}
