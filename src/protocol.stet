// The text of the datagrams.
import ./player { Name }

// Small enough to cross the internet without being split into fragments.
pub const max_datagram_size = 1200

pub type Request = join(name: Name, key: Text)

pub fn parse(datagram: [u8]) -> Request? {
  match (try datagram.utf8()).words().list() {
    ["join", name, key] => :join(try Name.of(name), key)
    else => none
  }
}
