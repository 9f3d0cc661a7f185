// jigsaw --listen HOST:PORT
//
// A UDP server for a shared jigsaw. Players need the key that's in FAMILY_KEY.

import cli
import keys
import net
import serving
import tasks
import server/config
import ./server

data Options is cli.Cli {
  listen: net.Address,  // where players send their datagrams
}

fn read_family_key() -> keys.Key {
  key = Keys.get("FAMILY_KEY") else fail config.exit_error(2, "FAMILY_KEY isn't set")
  if not keys.has_min_size(key, server.min_key_size) {
    fail config.exit_error(2, "FAMILY_KEY needs at least {server.min_key_size} characters")
  }

  key
}

fn main() {
  options = cli.read<Options>("jigsaw")
  family_key = read_family_key()
  _serving = serving.begin()
  socket = net.listen_udp(options.listen.host, options.listen.port)
  Console.line("listening on {options.listen}")
  tasks.cancel_when(() => server.run(socket, family_key), () => { _ = Signal.wait_for_term() })
}
