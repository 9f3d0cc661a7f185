// jigsaw --listen HOST:PORT [--data FOLDER] [--picture NAME] [--columns N] [--rows N]
//
// A UDP server for a shared jigsaw. Players need the key that's in FAMILY_KEY.

// One loop serves everyone, so a panic would end the game for all of them.
must only panic explicitly

import cli
import keys
import net
import serving
import system
import tasks
import server/config
import server/saved_state
import ./cutting { Cut, Side }
import ./saving { database }
import ./server
import ./shelf { Jigsaw, JigsawId, Picture, Shelf }

data Options is cli.Cli {
  listen: net.Address,         // where players send their datagrams
  data: cli.File?,             // the folder that holds the jigsaws (data by default)
  picture: Picture = "first",  // the picture on a new folder's jigsaw
  columns: Side = 8,           // how many pieces wide it is
  rows: Side = 6,              // how many pieces high it is
}

fn read_family_key() -> keys.Key {
  key = Keys.get("FAMILY_KEY") else fail config.exit_error(2, "FAMILY_KEY isn't set")
  if not keys.has_min_size(key, server.min_key_size) {
    fail config.exit_error(2, "FAMILY_KEY needs at least {server.min_key_size} bytes")
  }

  key
}

fn new_shelf(options: Options) -> Shelf {
  cut = Cut { columns: options.columns, rows: options.rows }
  shelf = Shelf([Jigsaw(JigsawId { picture: options.picture, cut }, server.new_seed())])
  saving.save(shelf)
  shelf
}

fn serve(options: Options, family_key: keys.Key) {
  shelf = saving.load() else new_shelf(options)
  cut = shelf.on_table().layout.cut
  _serving = serving.begin()
  socket = net.listen_udp(options.listen.host, options.listen.port)
  Console.line("serving a jigsaw of {cut.columns} by {cut.rows} on {options.listen}")
  tasks.cancel_when(
    () => server.run(socket, family_key, shelf),
    () => { _ = Signal.wait_for_term() },
  )
}

fn main() {
  system.private_file_modes()
  options = cli.read<Options>("jigsaw")
  family_key = read_family_key()
  folder: Path = options.data?.path() else "data"
  with saved_state.Store = database.open_in(folder) {
    database.upkeep().run(() => serve(options, family_key))
  }
}
