// jigsaw --listen HOST:PORT [--data FOLDER] [--columns N] [--rows N]
//
// A UDP server for a shared jigsaw. Players need the key that's in FAMILY_KEY.

// One loop serves everyone, so a panic would end the game for all of them.
must only panic explicitly

import cli
import keys
import net
import serving
import system
import tasks
import server/config
import server/saved_state
import ./board { Board }
import ./cutting { Cut, Side }
import ./layouts { Layout }
import ./saving { database }
import ./server

data Options is cli.Cli {
  listen: net.Address,  // where players send their datagrams
  data: cli.File?,      // the folder that holds the jigsaw (data by default)
  columns: Side = 8,    // how many pieces wide a new jigsaw is
  rows: Side = 6,       // how many pieces high a new jigsaw is
}

fn read_family_key() -> keys.Key {
  key = Keys.get("FAMILY_KEY") else fail config.exit_error(2, "FAMILY_KEY isn't set")
  if not keys.has_min_size(key, server.min_key_size) {
    fail config.exit_error(2, "FAMILY_KEY needs at least {server.min_key_size} characters")
  }

  key
}

fn new_jigsaw(cut: Cut) -> Board {
  board = Board(cut, cut.scatter(seed: Random.below(1 << 32)))
  saving.save(Layout(board))
  board
}

fn serve(options: Options, family_key: keys.Key) {
  board = saving.load() else new_jigsaw(Cut { columns: options.columns, rows: options.rows })
  _serving = serving.begin()
  socket = net.listen_udp(options.listen.host, options.listen.port)
  Console.line("serving a jigsaw of {board.cut.columns} by {board.cut.rows} on {options.listen}")
  tasks.cancel_when(
    () => server.run(socket, family_key, board),
    () => { _ = Signal.wait_for_term() },
  )
}

fn main() {
  system.private_file_modes()
  options = cli.read<Options>("jigsaw")
  family_key = read_family_key()
  folder: Path = options.data?.path() else "data"
  with saved_state.Store = database.open_in(folder) {
    database.upkeep().run(() => serve(options, family_key))
  }
}
