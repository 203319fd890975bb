// gift-relay --listen HOST:PORT [--data DIR]
//
// Passes each donation to the connected payment worker with the lowest fee. README.md describes the
// protocol and the settings.
import cli
import net
import system
import tasks
import server/config
import server/listener
import server/saved_state
import ./state { database }
import ./talk

data Options is cli.Cli {
  listen: net.Address,  // where clients connect
  data: cli.File?,      // the folder that holds the gifts (data by default)
}

fn run_listener(address: net.Address, access: talk.Access) {
  has_listened = listener.serve(
    address.host,
    address.port,
    talk.options,
    port => Console.line("listening on {address.line_with_port(port)}"),
    connection => talk.handle_connection(edit connection, access),
    talk.send_goodbye,
  )
  if not has_listened { tasks.quit(1) }
}

fn main() {
  system.private_file_modes()  // The saved gifts hold payment tokens.
  options = cli.read<Options>("gift-relay")
  access = talk.Access { pages: config.tokens_from_env("PAGE_TOKENS") }
  data: Path = options.data?.path() else "data"
  with saved_state.Store = database.open_in(data, saved_state.Options {}) {
    database.upkeep().run(() => run_listener(options.listen, access))
  }
}
