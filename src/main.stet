// gift-relay --listen HOST:PORT --rates FILE [--data DIR] [--daily-gifts N]
//
// Passes each donation to the connected payment worker with the lowest fee. README.md describes the
// protocol and the settings.
import cli
import json
import net
import settings
import system
import tasks
import server/config
import server/listener
import server/saved_state
import ./fields { Processor }
import ./gifts
import ./pages
import ./privacy
import ./rates { Rates }
import ./relay { Quota }
import ./reminders
import ./staff
import ./state { database }
import ./switchboard
import ./talk
import ./wire
import ./workers
import ./workers/protocol
import ./workers/stopping

// No attempt begins except by the cheapest route.
claim never uses gifts.Gift.begin_attempt except [relay.try_next_route]

// **A worker's own word.** An attempt gets an outcome only from a line that its worker has sent.
// Each function here claims how it passes that line on to the one above.
claim never uses gifts.Gift.record_outcome except [relay.record_outcome]
claim never uses gifts.Gift.contradict except [relay.record_outcome]
claim never uses gifts.Gift.dispute except [relay.record_outcome]
claim never uses relay.record_outcome except [protocol.respond]
claim never uses protocol.respond except [protocol.respond_to_all]
claim never uses protocol.respond_to_all except [workers.take_turn]
claim never uses workers.take_turn except [workers.serve, stopping.hand_over]
claim never uses stopping.hand_over except [workers.serve]
claim never uses workers.serve except [talk.serve]

// Only a worker's own report counts as its reply to an order.
claim never uses switchboard.Switchboard.note_reply except [relay.note_pending, relay.ask]
claim never uses relay.note_pending except [protocol.respond]
claim never uses relay.ask except [protocol.respond]

// In the same way, a gift or an answer comes only from a line that its page has sent.
claim never uses relay.give except [pages.respond]
claim never uses gifts.Gift.answer except [relay.answer]
claim never uses relay.answer except [pages.respond]
claim never uses pages.respond except [pages.serve]
claim never uses pages.serve except [talk.serve]

// A finding, or a change to what's paused, comes only from a line that a member of staff has sent.
claim never uses gifts.Gift.record_finding except [relay.record_finding]
claim never uses relay.record_finding except [staff.respond]
claim never uses gifts.Gift.recall except [relay.pause]
claim never uses relay.pause except [staff.respond]
claim never uses relay.resume except [staff.respond]
claim never uses staff.respond except [staff.serve]
claim never uses staff.serve except [talk.serve]

// However a Gift was built, no other change can save an outcome, an answer, a finding or a pause.
claim never uses saved_state.Database.change except [state.commit]

claim never uses state.commit except [
  state.save,
  state.save_gift,
  state.save_outcome,
  state.save_answer,
  state.save_finding,
  state.save_pause,
]

claim never uses state.save_outcome except [protocol.report_outcome]
claim never uses state.save_answer except [pages.respond]
claim never uses state.save_finding except [staff.respond]
claim never uses state.save_pause except [staff.respond]

data Options is cli.Cli {
  listen: net.Address,          // where clients connect
  rates: cli.File,              // the processors' plans, as JSON
  data: cli.File?,              // the folder that holds the gifts (data by default)
  daily_gifts: Quota = 50_000,  // how many new gifts each page may make in a UTC day
}

fn run_listener(address: net.Address, access: talk.Access, rates: Rates, quota: Quota) {
  has_listened = listener.serve(
    address.host,
    address.port,
    talk.options,
    port => Console.line("listening on {address.line_with_port(port)}"),
    connection => talk.handle_connection(edit connection, access, rates, quota),
    talk.send_goodbye,
    background: reminders.run,
  )
  if not has_listened { tasks.quit(1) }
}

// Reads the tokens of the clients whose first line begins with `role`.
fn read_tokens(setting: Literal, role: Str) -> config.Tokens {
  tokens = config.tokens_from_env(setting)

  // The library keeps only their hashes, so the setting has to be read again.
  listed = settings.secret(setting) else panic("the library has just read it")
  for token in tokens_in(listed.expose()) {
    if token.has(' ') or "{role} {token}".size > wire.max_line_size {
      fail config.exit_error(2, "{setting} has a token with a space, or too long to sign in with")
    }
  }

  tokens
}

// The library has accepted this as name:token pairs, or as a JSON object whose keys are the tokens.
fn tokens_in(listed: Str) -> List<Text> {
  if json.try_decode<Map<Text, Text>>(listed) is some(names) { return names.keys() }
  listed.split(',').map(pair => copy (pair.cut(':').1 else panic("a pair has a colon")))
}

fn read_access(rates: Rates) -> talk.Access {
  access = talk.Access {
    pages: read_tokens("PAGE_TOKENS", "PAGE"),
    workers: read_tokens("WORKER_TOKENS", "WORKER"),
    staff: read_tokens("STAFF_TOKENS", "STAFF"),
  }

  if access.pages.overlaps(access.workers)
      or access.pages.overlaps(access.staff)
      or access.workers.overlaps(access.staff) {
    fail config.exit_error(2, "a token can have only one role")
  }

  if access.workers.names().any(name => Processor.of(name) is none) {
    fail config.exit_error(2, "WORKER_TOKENS has a name with a space, or that isn't ASCII")
  }

  // A misspelled name would quietly send gifts by a dearer route. A worker with no plan is fine,
  // since a processor that's being retired may still have attempts to end.
  for plan in rates.plans {
    if not access.workers.has(plan.processor) {
      fail config.exit_error(2, "WORKER_TOKENS has no token for {plan.processor}")
    }
  }

  access
}

fn main() {
  system.private_file_modes()  // The saved gifts hold payment tokens.
  options = cli.read<Options>("gift-relay")
  rates = settings.json_file<Rates>(options.rates.path())
  access = read_access(rates)
  data: Path = options.data?.path() else "data"
  with saved_state.Store = database.open_in(data, saved_state.Options {}) {
    database.upkeep().run(() => run_listener(options.listen, access, rates, options.daily_gifts))
  }
}
