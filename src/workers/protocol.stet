// The words of the workers' protocol: how an order is written, and what each report does. Nothing
// here touches a connection.
import tasks
import ../fields { Processor }
import ../gifts { Outcome, Reference }
import ../rates { Rates }
import ../rejection { Rejection }
import ../relay
import ../state { database, save, save_outcome }
import ../switchboard { Order }
import ../wire

type Command = outcome(Outcome) | pending | ask | ping

table command_named(word: Str) -> Command? {
  "APPROVED" => :outcome(:approved)
  "DECLINED" => :outcome(:declined)
  "REFUSED"  => :outcome(:refused)
  "PENDING"  => :pending
  "ASK"      => :ask
  "PING"     => :ping
  else       => none
}

pub fn order_line(reference: Reference, order: Order) -> Text {
  match order {
    :charge(donation) =>
      "CHARGE {reference} {donation.amount} {donation.currency} {donation.token}\n"
    :answer(number, text) => "ANSWER {reference} {number} {text}\n"
    :cancel => "CANCEL {reference}\n"
    :check => "CHECK {reference}\n"
  }
}

// Returns the reference that a line is about, which may be empty, or none for an unknown command.
pub fn subject(line: [u8]) -> Reference? {
  (word, arguments) = wire.split(line) catch _ { return none }
  if command_named(word) is not none { arguments.first() else "" } else { none }
}

// Returns each line's rejection, if any. One gift's lines go in turn, and different gifts' go side
// by side, to share their syncs. Otherwise we'd fall behind a busy worker, and take it for silent.
pub fn respond_to_all(rates: Rates, processor: Processor, lines: [List<u8>]) -> List<Rejection?> {
  claim before respond(_, by, line) { by == processor and lines.any(sent => sent == line) }

  by_gift = List.filled_by(lines.size, at => at).group_by(at => subject(lines[at]))
  results = tasks.map(
    by_gift.values(),
    positions => positions.map(at => (at, try_respond(rates, processor, lines[at]))),
  )
  results.flat_map(group => group).sorted_by(((at, _)) => at).map(((_, rejection)) => rejection)
}

fn try_respond(rates: Rates, processor: Processor, line: [u8]) -> Rejection? {
  respond(rates, processor, line) catch reason { return reason }
  none
}

fn respond(rates: Rates, processor: Processor, line: [u8]) {
  claim before relay.record_outcome(_, _, _, by, reference, outcome) {
    by == processor and line == "{word_for(outcome)} {reference}".bytes
  }

  claim before relay.ask(_, _, by, _, _, _) { by == processor }
  claim before relay.note_pending(_, by, _) { by == processor }

  (word, arguments) = wire.split(line)
  command = command_named(word) else fail Rejection.unknown
  match command {
    :outcome(outcome) => report_outcome(rates, processor, wire.only(arguments), outcome)
    :pending => {
      reference = wire.only(arguments)
      save((state, _) => relay.note_pending(edit state, processor, reference))
    }
    :ask => {
      [reference, number, ..] = arguments[..] else fail Rejection.bad
      (asked, text) = (wire.number(number), wire.message(arguments[2..]))
      save((state, tx) => relay.ask(edit state, tx.now, processor, reference, asked, text))
    }
    :ping => wire.check_empty(arguments)
  }
}

fn report_outcome(rates: Rates, processor: Processor, reference: Str, outcome: Outcome) {
  effect = save_outcome((state, tx) => {
    made = relay.record_outcome(edit state, tx.now, rates, processor, reference, outcome)

    // This doesn't wait for the commit, so that it's logged even if it can't be saved.
    match made {
      :accepted => {}
      :against_finding => log_conflict(processor, reference, outcome, "contradicts a finding")
      :taken_back => log_conflict(processor, reference, outcome, "disputes the gift")
      :too_late => log_conflict(processor, reference, outcome, "comes after the gift ended")
    }

    made
  }) catch Rejection(:down) {
    // A store whose disk has failed doesn't run the change at all.
    if database.state().is_contradicted(processor, reference, outcome) {
      log_conflict(processor, reference, outcome, "has to be repeated")
    }

    fail Rejection.down
  }

  if effect is :taken_back | :too_late { fail Rejection.conflict }
}

// The donor may have been charged twice, or told something false, so a person has to look.
fn log_conflict(processor: Processor, reference: Str, outcome: Outcome, effect: Literal) {
  Log.line("{processor} changed the outcome of {reference} to {outcome.name}, which {effect}")
}

spec fn word_for(outcome: Outcome) -> Str {
  match outcome {
    :approved => "APPROVED"
    :declined => "DECLINED"
    :refused => "REFUSED"
  }
}
