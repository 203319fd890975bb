// The background work that asks workers again, and notices when donors have left.
import tasks
import ./relay
import ./state { database, save }

const interval = 500ms

pub fn run() { _ = tasks.all(remind_workers, give_up_on_donors) }

fn remind_workers() {
  while tasks.sleep(interval) is :woke {
    while database.state().switchboard.has_due_errands() {
      // `save` has logged a failure, and the errands will still be due next time.
      save((state, _) => relay.follow_up(edit state)) catch _ { break }
    }
  }
}

fn give_up_on_donors() {
  while tasks.sleep(interval) is :woke {
    for key in database.state().gifts_with_late_donors(Clock.now()) {
      save((state, tx) => relay.give_up_on_donor(edit state, tx.now, key)) catch _ { break }
    }
  }
}
