// The background work that asks workers again about the attempts that they haven't settled.
import tasks
import ./relay
import ./state { database, save }

const interval = 500ms

pub fn run() {
  while tasks.sleep(interval) is :woke {
    while database.state().switchboard.has_due_errands() {
      // `save` has logged a failure, and the errands will still be due next time.
      save((state, tx) => relay.follow_up(edit state, edit tx)) catch _ { break }
    }
  }
}
