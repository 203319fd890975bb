// The attempts that staff have to look into.
import ./gifts { Attempt }
import ./switchboard { Switchboard }

pub type Doubt = | stuck

pub fn about(attempt: Attempt, board: Switchboard) -> Doubt? {
  if attempt.outcome is none and not board.is_ready(attempt.route.processor) {
    :stuck
  } else {
    none
  }
}
