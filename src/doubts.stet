// The attempts that staff have to look into.
import ./gifts { Attempt }
import ./switchboard { Switchboard }

pub type Doubt = stuck | conflict

pub fn about(attempt: Attempt, board: Switchboard) -> Doubt? {
  if attempt.is_in_conflict { return :conflict }
  if attempt.outcome is none and not board.is_ready(attempt.route.processor) { return :stuck }
  none
}
