// The attempts that staff have to look into.
import ./fields { Processor }
import ./gifts { Attempt, Reference }
import ./state { State }
import ./switchboard { Switchboard }

pub type Doubt = stuck | conflict

pub fn about(attempt: Attempt, board: Switchboard) -> Doubt? {
  if attempt.is_in_conflict { return :conflict }
  if attempt.is_open() and not board.is_ready(attempt.route.processor) { :stuck } else { none }
}

// Returns the first gifts after this reference that have an attempt in doubt. It reads only the
// indexes, and no more of those than it needs, since every other client waits for it.
pub fn references(state: State, after: Str, limit: Size) -> List<Reference> {
  in_conflict = state.gifts.all_by(it => it.in_conflict).after(after)
  var found = in_conflict.limit(limit).map(row => row.walk_key())
  for processor in holders(state) {
    if state.switchboard.is_ready(processor) { continue }
    open = state.gifts.all_by(it => it.holder).under((processor, true))
    stuck = open.after((processor, true, after))
    found.append(stuck.limit(limit).map(row => row.walk_key().2))
  }

  found.sort()
  found.dedup()
  found.truncate(limit)
  found
}

// These aren't taken from the settings, since a retired processor may still have gifts.
fn holders(state: State) -> List<Processor> {
  var found = List<Processor>()
  while state.gifts.all_by(it => it.holder).after(found.last()).first() is some(row) {
    found.push(row.walk_key().0)
  }

  found
}
