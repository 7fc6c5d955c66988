// The limit on an installer's amendments and readdresses. Each one adds to a history in memory, so
// an installer with no limit could fill that, and stop everyone's writes.
import server/saved_state { Tx }
import ./person { Actor }
import ./refusal { Refusal }
import ./state { State }

// The message of `Refusal.too_many_changes` gives this number too.
const changes_per_day = 1_000

// Uses up one of an installer's changes for today, or fails if they have none left. The shop has no
// limit. Call this after a step's other checks, since any other refusal comes first.
pub fn count_change(edit state: State, tx: Tx, actor: Actor) {
  if actor.role is not :installer { return }
  today = (actor.id, utc_day(tx.now))
  made = state.change_counts.get(today) else 0
  if made >= changes_per_day { fail Refusal.too_many_changes.error() }
  state.change_counts.put(today, made + 1)
}

// Counts days from the start of 1970.
pub fn utc_day(at: Moment) -> Int {
  claim result * 86_400 <= at.seconds() < (result + 1) * 86_400

  at.seconds().floor_div(86_400)
}
