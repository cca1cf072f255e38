// How much one member may add in a day. Anyone can join and nothing is deleted, so without this a
// single account could fill the server in a minute.
import calls
import server/backend { Tx }
import ./roles { Role }
import ./state { State, Usage }

const entries_per_day = 1_000

// Counts one more history entry against the caller, whose day begins with their first.
pub fn spend(edit db: State, tx: Tx) {
  if tx.role >= Role.curator.rank() { return }
  var usage = db.usage.get(tx.user_id) else Usage { since: tx.now }
  if tx.now >= usage.since + 24h { usage = Usage { since: tx.now } }
  if usage.entries >= entries_per_day {
    fail calls.invalid(
      "That's as much as one account can add in a day, so please try again tomorrow. You can still refuse a test or withdraw a specimen."
    )
  }

  usage.entries += 1
  db.usage.put(tx.user_id, usage)
}
