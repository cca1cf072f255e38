// What an owner has to be told if their no comes from a screen that's out of date.
import ./state { State }

// The names of those tests that have been tried since the screen was drawn, whatever they gave.
// `last_seen` is the id of the newest attempt that it showed of any of them, and ids sort in order.
pub fn tried_since(db: State, specimen_id: Str, test_ids: [Text], last_seen: Text?) -> List<Text> {
  tried = db.tests.all().values().filter(test => {
    test_ids.has(test.id)
      and db.trials.get((specimen_id, test.id)) is some(latest)
      and latest.id > (last_seen else "")
  })

  tried.map(test => test.terms.name)
}
