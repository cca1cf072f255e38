// How an owner learns that their no came too late for a test.

// The tests that the owner's screen showed as allowed, or the one that they refuse. `last_seen` is
// the id of the newest attempt that it showed of any of them, and ids sort in order.
pub data Shown { test_ids: List<Text>, last_seen: Text? }

// Each test's id comes with that of its latest attempt.
pub fn Shown.of(tests: [(Text, Text?)]) -> Shown {
  Shown { test_ids: tests.map(it => it.0), last_seen: tests.filter_map(it => it.1).max() }
}

// `why_refused` is there if the no came too late to be saved at all.
pub fn too_late_for(names: [Text], why_refused: Str? = none) -> Text {
  opening = "It was too late for {names.join(", ")}"
  match why_refused {
    some(reason) => "{opening}. {reason}"
    none => "{opening}, which had been started."
  }
}
