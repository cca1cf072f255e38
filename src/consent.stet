// What makes a permission current.
//
// A *word* is the latest thing that was said or done about permission for one test on one specimen.
// - A `Consent` is a word as it's saved: one row, which the next word replaces.
// - Its `Stance` is what that word was. It stays the same as time passes or the test is reworded.
// - A `Standing` is what the word comes to now, given the clock, the test and the plan. It's never
//   saved, and it's what decides a Start and what the pages show.
//
// So a word whose stance is `allowed` may have the standing `expired`.
import json { Json }
import ../share/permission { permission_days }
import ./reference { Test }

// A request or a yes has `ended` once its test is started or has a result, or its specimen is
// closed.
pub type Stance = asked | allowed | refused | ended

// Each new word has a new id. A yes that `is_planned` only counts while its test is in the
// specimen's plan.
pub data Consent {
  id: Text,
  stance: Stance,
  test_revision: Int,
  at: Moment,
  is_planned: Bool = false,
}

pub type Standing =
  | exempt  // It takes no permission.
  | not_asked
  | asked
  | allowed(until: Moment)
  | planned(until: Moment)  // It's allowed, but only when its turn comes.
  | refused
  | expired
  | plan_ended
  | revised  // It was allowed, but the test has a new revision.

// A page that's already open reads `exempt` by its earlier name.
pub Standing is Json { exempt as "not_needed" }

// A refusal or a waiting request stands even if a curator later decides that the test is harmless.
pub fn requires_permission(latest: Consent?, test: Test) -> Bool {
  test.leaves_mark() or latest?.stance is some(:refused | :asked)
}

pub fn standing(latest: Consent?, test: Test, is_in_plan: Bool, now: Moment) -> Standing {
  spec is_current = test.terms.mark is not none
    and latest is some(given)
    and given.stance == :allowed
    and given.test_revision == test.revision
    and now < given.at + 720h
  claim (result is :allowed(_)) == (is_current and latest?.is_planned == false)
  claim (result is :planned(_)) == (is_current and latest?.is_planned == true and is_in_plan)

  if not requires_permission(latest, test) { return :exempt }
  word = latest else return :not_asked
  until = word.at + 24h * permission_days
  match word.stance {
    :ended => :not_asked
    :asked => :asked
    :refused => :refused
    :allowed if word.test_revision != test.revision => :revised
    :allowed if word.is_planned and not is_in_plan => :plan_ended
    :allowed if now >= until => :expired
    :allowed if word.is_planned => :planned(until)
    :allowed => :allowed(until)
  }
}
