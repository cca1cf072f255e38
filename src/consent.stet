// What makes a permission current.
import ../share/permission { permission_days }
import ./reference { Test }

pub type Stance = asked | allowed | refused | ended

// The latest word on one test for one specimen. Each new one has a new id.
pub data Consent { id: Text, stance: Stance, test_revision: Int, at: Moment }

pub type Standing =
  | not_needed
  | not_asked
  | asked
  | allowed(until: Moment)
  | refused
  | expired
  | revised  // It was allowed, but the test has a new revision.

// A refusal or a waiting request stands even if a curator later decides that the test is harmless.
pub fn is_needed(latest: Consent?, test: Test) -> Bool {
  test.leaves_mark() or latest?.stance is some(:refused | :asked)
}

pub fn standing(latest: Consent?, test: Test, now: Moment) -> Standing {
  claim (result is :allowed(_))
    == (test.terms.mark is not none
      and latest is some(given)
      and given.stance == :allowed
      and given.test_revision == test.revision
      and now < given.at + 720h)

  if not is_needed(latest, test) { return :not_needed }
  word = latest else return :not_asked
  until = word.at + 24h * permission_days
  match word.stance {
    :ended => :not_asked
    :asked => :asked
    :refused => :refused
    :allowed if word.test_revision != test.revision => :revised
    :allowed if now >= until => :expired
    :allowed => :allowed(until)
  }
}
