// What the museum keeps about each specimen. Only its owner and the curators may see any of it.
import json { Json }
import server/backend_uploads { SavedFile }
import ../share/unclear { no_clear_result }
import ./reference { Caption, Name, Paragraph, Terms, Test }

// What the owner says about it.
pub data Description { name: Name, found_at: Caption = "", notes: Paragraph = "" }

pub data Photo { id: Text, file: SavedFile }
pub data Specimen { description: Description, registered_at: Moment, photo: Photo? = none }

// `gave` has the id of one of the test's outcomes.
pub type Progress = under_way | unclear | gave(Int)

pub fn Progress.in_words(self, test: Test) -> Text {
  match self {
    :under_way => "Under way"
    :unclear => no_clear_result
    :gave(outcome_id) => test.label_of(outcome_id)
  }
}

// The latest attempt at one test on one specimen. Ids sort in the order that attempts began.
// `was_started` says that it used up a permission, which a harmless test's attempt doesn't.
pub data Trial {
  id: Text,
  progress: Progress,
  was_started: Bool = false,
  earlier: List<UnclearAttempt> = [],  // with the oldest first
  revision: Int = 0,  // This goes up at each change, so one that's been undone still shows.
}

// A test is only tried again after it has given no clear result.
pub data UnclearAttempt { id: Text, was_started: Bool }

// The tests that an owner allowed together, in their order. The attempts that have later ids than
// the plan's were made since. `figure` is none if the table was too large to tell.
pub data Plan { id: Text, test_ids: List<Text>, figure: Int? }

// `mineral` is none if the curator couldn't say. `possible` has the candidates at the time.
// `id` tells it from a later report in the same words, and is empty if an earlier release saved it.
pub data Report { id: Text = "", mineral: Text?, remarks: Paragraph, possible: List<Text> }

// The owner is sent the whole row.
pub Report is Json

pub type Message = Text
  where not it.is_blank() and it.char_count() <= 2_000, "Write a message of up to 2,000 characters."

pub data NamedTest { id: Text, name: Text }

pub fn NamedTest.of(test: Test) -> NamedTest { NamedTest { id: test.id, name: test.terms.name } }

// An event keeps names and results in the words of the time, since the table may change later.
pub type Event =
  | registered
  | message(Message)
  | asked(test: Text)
  | allowed(Terms)
  | refused(test: Text)
  | started(test: Text)
  | entered(test: Text, words: Text)
  | corrected(test: Text, was: Text, words: Text)
  | struck_out(test: Text)
  | reported(Report)
  | withdrawn
  | reopened
  | asked_together(tests: List<NamedTest>)
  | allowed_plan(tests: List<Terms>, figure: Int?)
  | took_back_plan(tests: List<NamedTest>)

pub data Entry { at: Moment, author_id: Text, event: Event }
