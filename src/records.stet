// What the museum keeps about each specimen. Only its owner and the curators may see any of it.
import ./reference { Caption, Name, Paragraph, Test }

// What the owner says about it.
pub data Description { name: Name, found_at: Caption = "", notes: Paragraph = "" }

pub data Specimen { description: Description, registered_at: Moment }

// `gave` has the id of one of the test's outcomes.
pub type Progress = under_way | unclear | gave(Int)

pub fn Progress.in_words(self, test: Test) -> Text {
  match self {
    :under_way => "Under way"
    :unclear => "No clear result"
    :gave(outcome_id) => test.label_of(outcome_id)
  }
}

// The latest attempt at one test on one specimen. Ids sort in the order that attempts began.
pub data Trial { id: Text, progress: Progress }
