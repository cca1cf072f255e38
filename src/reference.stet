// The museum's reference table, which everyone who is signed in may read. The page shares this
// file, so it has only types and their methods.
import json { Json }

// A form shows the message that follows each `where`.
pub type Name = Text
  where not it.is_blank() and it.char_count() <= 80, "Enter a name of up to 80 characters."

pub type Caption = Text where it.char_count() <= 200, "Keep this to 200 characters."
pub type Paragraph = Text where it.char_count() <= 2_000, "Keep this to 2,000 characters."

pub type Mark = Text
  where not it.is_blank() and it.char_count() <= 300, "Describe the mark, in up to 300 characters."

// What an owner is told about a test. `mark` is the damage that it does, if it does any.
pub data Terms { name: Name, method: Paragraph = "", mark: Mark? }

// One of the results that a test can give. Its id is unique within that test.
pub data Outcome { key id: Int, label: Name }

pub data Test {
  key id: Text,
  terms: Terms,
  outcomes: List<Outcome>,
  revision: Int = 1,  // This goes up whenever the terms change, or it's retired or brought back.
  is_retired: Bool = false,
}

// The page is sent the whole row.
pub Test is Json

pub fn Test.leaves_mark(self) -> Bool { @terms.mark is not none }

pub fn Test.lists(self, outcome_id: Int) -> Bool {
  @outcomes.any(outcome => outcome.id == outcome_id)
}

pub fn Test.label_of(self, outcome_id: Int) -> Text {
  @outcomes.first_where(outcome => outcome.id == outcome_id)?.label
    else panic("a result that's in use stays listed")
}

pub type Color = white | gray | black | brown | red | pink | yellow | green | blue | purple

pub data Mineral {
  id: Text,
  name: Name,
  caption: Caption = "",
  color: Color = :gray,
  // By a test's id, the ids of all the outcomes that this mineral can give in it. A cell that's
  // missing or empty is a blank.
  cells: Map<Text, List<Int>>,
}

pub fn Mineral.is_known_to_give(self, test_id: Str, outcome_id: Int) -> Bool {
  @cells.get(test_id) is some(cell) and cell.has(outcome_id)
}
