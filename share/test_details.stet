// A test as its form has it. The page fills the form from this, and the server compares an edit
// with it.
import ../src/reference { Mark, Name, Outcome, Paragraph, Terms, Test }

// A form turns a bare `Mark?` into none when its field is emptied, which would make the test
// harmless. This record is there until its box is unticked.
pub data Damage { mark: Mark }

pub data TestDetails {
  name: Name,
  method: Paragraph = "",
  damage: Damage?,
  outcomes: List<Outcome>,
}

pub fn TestDetails.terms(self) -> Terms {
  Terms { name: @name, method: @method, mark: @damage?.mark }
}

pub fn details_of(test: Test) -> TestDetails {
  Terms { name, method, mark } = test.terms
  TestDetails { name, method, damage: mark.map(it => Damage { mark: it }), outcomes: test.outcomes }
}
