// Compares all that an owner is sent about the narrowing with a plain model, on drawn tables. That
// includes what no claim covers: the count after each step, the blanks and each result's names.
import server/backend { fake_user }
import server/private_rows { Private }
import ./examination
import ./prospects
import ./records { Description, Entry, Progress, Specimen, Trial }
import ./reference { Outcome, Terms }
import ./summaries

// A cell, with a bit for each of a test's three results. It's a blank if none is set.
type Bits = Int where 0 <= it < 8
type Row = [Bits; 3]
type Rows = List<Row> where it.size <= 9
type Attempt = untried | under_way | unclear | first | second | third

// `mine` is Ann's attempt on her cube, and `others` is on each of two other specimens.
data Column { is_retired: Bool, mine: Attempt, others: Attempt }

table Attempt.progress(self) -> Progress? {
  :untried   => none
  :under_way => some(:under_way)
  :unclear   => some(:unclear)
  :first     => some(:gave(0))
  :second    => some(:gave(1))
  :third     => some(:gave(2))
}

// Minerals are named M0, M1 and so on, and tests T0, T1 and T2. The ids of the minerals, and those
// of the attempts, sort the other way.
fn museum_of(rows: [Row], columns: [Column]) -> State {
  var db = State {}
  for i, row in rows {
    var cells = Map<Text, List<Int>>()
    for t, bits in row {
      cells["T{t}"] = [0, 1, 2].filter(outcome => has_bit(bits, outcome))
    }

    db.minerals.put("{9 - i}", Mineral { id: "{9 - i}", name: "M{i}", cells })
  }

  for t, column in columns {
    (id, outcomes) = ("T{t}", [0, 1, 2].map(n => Outcome { id: n, label: "R{n}" }))
    terms = Terms { name: id, mark: none }
    db.tests.put(id, Test { id, terms, outcomes, is_retired: column.is_retired })
  }

  for (id, owner) in [("a-pebble", "ann"), (cube, "ann"), ("{cube}-2", "bo")] {
    specimen = Specimen { description: Description { name: id }, registered_at: Moment.epoch() }
    db.specimens.put(id, Private(owner, specimen))
    entry = Entry { at: Moment.epoch(), author_id: owner, event: :registered }
    db.history.put((id, "0"), Private(owner, entry))
    for t, column in columns {
      progress = (if id == cube { column.mine } else { column.others }).progress() else continue
      db.trials.put((id, "T{t}"), Trial { id: "{9 - t}", progress })
    }
  }

  db
}

const cube = "the-cube"

fn has_bit(bits: Bits, outcome: Int) -> Bool { ((bits >> outcome) & 1) == 1 }

// Keeps the rows that are blank for test `t`, or that list this result.
fn narrowed(rows: [Row], kept: [Int], t: Int, outcome: Int) -> List<Int> {
  kept.filter(i => rows[i][t] == 0 or has_bit(rows[i][t], outcome))
}

fn names(kept: [Int]) -> List<Text> { kept.map(i => "M{i}") }

test "an owner is sent what a plain model works out" (rows: Rows, columns: [Column; 3]) {
  (db, ann, everything) =
    (museum_of(rows, columns), fake_user("ann"), List.filled_by(rows.size, i => i))
  var kept = copy everything, steps = List<(Text, Int)>(), clear = List<Int>()
  for t in reverse 0..3 {
    progress = columns[t].mine.progress() else continue
    if progress is :gave(outcome) {
      kept = narrowed(rows, kept, t, outcome)
      clear.push(t)
    }

    steps.push(("T{t}", kept.size))
  }

  exam = examination.of(ann, db, cube)
  expect exam.steps.map(it => (it.slot.test_id, it.left)) == steps
  expect exam.candidates.map(it => it.name) == names(kept)
  expect exam.ruled_out.map(it => it.name) == names(everything.filter(i => not kept.has(i)))
  expect exam.candidates.map(it => it.blanks)
    == kept.map(i => clear.filter(t => rows[i][t] == 0).map(t => "T{t}"))
  expect summaries
      .of(ann, Moment.epoch(), db, _ => false)
      .first_where(it => it.id == cube)?.possible
    == kept.size

  listed = prospects.list(ann, Moment.epoch(), db, cube)
  for t, column in columns {
    shown = listed.first_where(it => it.slot.test_id == "T{t}")?.forecast
    expect (shown is not none) == (not column.is_retired and column.mine is :untried | :unclear)
    forecast = shown else continue
    branches = [0, 1, 2].map(outcome => names(narrowed(rows, kept, t, outcome)))
    expect forecast.branches.map(it => it.names) == branches
    expect forecast.worst_case == branches.map(it => it.size).max()
    expect forecast.possible == kept.size
    expect forecast.blanks == names(kept.filter(i => rows[i][t] == 0))
  }
}
