import ./reference { Outcome, Terms }

const streak = Test {
  id: "streak",
  terms: Terms { name: "Streak", mark: none },
  outcomes: [
    Outcome { id: 0, label: "White" },
    Outcome { id: 1, label: "Red" },
    Outcome { id: 2, label: "Black" },
  ],
}

fn with_streak(cell: List<Int>?) -> Mineral {
  var cells = Map<Text, List<Int>>()
  if cell is some(outcome_ids) { cells["streak"] = outcome_ids }
  Mineral { id: "id", name: "Mineral", cells }
}

test "a blank never rules a mineral out, whether its cell is missing or empty" {
  finding = Finding { test_id: "streak", outcome_id: each(0..3) }
  expect candidates([with_streak(none), with_streak(some([]))], [finding]).size == 2
}

test "a mineral with several results is only ruled out by another" {
  mineral = with_streak(some([1, 2]))
  expect [0, 1, 2].map(outcome_id => rules_out(Finding { test_id: "streak", outcome_id }, mineral))
    == [true, false, false]
}

test "a blank counts toward every outcome, so it makes the worst case worse" {
  (white, red, blank) = (with_streak(some([0])), with_streak(some([1])), with_streak(none))
  expect worst_case([white, red], streak) == 1
  expect worst_case([white, red, blank], streak) == 2
  expect worst_case([blank, blank], streak) == 2
  expect worst_case([], streak) == 0
}

// A cell, with a bit for each of the three outcomes.
type Bits = Int where 0 <= it < 8

test "the worst case agrees with a tally of each outcome" (column: List<Bits>) {
  var tally = [0, 0, 0], minerals = List<Mineral>()
  for bits in column {
    cell = [0, 1, 2].filter(outcome => ((bits >> outcome) & 1) == 1)
    for outcome in 0..3 {
      if bits == 0 or cell.has(outcome) { tally[outcome] += 1 }
    }

    minerals.push(with_streak(cell))
  }

  expect worst_case(minerals, streak) == tally.max()
}
