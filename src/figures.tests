import random
import ./reference { Outcome, Terms }

fn test_with(number: Int, result_count: Size) -> Test {
  Test {
    id: "{number}",
    terms: Terms { name: "Test {number}", mark: none },
    outcomes: List.filled_by(result_count, id => Outcome { id, label: "Result {id}" }),
  }
}

// Each row has a cell for each test.
fn minerals_with(rows: [List<List<Int>>]) -> List<Mineral> {
  rows.map(row => {
    var cells = Map<Text, List<Int>>()
    for number, cell in row { cells["{number}"] = cell }
    Mineral { id: "id", name: "Mineral", cells }
  })
}

// A cell is blank at the given odds in 100, and otherwise has up to `widest` results.
fn drawn_minerals(
  edit rng: random.Rng,
  count: Size,
  tests: [Test],
  blank_odds: Int,
  widest: Int,
) -> List<Mineral> {
  minerals_with(List.filled_by(count, _ => tests.map(test => {
    size = if rng.below(100) < blank_odds { 0 } else { 1 + rng.below(widest) }
    List.filled_by(size, _ => Int(rng.below(test.outcomes.size)))
  })))
}

// Tries every combination, as the ticket words it.
fn plain_figure(possible: [Mineral], tests: [Test]) -> Int {
  test = tests.first() else return possible.size
  var most = 0
  for outcome in test.outcomes {
    left = possible.filter(mineral => {
      cell = mineral.cells.get(test.id) else return true
      cell.is_empty() or cell.has(outcome.id)
    })

    most = max(most, plain_figure(left, tests[1..]))
  }

  most
}

test "the worst combination needn't begin with the first test's worst result" {
  tests = [test_with(0, 2), test_with(1, 3)]
  possible = minerals_with([[[0], [0]], [[0], [1]], [[0], [2]], [[1], [0]], [[1], []]])
  expect figure(possible, []) == 5
  expect figure(possible, tests[..1]) == 3
  expect figure(possible, tests) == 2
  expect figure([], tests) == 0
}

test "a figure agrees with trying every combination" (seed: u32) {
  var rng = random.new(seed)
  tests = List.filled_by(rng.below(6), number => test_with(number, 2 + rng.below(3)))
  (count, blank_odds) = (rng.below(140), rng.below(100))
  possible = drawn_minerals(edit rng, count, tests, blank_odds, widest: 3)
  expect figure(possible, tests) == plain_figure(possible, tests)
}
