import random
import ./reference { Outcome, Terms }

fn test_with(number: Int, result_count: Size) -> Test {
  Test {
    id: "{number}",
    terms: Terms { name: "Test {number}", mark: none },
    outcomes: List.filled_by(result_count, id => Outcome { id, label: "Result {id}" }),
  }
}

// Each row has a cell for each test.
fn minerals_with(rows: [List<List<Int>>]) -> List<Mineral> {
  rows.map(row => {
    var cells = Map<Text, List<Int>>()
    for number, cell in row { cells["{number}"] = cell }
    Mineral { id: "id", name: "Mineral", cells }
  })
}

// A cell is blank at the given odds in 100, and otherwise has up to `widest` results.
fn drawn_minerals(
  edit rng: random.Rng,
  count: Size,
  tests: [Test],
  blank_odds: Int,
  widest: Int,
) -> List<Mineral> {
  minerals_with(List.filled_by(count, _ => tests.map(test => {
    size = if rng.below(100) < blank_odds { 0 } else { 1 + rng.below(widest) }
    List.filled_by(size, _ => Int(rng.below(test.outcomes.size)))
  })))
}

// Tries every combination, as the ticket words it.
fn plain_figure(possible: [Mineral], tests: [Test]) -> Int {
  test = tests.first() else return possible.size
  var most = 0
  for outcome in test.outcomes {
    left = possible.filter(mineral => {
      cell = mineral.cells.get(test.id) else return true
      cell.is_empty() or cell.has(outcome.id)
    })

    most = max(most, plain_figure(left, tests[1..]))
  }

  most
}

test "the worst combination needn't begin with the first test's worst result" {
  tests = [test_with(0, 2), test_with(1, 3)]
  possible = minerals_with([[[0], [0]], [[0], [1]], [[0], [2]], [[1], [0]], [[1], []]])
  expect figure(possible, []) == 5
  expect figure(possible, tests[..1]) == 3
  expect figure(possible, tests) == 2
  expect figure([], tests) == 0
}

test "a figure agrees with trying every combination" (seed: u32) {
  var rng = random.new(seed)
  tests = List.filled_by(rng.below(6), number => test_with(number, 2 + rng.below(3)))
  (count, blank_odds) = (rng.below(140), rng.below(100))
  possible = drawn_minerals(edit rng, count, tests, blank_odds, widest: 3)
  expect figure(possible, tests) == plain_figure(possible, tests)
}

// Tries every set of up to four options.
fn plain_best_plan(possible: [Mineral], free: [Test], options: [Test]) -> BestPlan {
  var sets: List<List<Test>> = [[]]
  for option in options {
    sets += sets.filter(it => it.size < 4).map(it => it + [option])
  }

  plans = sets.map(tests => BestPlan { tests, figure: plain_figure(possible, free + tests) })
  plans.min_by(it => (it.figure, it.tests.size, it.tests.map(test => test.id))) else never
}

test "the best plan agrees with trying every plan" (seed: u32) {
  var rng = random.new(seed)
  tests = List.filled_by(rng.below(8), number => test_with(number, 2 + rng.below(2)))
  (count, blank_odds) = (rng.below(70), rng.below(60))
  possible = drawn_minerals(edit rng, count, tests, blank_odds, widest: 2)
  free_count = min(rng.below(3), tests.size)
  (free, options) = (tests[..free_count], tests[free_count..])
  expect best_plan(possible, free, options) == plain_best_plan(possible, free, options)
}

test "a plan has no more than four tests, however much a fifth would help" {
  tests = List.filled_by(5, number => test_with(number, 2))
  rows = List.filled_by(32, bits => List.filled_by(5, at => [(bits >> at) & 1].list()))
  expect best_plan(minerals_with(rows), [], tests) == BestPlan { tests: tests[..4], figure: 2 }
}

test "there's no suggestion among more than 40 tests, and no figure for more than 100" {
  tests = List.filled_by(101, number => test_with(number, 2))
  possible = minerals_with([List.filled(100, [0].list()) + [[0]], List.filled(100, []) + [[1]]])
  expect best_plan(possible, tests[40..100], tests[..40]) == BestPlan { tests: [], figure: 2 }
  expect best_plan(possible, tests[40..], tests[..40]) is none
  expect best_plan(possible, [], tests[..41]) is none
  expect figure(possible, tests[1..]) == 1 and figure(possible, tests) is none
}
