// How many candidates several tests could leave between them, and which few would leave the fewest.
// The combinations of results multiply, so a search that would take too long gives no answer.
import ./narrowing { Finding }
import ./reference { Mineral, Test }

// This counts work and not time, so the same table always gets the same answer.
const steps_allowed = 600_000_000

// Some of the candidates, with a bit for each.
type Group = List<u64>

// The candidates that each of a test's results would keep.
type Column = List<Group>

type TooLarge {}

type Search { everyone: Group, columns: List<Column> }

// The most candidates that any combination of clear results from these tests would leave. It's none
// if there are too many combinations to tell.
pub fn figure(possible: [Mineral], tests: [Test]) -> Int? {
  var steps_left = steps_allowed
  search = Search(possible, tests)
  all: List<Size> = List.filled_by(tests.size, at => at)
  {
    floor = search.first_try(all, edit steps_left)
    search.most_left(search.everyone, all, floor, Int.max_value(), edit steps_left)
  } catch _ {
    none
  }
}

fn Search.new(possible: [Mineral], tests: [Test]) -> Search {
  Search {
    everyone: group_of(possible, _ => true),
    columns: tests.map(test => test.outcomes.map(outcome => {
      finding = Finding { test_id: test.id, outcome_id: outcome.id }
      group_of(possible, mineral => not narrowing.rules_out(finding, mineral))
    })),
  }
}

// How many are left if each chosen test in turn gives the result that keeps the most. The figure is
// at least this, and is often no more.
fn Search.first_try(self, chosen: [Size], edit steps_left: Int) -> Int {
  var group = copy @everyone
  for at in chosen {
    spend(edit steps_left, group, @columns[at])
    kept = @columns[at].max_by(it => count_shared(group, it)) else panic("a test has results")
    group = shared(group, kept)
  }

  count_shared(group, group)
}

// The most of `group` that the chosen tests could leave, or `floor` if that's more. It stops early
// at a combination that leaves `enough`.
fn Search.most_left(
  self,
  group: [u64],
  chosen: [Size],
  floor: Int,
  enough: Int,
  edit steps_left: Int,
) -> Int {
  max_depth 500

  size = count_shared(group, group)
  at = chosen.first() else return max(floor, size)
  spend(edit steps_left, group, @columns[at])
  var most = floor
  for kept in @columns[at] {
    // Later tests can only leave fewer.
    left = count_shared(group, kept)
    if left <= most { continue }
    most = if chosen.size == 1 {
      left
    } else {
      @most_left(shared(group, kept), chosen[1..], most, enough, edit steps_left)
    }

    // No other result can leave more than one that keeps them all.
    if most >= enough or left == size { break }
  }

  most
}

// Pays for trying each of a test's results on a group.
fn spend(edit steps_left: Int, group: [u64], column: [Group]) {
  steps_left -= (column.size + 2) * (group.size + 2)
  if steps_left < 0 { fail TooLarge {} }
}

fn group_of(possible: [Mineral], is_in: fn(Mineral) -> Bool) -> Group {
  var group = List.filled(possible.size.ceil_div(64), u64(0))
  for at, mineral in possible {
    if is_in(mineral) { group[at / 64] |= u64(1) << (at % 64) }
  }

  group
}

fn shared(first: [u64], second: [u64]) -> Group {
  List.filled_by(first.size, at => first[at] & second[at])
}

fn count_shared(first: [u64], second: [u64]) -> Int {
  var count = 0
  for at, word in first { count += (word & second[at]).count_ones() }
  count
}
