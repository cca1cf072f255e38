// How many candidates several tests could leave between them, and which few would leave the fewest.
// The combinations of results multiply, so a search that would take too long gives no answer.
import ../share/plan_size { max_plan_size }
import ./narrowing { Finding }
import ./reference { Mineral, Test }

// This counts work and not time, so the same table always gets the same answer. Trying all that ten
// tests of six results could give, on 300 candidates, takes 680 million steps and about 0.6 s.
const steps_allowed = 1_400_000_000

// There are about 100,000 plans of this many tests, and all are listed at once.
const max_options = 40

// Some of the candidates, with a bit for each.
type Group = List<u64>

// The candidates that each of a test's results would keep.
type Column = List<Group>

type TooLarge {}

type Search { everyone: Group, columns: List<Column> }

// The most candidates that any combination of clear results from these tests would leave. It's none
// if there are too many combinations to tell.
pub fn figure(possible: [Mineral], tests: [Test]) -> Int? {
  var steps_left = steps_allowed
  search = Search(possible, tests)
  all: List<Size> = List.filled_by(tests.size, at => at)
  {
    floor = search.first_try(all, edit steps_left)
    search.most_left(search.everyone, all, floor, Int.max_value(), edit steps_left)
  } catch _ {
    none
  }
}

// `tests` is empty if no plan beats the free tests alone.
pub data BestPlan { tests: List<Test>, figure: Int }

// The plan with the lowest figure. Ties go to the fewest tests, and then to the earliest of
// `options`. It's none if there are too many combinations to tell.
pub fn best_plan(possible: [Mineral], free: [Test], options: [Test]) -> BestPlan? {
  if options.size > max_options { return none }
  plans = plans_in_order(free.size, options.size)
  (best, lowest) = Search(possible, free + options).lowest(plans) catch _ { return none }
  BestPlan { tests: plans[best][free.size..].map(at => options[at - free.size]), figure: lowest }
}

// Each plan lists the positions of the free tests and then its own. They're in the order that
// settles ties, so the first has no tests of its own.
fn plans_in_order(free_count: Size, option_count: Size) -> List<List<Size>> {
  var plans: List<List<Size>> = [List.filled_by(free_count, at => at)], done = 0
  while done < plans.size and plans[done].size < free_count + max_plan_size {
    shorter = copy plans[done]
    next = shorter.last().map(at => at + 1) else 0
    for at in next..free_count + option_count { plans.push(shorter + [at]) }
    done += 1
  }

  plans
}

// The position of the first plan that has the lowest figure, and that figure.
fn Search.lowest(self, plans: [List<Size>]) -> (Int, Int) {
  var steps_left = steps_allowed, floors = List<(Int, Int)>()
  for at, plan in plans { floors.push((@first_try(plan, edit steps_left), at)) }

  // Once a good plan is known, one bad combination is enough to drop another.
  var best = plans.size, lowest = Int.max_value() - 1
  for (floor, at) in floors.sorted() {
    losing = if at < best { lowest + 1 } else { lowest }
    if floor >= losing { continue }
    most = @most_left(@everyone, plans[at], floor, losing, edit steps_left)
    if most < losing { (best, lowest) = (at, most) }
  }

  (best, lowest)
}

fn Search.new(possible: [Mineral], tests: [Test]) -> Search {
  Search {
    everyone: group_of(possible, _ => true),
    columns: tests.map(test => test.outcomes.map(outcome => {
      finding = Finding { test_id: test.id, outcome_id: outcome.id }
      group_of(possible, mineral => not narrowing.rules_out(finding, mineral))
    })),
  }
}

// How many are left if each chosen test in turn gives the result that keeps the most. The figure is
// at least this, and is often no more.
fn Search.first_try(self, chosen: [Size], edit steps_left: Int) -> Int {
  var group = copy @everyone
  for at in chosen {
    spend(edit steps_left, group, @columns[at])
    kept = @columns[at].max_by(it => count_shared(group, it)) else panic("a test has results")
    group = shared(group, kept)
  }

  count_shared(group, group)
}

// The most of `group` that the chosen tests could leave, or `floor` if that's more. It stops early
// at a combination that leaves `enough`.
fn Search.most_left(
  self,
  group: [u64],
  chosen: [Size],
  floor: Int,
  enough: Int,
  edit steps_left: Int,
) -> Int {
  max_depth 500

  size = count_shared(group, group)
  at = chosen.first() else return max(floor, size)
  spend(edit steps_left, group, @columns[at])
  var most = floor
  for kept in @columns[at] {
    // Later tests can only leave fewer.
    left = count_shared(group, kept)
    if left <= most { continue }
    most = if chosen.size == 1 {
      left
    } else {
      @most_left(shared(group, kept), chosen[1..], most, enough, edit steps_left)
    }

    // No other result can leave more than one that keeps them all.
    if most >= enough or left == size { break }
  }

  most
}

// Pays for trying each of a test's results on a group.
fn spend(edit steps_left: Int, group: [u64], column: [Group]) {
  steps_left -= (column.size + 2) * (group.size + 2)
  if steps_left < 0 { fail TooLarge {} }
}

fn group_of(possible: [Mineral], is_in: fn(Mineral) -> Bool) -> Group {
  var group = List.filled(possible.size.ceil_div(64), u64(0))
  for at, mineral in possible {
    if is_in(mineral) { group[at / 64] |= u64(1) << (at % 64) }
  }

  group
}

fn shared(first: [u64], second: [u64]) -> Group {
  List.filled_by(first.size, at => first[at] & second[at])
}

fn count_shared(first: [u64], second: [u64]) -> Int {
  var count = 0
  for at, word in first { count += (word & second[at]).count_ones() }
  count
}
