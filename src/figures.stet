// How many candidates several tests could leave between them, and which few would leave the fewest.
// The combinations of results multiply, so a search that would take too long gives no answer.
import ../share/plan_size { max_plan_size }
import ./combinations { kept_by, worst_of_all }
import ./groups { Group, members }
import ./narrowing { Finding, contradicts_table }
import ./reference { Mineral, Test }

// This counts work and not time, so the same table always gets the same answer. Trying all that ten
// tests of six results could give, on 300 candidates, takes 680 million steps and about 0.7 s.
const steps_allowed = 1_400_000_000

// Forty options make about 100,000 plans. These keep the list of them within a request's memory.
const max_options = 40
const max_tests = 100

// The candidates that each of a test's results would keep.
type Column = List<Group>

type TooLarge {}

type Search { possible: [Mineral], tests: [Test], everyone: Group, columns: List<Column> }
  claim groups.is_of(@everyone, @possible) and identical(members(@everyone, @possible), @possible)
  claim @columns.size == @tests.size
  claim every at, test in @tests { is_column(@columns[at], @possible, test) }

// The most candidates that any combination of clear results from these tests would leave. It's none
// if there are too many combinations to tell.
pub fn figure(possible: [Mineral], tests: [Test]) -> Int? {
  claim if result is some(most) { most == worst_of_all(possible, tests) }

  if tests.size > max_tests { return none }
  var steps_left = steps_allowed
  search = Search(possible, tests)
  all: List<Size> = List.filled_by(tests.size, at => at)
  prove identical(all.map(at => tests[at]), tests)
  {
    floor = search.first_try(all, edit steps_left)
    search.most_left(search.everyone, all, floor, Int.max_value(), edit steps_left)
  } catch TooLarge(_) {
    none
  }
}

// `tests` is empty if no plan beats the free tests alone.
pub data BestPlan { tests: List<Test>, figure: Int }

// The plan with the lowest figure. Ties go to the fewest tests, and then to the earliest of
// `options`. It's none if there are too many combinations to tell.
pub fn best_plan(possible: [Mineral], free: [Test], options: [Test]) -> BestPlan? {
  claim if result is some(plan) { plan.figure == worst_of_all(possible, free + plan.tests) }

  if options.size > max_options or free.size + options.size > max_tests { return none }
  plans = plans_in_order(free.size, options.size)
  tests = free + options
  (best, lowest) = Search(possible, tests).lowest(plans) catch TooLarge(_) { return none }
  chosen = plans[best].map(at => tests[at])
  prove identical(chosen, free + chosen[free.size..])
  BestPlan { tests: chosen[free.size..], figure: lowest }
}

// Each plan lists the positions of the free tests and then its own. They're in the order that
// settles ties, so the first has no tests of its own.
fn plans_in_order(free_count: Size, option_count: Size) -> List<List<Size>> {
  claim result.size > 0 and every plan in result { begins_with_free(plan, free_count) }

  var plans: List<List<Size>> = [List.filled_by(free_count, at => at)], done = 0
  while done < plans.size and plans[done].size < free_count + max_plan_size {
    invariant plans.size > 0 and every plan in plans { begins_with_free(plan, free_count) }

    shorter = copy plans[done]
    next = shorter.last().map(at => at + 1) else 0
    for at in next..free_count + option_count {
      invariant plans.size > 0 and every plan in plans { begins_with_free(plan, free_count) }

      plans.push(shorter + [at])
    }

    done += 1
  }

  plans
}

spec fn begins_with_free(plan: [Size], free_count: Int) -> Bool {
  plan.size >= free_count and every at in 0..free_count { plan[at] == at }
}

// The position of the first plan that has the lowest figure, and that figure.
fn Search.lowest(self, plans: [List<Size>]) -> (Int, Int) {
  require every plan in plans {
    every at in plan { at < @tests.size }
  }

  claim if succeeds and plans.size > 0 {
    0 <= result.0 < plans.size and result.1 == @worst(@everyone, plans[result.0])
  }

  var steps_left = steps_allowed, floors = List<(Int, Int)>()
  for at, plan in plans {
    invariant floors.size == at
      and every (floor, i) in floors { 0 <= i < at and 0 <= floor <= @worst(@everyone, plans[i]) }

    floors.push((@first_try(plan, edit steps_left), at))
  }

  // Once a good plan is known, one bad combination is enough to drop another.
  var best = plans.size, lowest = Int.max_value() - 1
  for done, (floor, at) in floors.sorted() {
    invariant if done == 0 {
      best == plans.size and lowest > @possible.size
    } else {
      0 <= best < plans.size and lowest == @worst(@everyone, plans[best])
    }

    losing = if at < best { lowest + 1 } else { lowest }
    if floor >= losing { continue }
    most = @most_left(@everyone, plans[at], floor, losing, edit steps_left)
    if most < losing { (best, lowest) = (at, most) }
  }

  (best, lowest)
}

fn Search.new(possible: [Mineral], tests: [Test]) -> Search {
  claim identical(result.possible, possible) and identical(result.tests, tests)

  everyone = groups.of(possible, _ => true)
  proof groups.full_group_has_all(everyone, possible)
  Search { possible, tests, everyone, columns: tests.map(test => column_of(possible, test)) }
}

fn column_of(possible: [Mineral], test: Test) -> Column {
  claim is_column(result, possible, test)

  test.outcomes.map(outcome => group_for(possible, Finding {
    test_id: test.id,
    outcome_id: outcome.id,
  }))
}

fn group_for(possible: [Mineral], finding: Finding) -> Group {
  claim is_kept_by(result, possible, finding)

  groups.of(possible, mineral => not narrowing.rules_out(finding, mineral))
}

// How many are left if each chosen test in turn gives the result that keeps the most. The figure is
// at least this, and is often no more.
fn Search.first_try(self, chosen: [Size], edit steps_left: Int) -> Int {
  require every at in chosen { at < @tests.size }
  claim if succeeds { 0 <= result <= @worst(@everyone, chosen) }

  var group = copy @everyone
  for done, at in chosen {
    invariant groups.is_of(group, @possible)
    invariant @worst(group, chosen[done..]) <= @worst(@everyone, chosen)

    spend(edit steps_left, group, @columns[at])
    var fullest = 0
    for outcome in 1..@columns[at].size {
      if @count_kept(group, at, outcome) > @count_kept(group, at, fullest) { fullest = outcome }
    }

    proof is_worst_of_results(self, group, chosen[done..])
    group = @kept(group, at, fullest)
  }

  groups.count(group, @possible)
}

// The most of `group` that the chosen tests could leave, or `floor` if that's more. It stops early
// at a combination that leaves `enough`.
fn Search.most_left(
  self,
  group: [u64],
  chosen: [Size],
  floor: Int,
  enough: Int,
  edit steps_left: Int,
) -> Int {
  proved require groups.is_of(group, @possible), every at in chosen { at < @tests.size }, floor >= 0
  claim terminates
  claim if succeeds { floor <= result <= max(floor, @worst(group, chosen)) }
  claim if succeeds { result >= enough or result >= @worst(group, chosen) }

  size = groups.count(group, @possible)
  at = chosen.first() else return max(floor, size)
  spend(edit steps_left, group, @columns[at])
  proof is_worst_of_results(self, group, chosen)
  var most = floor
  for outcome in 0..@columns[at].size {
    invariant floor <= most <= max(floor, @worst(group, chosen))
    invariant every earlier in 0..outcome { @worst_after(group, chosen, earlier) <= most }

    // Later tests can only leave fewer.
    left = @count_kept(group, at, outcome)
    prove @worst_after(group, chosen, outcome) <= left
    if left <= most { continue }
    most = if chosen.size == 1 {
      left
    } else {
      // allow(deep-input): each call has one test fewer, and there are at most `max_tests`
      @most_left(@kept(group, at, outcome), chosen[1..], most, enough, edit steps_left)
    }

    // No other result can leave more than one that keeps them all.
    if most >= enough or left == size { break }
  }

  most
}

// Those of a group that a result would keep. The test and its outcome are given by position.
fn Search.kept(self, group: [u64], at: Int, outcome: Int) -> Group {
  proved require groups.is_of(group, @possible)
  require 0 <= at < @tests.size, 0 <= outcome < @columns[at].size
  claim groups.is_of(result, @possible)
  claim identical(members(result, @possible), @left_by(group, at, outcome))

  both = groups.shared(group, @columns[at][outcome])
  spec finding = Finding { test_id: @tests[at].id, outcome_id: @tests[at].outcomes[outcome].id }
  proof groups.sharing_filters(group, both, @possible, it => not contradicts_table(finding, it))
  both
}

fn Search.count_kept(self, group: [u64], at: Int, outcome: Int) -> Int {
  proved require groups.is_of(group, @possible)
  require 0 <= at < @tests.size, 0 <= outcome < @columns[at].size
  claim result == @left_by(group, at, outcome).size

  column = @columns[at]
  spec finding = Finding { test_id: @tests[at].id, outcome_id: @tests[at].outcomes[outcome].id }
  proof groups.counting_filters(
    group,
    column[outcome],
    @possible,
    it => not contradicts_table(finding, it),
  )
  groups.count_shared(group, column[outcome], @possible)
}

// Pays for trying each of a test's results on a group.
fn spend(edit steps_left: Int, group: [u64], column: [Group]) {
  steps_left -= (column.size + 2) * (group.size + 2)
  if steps_left < 0 { fail TooLarge {} }
}

// ## For the proofs

spec fn is_column(column: [Group], possible: [Mineral], test: Test) -> Bool {
  column.size == test.outcomes.size and every i, outcome in test.outcomes {
    is_kept_by(column[i], possible, Finding { test_id: test.id, outcome_id: outcome.id })
  }
}

spec fn is_kept_by(group: [u64], possible: [Mineral], finding: Finding) -> Bool {
  groups.is_of(group, possible) and every at, mineral in possible {
    groups.has(group, at) == (not contradicts_table(finding, mineral))
  }
}

spec fn Search.left_by(self, group: [u64], at: Int, outcome: Int) -> List<Mineral> {
  kept_by(members(group, @possible), @tests[at].id, @tests[at].outcomes[outcome].id)
}

spec fn Search.worst(self, group: [u64], chosen: [Size]) -> Int {
  worst_of_all(members(group, @possible), chosen.map(at => @tests[at]))
}

// The same, once the first chosen test has given this outcome.
spec fn Search.worst_after(self, group: [u64], chosen: [Size], outcome: Int) -> Int {
  worst_of_all(@left_by(group, chosen[0], outcome), chosen[1..].map(at => @tests[at]))
}

proof fn is_worst_of_results(search: Search, group: [u64], chosen: [Size]) {
  require chosen.size > 0, every at in chosen { at < search.tests.size }

  spec count = search.tests[chosen[0]].outcomes.size
  spec worst = search.worst(group, chosen)
  claim every outcome in 0..count { search.worst_after(group, chosen, outcome) <= worst }
  claim count == 0
    or any outcome in 0..count { search.worst_after(group, chosen, outcome) == worst }
  claim every outcome in 0..count {
    if search.left_by(group, chosen[0], outcome).size == members(group, search.possible).size {
      search.worst_after(group, chosen, outcome) == worst
    }
  }

  (tests, left) = (chosen.map(at => search.tests[at]), members(group, search.possible))
  prove identical(tests[1..], chosen[1..].map(at => search.tests[at]))
  combinations.first_test_decides(left, tests)
}
