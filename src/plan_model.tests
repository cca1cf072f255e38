// Plays drawn moves on one specimen, against the server and against a model that's written from
// NOTES.md. The server has to start exactly the tests that the model would.
import random
import server/scenarios
import ./main { play }
import ./mineral_tests
import ./minerals
import ./museum { Visit, sample_museum }
import ./prospects
import ./records { Progress }
import ./reference { Test }
import ./summaries
import ./turns

with scenarios

type Answer = nothing | asked | yes | yes_in_plan | no

// Tests go by their position on the Tests page.
data Column { test: Test, answer: Answer = :nothing, attempts: List<Progress> = [] }

// Each row has a cell for each test.
data Model { columns: List<Column>, rows: List<List<List<Int>>>, order: List<Int> = [] }

fn Model.new(visit: Visit) -> Model {
  Model {
    columns: visit.owner.send(Server.mineral_tests.list()).map(test => Column { test }),
    rows: visit.owner.send(Server.minerals.list())
      .map(mineral => mineral.details.cells.map(cell => copy cell.outcome_ids)),
  }
}

fn Model.all(self) -> List<Int> { List.filled_by(@columns.size, t => t) }
fn fits(cell: [Int], outcome_id: Int) -> Bool { cell.is_empty() or cell.has(outcome_id) }

fn Model.is_needed(self, t: Int) -> Bool {
  left = @rows.filter(row => @all().all(tried => {
    some(:gave(outcome_id)) = @columns[tried].attempts.last() else return true
    fits(row[tried], outcome_id)
  }))

  @columns[t].test.outcomes.any(it => 0 < left.count(row => fits(row[t], it.id)) < left.size)
}

fn Column.is_untried(self) -> Bool { @attempts.last() is none | some(:unclear) }
fn Column.is_offered(self) -> Bool { @is_untried() and not @test.is_retired }
fn Column.may_be_planned(self) -> Bool { @is_offered() and @test.leaves_mark() }

fn Column.is_free(self) -> Bool {
  not @test.leaves_mark()
    and @attempts.is_empty()
    and not @test.is_retired
    and @answer is not :no | :asked
}

fn Model.is_busy(self) -> Bool { @columns.any(it => it.attempts.last() == :under_way) }

fn Model.may_start(self, t: Int) -> Bool {
  if not @columns[t].may_be_planned() { return false }
  if @columns[t].answer != :yes_in_plan { return @columns[t].answer == :yes }
  earlier = @order[..@order.find(t) else never]
  @is_needed(t)
    and not @all().any(other => @columns[other].is_free() and @is_needed(other))
    and not @is_busy()
    and not earlier.any(other => @columns[other].answer == :yes_in_plan and @is_needed(other))
}

fn Model.end_plan(edit self, leaving: Answer) {
  for edit column in @columns {
    if column.answer == :yes_in_plan { column.answer = leaving }
  }
}

fn Model.revise(edit self, t: Int) {
  if @columns[t].answer == :yes_in_plan { @end_plan(:nothing) }
  if @columns[t].answer == :yes { @columns[t].answer = :nothing }
}

fn Model.drawn_plan(self, edit rng: random.Rng) -> List<Int> {
  options = @all().filter(t => @columns[t].may_be_planned())
  rng.sample(options, min(options.size, 1 + rng.below(4)))
}

table Move  | weight: Int {
  plan      | 5
  take_back | 1
  allow     | 2
  refuse    | 2
  ask       | 2
  start     | 16
  enter     | 24
  strike    | 10
  reword    | 2
  unmark    | 1
  retire    | 1
  restore   | 8
  withdraw  | 1
}

// Makes the move on test `t` in both, if it makes sense now.
fn Model.make(edit self, visit: Visit, move: Move, t: Int, edit rng: random.Rng) {
  museum = visit.museum
  column = copy @columns[t]
  test = copy column.test.terms.name
  match move {
    :plan => {
      order = @drawn_plan(edit rng)
      if order.is_empty() { return }
      names = order.map(it => copy @columns[it].test.terms.name)
      visit.allow_plan(names.map(name => name[..]))
      @end_plan(:nothing)
      for planned in order { @columns[planned].answer = :yes_in_plan }
      @order = order
    }
    :take_back => {
      _ = visit.take_plan_back([])
      @end_plan(:no)
    }
    :allow
        if column.is_offered() and (column.test.leaves_mark() or column.answer is :no | :asked) => {
      visit.allow(test)
      @columns[t].answer = :yes
    }
    :refuse if column.is_untried() => {
      visit.refuse(test)
      @columns[t].answer = :no
    }
    :ask if column.may_be_planned() and column.answer == :nothing => {
      visit.ask(test)
      @columns[t].answer = :asked
    }
    :start if @may_start(t) => {
      visit.start(test)
      @columns[t].attempts.push(:under_way)
      @columns[t].answer = :nothing
    }
    :enter if column.is_free() or column.attempts.last() == :under_way => {
      outcome = if rng.below(3) == 0 { none } else { rng.choice(column.test.outcomes) }
      visit.enter(test, outcome?.label else "No clear result")
      _ = @columns[t].attempts.pop()
      @columns[t].attempts.push(outcome.map(it => Progress.gave(it.id)) else :unclear)
      if column.answer != :no { @columns[t].answer = :nothing }
    }
    :strike if not column.attempts.is_empty() => {
      visit.strike_out(test)
      _ = @columns[t].attempts.pop()
    }
    :reword if column.test.leaves_mark() => {
      museum.set_mark(test, "Mark {column.test.revision}")
      @revise(t)
    }
    :unmark => {
      museum.set_mark(test, if column.test.leaves_mark() { none } else { "A spot" })
      @revise(t)
    }
    :retire | :restore if column.test.is_retired == (move == :restore) => {
      museum.set_retired(test, move == :retire)
      @revise(t)
    }
    :withdraw => {
      visit.withdraw()
      visit.submit_again()
      for edit it in @columns {
        if it.answer != :no { it.answer = :nothing }
      }
    }
    else => return
  }

  @columns[t].test = museum.named(test)
  @compare(visit)
}

fn Model.compare(self, visit: Visit) {
  Visit { museum, owner, id } = visit
  steps = owner.send(Server.turns.plan(id))?.steps else []
  planned = @order.filter(t => @columns[t].answer == :yes_in_plan)
  expect steps
      .filter(it => it.status is :planned(_))
      .map(it => (it.test_id, it.status == :planned(:next), it.status != :planned(:not_needed)))
    == planned.map(t => (@columns[t].test.id, @may_start(t), @is_needed(t)))

  for t, column in @columns {
    if column.may_be_planned() and not @may_start(t) {
      expect visit.start(column.test.terms.name) fails e and e.message.starts_with("Don't start.")
    }
  }

  expect (museum.curator.send(Server.summaries.list())[0].stage == :allowed)
    == (not @is_busy() and @all().any(t => @may_start(t)))
}

test "the server starts just the tests that the rules for plans allow" (seed: u32) {
  set_time_limit(5m)
  play(() => {
    visit = Visit(sample_museum())
    var rng = random.new(seed), model = Model(visit)
    bag = Move.all.flat_map(move => List.filled(move.weight, move))
    for _ in 0..300 {
      (move, t) = (bag[rng.below(bag.size)], rng.below(model.columns.size))
      model.make(visit, move, t, edit rng)
    }
  })
}

// Tries a free test that's needed, or else the plan's next, and draws a result that keeps a
// candidate. Returns false if there's nothing left to try.
fn follow_plan(visit: Visit, edit rng: random.Rng) -> Bool {
  Visit { owner, id, .. } = visit
  steps = owner.send(Server.turns.plan(id))?.steps else never
  next_id = steps.first_where(it => it.status == :planned(:next))?.test_id
  tried = owner.send(Server.prospects.list(id)).first_where(it => {
    is_needed = it.forecast.branches.any(branch => 0 < branch.names.size < it.forecast.possible)
    it.slot.test_id == next_id or (it.slot.terms.mark is none and is_needed)
  }) else return false

  if tried.slot.test_id == next_id { visit.start(tried.slot.terms.name) }
  drawn = rng.choice(tried.forecast.branches.filter(it => not it.names.is_empty()))?.label
  visit.enter(tried.slot.terms.name, drawn else never)
  true
}

test "following a plan with clear results leaves no more than its figure" (seed: u32) {
  set_time_limit(5m)
  play(() => {
    var visit = Visit(sample_museum()), rng = random.new(seed)
    model = Model(visit)
    for _ in 0..5 {
      visit = visit.museum.visit(visit.owner, "Find")
      names = model.drawn_plan(edit rng).map(t => copy model.columns[t].test.terms.name)
      visit.allow_plan(names.map(name => name[..]))
      while follow_plan(visit, edit rng) {}
      figure = visit.owner.send(Server.turns.plan(visit.id))?.figure else never
      expect visit.results().1 <= figure
    }
  })
}
