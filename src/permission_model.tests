// Plays drawn moves on one test and one specimen, against the server and against a model that's
// written from NOTES.md. The server has to accept exactly the moves that the model does, so this
// also fails if it refuses too much.
import calls { Seen }
import random
import test_tabs
import server/scenarios
import ./examination
import ./main { play }
import ./museum { Visit, small_museum }
import ./permissions
import ./prospects { Prospect }
import ./records { Progress }
import ./slots { Slot }
import ./trials

type Move =
  | ask
  | allow
  | refuse
  | start
  | enter_first
  | enter_second
  | enter_unclear
  | strike_out
  | reword
  | switch_mark
  | retire
  | bring_back
  | withdraw
  | resubmit
  | report
  | reopen
  | wait_15_days

type Answer = nothing | asked | yes(days_left: Int) | no

data Attempt { progress: Progress, was_started: Bool }

data Model {
  answer: Answer = :nothing,
  attempts: List<Attempt> = [],
  leaves_mark: Bool = true,
  is_retired: Bool = false,
  is_withdrawn: Bool = false,
  is_reported: Bool = false,
  history_size: Int = 1,
  corrections: Int = 0,
}

fn Model.progress(self) -> Progress? { @attempts.last()?.progress }
fn Model.is_untried(self) -> Bool { @progress() is none | some(:unclear) }
fn Model.is_new_attempt(self) -> Bool { @is_untried() and @attempts.last()?.was_started != true }
fn Model.is_open(self) -> Bool { not @is_withdrawn and not @is_reported }
fn Model.is_offered(self) -> Bool { @is_open() and not @is_retired and @is_untried() }
fn Model.needs_permission(self) -> Bool { @leaves_mark or @answer is :no | :asked }
fn Model.may_start(self) -> Bool { @is_offered() and @leaves_mark and @answer is :yes(_) }

fn Model.accepts(self, move: Move) -> Bool {
  match move {
    :ask => @is_offered() and @needs_permission() and @answer is :nothing | :asked
    :allow => @is_offered() and @needs_permission()
    :refuse => @is_untried()
    :start => @may_start()
    :enter_first | :enter_second | :enter_unclear => if @is_new_attempt() {
      @is_offered() and not @needs_permission()
    } else {
      not @is_reported
    }
    :strike_out => @attempts.is_empty() or not @is_reported
    :withdraw => not @is_reported
    :report => @is_open() and @progress() != :under_way
    else => true
  }
}

// Makes a move that it accepts.
fn Model.make(edit self, move: Move) {
  earlier = copy self
  match move {
    :ask => @answer = :asked
    :allow => @answer = :yes(30)
    :refuse => @answer = :no
    :start => @attempts.push(Attempt { progress: :under_way, was_started: true })
    :enter_first => @enter(:gave(1))
    :enter_second => @enter(:gave(2))
    :enter_unclear => @enter(:unclear)
    :strike_out => _ = @attempts.pop()
    :switch_mark => @leaves_mark = not @leaves_mark
    :retire | :bring_back => @is_retired = move == :retire
    :withdraw | :resubmit => @is_withdrawn = move == :withdraw
    :report | :reopen => @is_reported = move == :report
    :wait_15_days => if @answer is :yes(days) {
      @answer = if days > 15 { :yes(days - 15) } else { :nothing }
    }
    :reword => {}
  }

  is_about_museum = move is :reword | :switch_mark | :retire | :bring_back | :wait_15_days
  if not is_about_museum and (move is :allow | :refuse or self != earlier) { @history_size += 1 }

  was_tried = move != :strike_out and @attempts != earlier.attempts
  ends_requests = was_tried or not @is_open()
  ends_yes = ends_requests or @is_retired or move is :reword | :switch_mark
  if (ends_requests and @answer == :asked) or (ends_yes and @answer is :yes(_)) {
    @answer = :nothing
  }
}

fn Model.enter(edit self, progress: Progress) {
  if @is_new_attempt() {
    @attempts.push(Attempt { progress, was_started: false })
    return
  }

  latest = @attempts.pop() else never
  if latest.progress != :under_way and latest.progress != progress { @corrections += 1 }
  @attempts.push(Attempt { ..latest, progress })
}

// The moves are all about Acid.
data Bench {
  visit: Visit,
  // The test as the owner last saw it, which is all that they have once it isn't offered.
  offer: Prospect,
  // The test as they saw it before their latest no. A yes to that is older than the no.
  offer_before_no: Prospect? = none,
}

fn Bench.new() -> Bench {
  visit = Visit(small_museum())
  Bench { offer: visit.prospect("Acid"), visit }
}

// Unlike `Visit.slot`, this has one even if no screen shows the test, so any move can be tried.
fn Bench.slot(self) -> Seen<Slot> {
  tried = @visit.museum.curator.send(Server.examination.of(@visit.id)).steps.first()
  if tried is some(step) { return Seen.of(step.slot) }
  Seen.of(Slot {
    ..@offer.slot,
    terms: @visit.museum.named("Acid").terms,
    trial_id: none,
    revision: none,
    progress: none,
  })
}

fn Bench.enter(self, result: Str) {
  museum = @visit.museum
  museum.curator.send(Server.trials.enter_result(@slot(), museum.outcome_id("Acid", result)))
}

fn Bench.make(edit self, move: Move) {
  Visit { museum, owner, .. } = copy @visit
  match move {
    :ask => @visit.ask("Acid")
    :allow => owner.send(Server.permissions.allow(Seen.of(@offer.offer)))
    :refuse => {
      @visit.refuse("Acid")
      @offer_before_no = copy @offer
    }
    :start => museum.curator.send(Server.trials.start(@slot()))
    :enter_first => @enter("Fizz")
    :enter_second => @enter("No fizz")
    :enter_unclear => @enter("No clear result")
    :strike_out => museum.curator.send(Server.trials.strike_out(@slot()))
    :reword => museum.edit_test("Acid", it => it.method = "{it.method}.")
    :switch_mark =>
      museum.set_mark("Acid", if museum.named("Acid").leaves_mark() { none } else { "A spot" })
    :retire | :bring_back => museum.set_retired("Acid", move == :retire)
    :withdraw => @visit.withdraw()
    :resubmit => @visit.submit_again()
    :report => @visit.report(none)
    :reopen => @visit.reopen()
    :wait_15_days => @visit.come_back_after(24h * 15)
  }
}

fn Bench.compare(edit self, model: Model) {
  Visit { owner, id, .. } = copy @visit
  if @offer_before_no is some(older) {
    expect owner.send(Server.permissions.allow(Seen.of(older.offer))) fails e
      and (e.code == "changed_elsewhere" or e.kind is :invalid)
  }

  offer = owner.send(Server.prospects.list(id)).first_where(it => it.slot.terms.name == "Acid")
  expect (offer is not none) == model.is_offered()
  if offer is some(shown) {
    expect (shown.standing is :allowed(_)) == model.may_start()
    expect (shown.standing == :refused) == (model.answer == :no)
    expect (shown.standing == :asked) == (model.answer == :asked)
    expect (shown.standing == :exempt) == (not model.needs_permission())
    @offer = shown

    // Start is tried after every move, since a drawn one seldom comes just after a yes has ended.
    if model.leaves_mark and not model.may_start() {
      expect @visit.start("Acid") fails e and e.message.starts_with("Don't start.")
    }
  }

  expect owner.send(Server.examination.of(id)).steps.first()?.slot.progress == model.progress()
  lines = @visit.told()
  expect lines.size == model.history_size
  expect lines.count(line => line.starts_with("changed")) == model.corrections
}

// With even odds, the specimen would nearly always be closed, or the test retired or tried.
table weight(move: Move) -> Int {
  :allow or :ask                          => 6
  :start or :strike_out or :enter_unclear => 4
  :bring_back or :resubmit or :reopen     => 4
  :switch_mark                            => 4
  :refuse or :wait_15_days                => 2
  else                                    => 1
}

fn drawn_moves(seed: u32, count: Size) -> List<Move> {
  var rng = random.new(seed), moves = List<Move>()
  bag = Move.all.flat_map(move => List.filled(weight(move), move))
  for _ in 0..count { moves.push(bag[rng.below(bag.size)]) }
  moves
}

test "the server takes just the moves that the permission rules allow" (seed: u32) with scenarios {
  set_time_limit(5m)
  play(() => {
    var bench = Bench(), model = Model {}
    for move in drawn_moves(seed, 200) {
      if model.accepts(move) {
        bench.make(move)
        model.make(move)
      } else {
        expect bench.make(move) fails e and e.kind is :invalid
      }

      bench.compare(model)
    }
  })
}

test "once an owner has had a say in a test, their page lets them refuse it for as long as it's offered"
    with scenarios, test_tabs {
  set_time_limit(5m)
  moves = drawn_moves(each(1, 2, 3), 100)
  play(() => {
    var bench = Bench(), model = Model {}, has_had_say = false
    for move in moves {
      if not model.accepts(move) { continue }
      bench.make(move)
      model.make(move)
      bench.compare(model)
      if move is :ask | :allow | :refuse { has_had_say = true }

      home = bench.visit.page(bench.visit.owner)
      may_refuse = model.is_offered() and model.answer != :no and (model.leaves_mark or has_had_say)
      expect may_refuse == (home.is_visible("Refuse Acid") or home.is_visible("Take back Acid"))
      home.close()
    }
  })
}
