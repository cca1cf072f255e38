// These tests break each rule in `State.rules` on purpose. The mutations never do, so nothing else
// would notice if a rule were weakened or removed.
import ./consent { Stance }
import ./records { Description, Event, NamedTest, Progress, UnclearAttempt }
import ./reference { Outcome, Terms }

const now = Moment.epoch() + 1_000h
const yes_or_no: List<Outcome> = [Outcome { id: 1, label: "Yes" }, Outcome { id: 2, label: "No" }]

fn sample_state() -> State {
  var db = State {}
  for (id, mark) in [("magnet", none), ("scratch", some("A line"))] {
    db.tests.put(id, Test { id, terms: Terms { name: id, mark }, outcomes: yes_or_no })
  }

  db.specimens.put("cube", specimen_of("ann", "Cube"))
  db
}

fn specimen_of(owner: Str, name: Str) -> Private<Specimen> {
  Private(owner, Specimen { description: Description { name }, registered_at: Moment.epoch() })
}

// Returns the name of the rule that this edit breaks, or "" if it's allowed. Cora is a curator, and
// everyone else is a member.
fn broken_by(user_id: Str, before: State, make_edit: fn(edit State)) -> Text {
  role = if user_id == "cora" { Role.curator } else { Role.member }
  var after = copy before, tx = saved_state.fake_tx(user_id, now, role.rank())
  make_edit(edit after)
  saved_state.run_rules(before, after, edit tx)
  if tx.broken_rule is some(rule) { "{rule.text()}" } else { "" }
}

test "only a curator sets someone else's name" {
  expect broken_by(each("ann", "cora"), State {}, db => db.names.put("ann", "Ann")) == ""
  expect broken_by("bo", State {}, db => db.names.put("ann", "Ann"))
    == "only a curator sets someone else's name"
}

test "only a curator changes the table" {
  for (user, expected) in [("cora", ""), ("ann", "only a curator changes the table")] {
    expect expected == broken_by(user, sample_state(), db => add_iron(edit db, 1))
    expect expected
      == broken_by(user, sample_state(), db => set_retired(edit db, true, revision: 2))
  }
}

test "a test is only reworded, retired or brought back by a new revision" {
  rule = "a test is only reworded, retired or brought back by a new revision"
  expect broken_by("cora", sample_state(), db => reword(edit db, revision: 2)) == ""
  expect broken_by("cora", sample_state(), db => reword(edit db, revision: each(0, 1))) == rule
  expect broken_by("cora", sample_state(), db => db.tests.remove("scratch")) == rule
  expect broken_by("cora", sample_state(), db => set_retired(edit db, true, revision: 1)) == rule

  var retired = sample_state()
  set_retired(edit retired, true, revision: 2)
  expect broken_by("cora", retired, db => set_retired(edit db, false, revision: 3)) == ""
  expect broken_by("cora", retired, db => set_retired(edit db, false, revision: each(1, 2))) == rule
}

fn set_retired(edit db: State, is_retired: Bool, revision: Int) {
  _ = db.tests.update("scratch", test => {
    test.is_retired = is_retired
    test.revision = revision
  })
}

fn reword(edit db: State, revision: Int) {
  _ = db.tests.update("scratch", test => {
    test.terms.mark = "A deep gouge"
    test.revision = revision
  })
}

fn name_result(edit db: State, position: Size, label: Str) {
  _ = db.tests.update("scratch", test => { test.outcomes[position].label = label })
}

test "no result is given the name of an unclear attempt" {
  (rule, label) = (
    "no result is given the name of an unclear attempt",
    each("No clear result", " NO CLEAR RESULT"),
  )
  expect broken_by("cora", sample_state(), db => name_result(edit db, 0, label)) == rule
  expect broken_by("cora", sample_state(), db => name_result(edit db, 0, "No clear line")) == ""

  var from_earlier_release = sample_state()
  name_result(edit from_earlier_release, 0, label)
  expect broken_by("cora", from_earlier_release, db => reword(edit db, revision: 2)) == ""
  expect broken_by("cora", from_earlier_release, db => name_result(edit db, 0, "Faint")) == ""
  expect broken_by("cora", from_earlier_release, db => name_result(edit db, 1, label)) == rule
}

test "a specimen stays its owner's, and only they edit it" {
  (rule, before) = ("a specimen stays its owner's, and only they edit it", sample_state())
  expect broken_by("ann", before, db => db.specimens.put("cube", specimen_of("ann", "Die"))) == ""
  expect broken_by("ann", before, db => db.specimens.remove("cube")) == rule
  for (user, owner) in [("ann", "bo"), ("bo", "bo"), ("cora", "ann"), ("cora", "cora")] {
    expect broken_by(user, before, db => db.specimens.put("cube", specimen_of(owner, "Die")))
      == rule
  }
}

fn set_progress(
  edit db: State,
  test_id: Str,
  progress: Progress,
  id: Str = "first",
  was_started: Bool = false,
) {
  earlier = db.trials.get(("cube", test_id))?.progress
  db.trials.put(("cube", test_id), Trial { id, progress, was_started })
  add_entry(edit db, "cora", match (earlier, progress) {
    (_, :under_way) => :started(test_id)
    (none | some(:under_way), _) => :entered(test_id, words_for(progress))
    (some(was), _) => :corrected(test_id, words_for(was), words_for(progress))
  })
}

table words_for(progress: Progress) -> Str {
  :gave(1) => "Yes"
  :gave(_) => "No"
  else     => "No clear result"
}

test "only a curator starts a test or enters a result" {
  expect broken_by("cora", sample_state(), db => set_progress(edit db, "magnet", :gave(1))) == ""
  expect broken_by("ann", sample_state(), db => set_progress(edit db, "magnet", :gave(1)))
    == "only a curator starts a test or enters a result"
}

fn add_iron(edit db: State, outcome_id: Int) {
  var cells = Map<Text, List<Int>>()
  cells["magnet"] = [outcome_id]
  db.minerals.put("iron", Mineral { id: "iron", name: "Iron", cells })
}

test "a test or a mineral is saved under its own id" {
  expect "a test or a mineral is saved under its own id"
    == broken_by("cora", narrowed_down(), db => {
      if each(true, false) {
        _ = db.tests.update("scratch", it => { it.id = "magnet" })
      } else {
        _ = db.minerals.update("iron", it => { it.id = "lead" })
      }
    })
}

test "the table and the specimens only have results that their test lists" {
  expect broken_by("cora", sample_state(), db => add_iron(edit db, 3))
    == "the table only has results that their test lists"
  expect broken_by("cora", sample_state(), db => set_progress(edit db, "magnet", :gave(3)))
    == "a specimen only has results that their test lists"

  var in_use = sample_state()
  if each(true, false) {
    add_iron(edit in_use, 2)
  } else {
    set_progress(edit in_use, "magnet", :gave(2))
  }

  expect broken_by("cora", in_use, db => {
    _ = db.tests.update("magnet", it => it.outcomes.truncate(1))
  }) == "a result that's in use stays listed"
}

fn set_stance(
  edit db: State,
  stance: Stance,
  age: Duration = 0s,
  test_id: Str = "scratch",
  test_revision: Int = 1,
) {
  db.consents.put(("cube", test_id), Consent { id: "id", stance, test_revision, at: now - age })
  match stance {
    :asked => add_entry(edit db, "cora", :asked(test_id))
    :allowed => add_entry(edit db, "ann", :allowed(db.tests.get(test_id)?.terms else never))
    :refused => add_entry(edit db, "ann", :refused(test_id))
    :ended => {}
  }
}

fn with_stance(stance: Stance, age: Duration = 0s, test_id: Str = "scratch") -> State {
  var db = sample_state()
  set_stance(edit db, stance, age, test_id)
  db
}

test "only the owner allows or refuses a test" {
  (rule, before) = ("only the owner allows or refuses a test", sample_state())
  for stance in [Stance.allowed, Stance.refused] {
    expect broken_by("ann", before, db => set_stance(edit db, stance)) == ""
    for user in ["bo", "cora"] {
      expect broken_by(user, before, db => set_stance(edit db, stance)) == rule
    }
  }

  expect broken_by("ann", before, db => set_stance(edit db, :allowed, age: 0s - 1h)) == rule
  expect broken_by("ann", before, db => set_stance(edit db, :allowed, test_revision: 2)) == rule
  expect broken_by("cora", with_stance(:refused), db => set_stance(edit db, :asked)) == rule
  expect broken_by("cora", with_stance(:refused), db => db.consents.remove(("cube", "scratch")))
    == rule
}

test "only a curator asks for permission" {
  expect broken_by("cora", sample_state(), db => set_stance(edit db, :asked)) == ""
  expect broken_by(each("ann", "bo"), sample_state(), db => set_stance(edit db, :asked))
    == "only a curator asks for permission"
}

fn scratch(edit db: State, progress: Progress = :under_way) {
  set_progress(edit db, "scratch", progress, was_started: true)
  set_stance(edit db, :ended)
}

test "starting a damaging test uses up a current permission" {
  (rule, allowed) =
    ("starting a damaging test uses up a current permission", with_stance(:allowed, 719h))
  expect broken_by("cora", allowed, db => scratch(edit db)) == ""
  expect broken_by("cora", allowed, db => scratch(edit db, :gave(1))) == rule
  expect broken_by("cora", allowed, db => set_progress(edit db, "scratch", :under_way)) == rule

  var reworded = copy allowed, tried = sample_state()
  reword(edit reworded, revision: 2)
  scratch(edit tried, :unclear)
  for before in [
    sample_state(),
    with_stance(:asked),
    with_stance(:allowed, 720h),
    reworded,
    tried,
  ] {
    expect broken_by("cora", before, db => scratch(edit db)) == rule
  }

  no_magnet = with_stance(each(:refused, :asked), test_id: "magnet")
  expect broken_by("cora", no_magnet, db => set_progress(edit db, "magnet", :gave(1))) == rule
}

// Ann has allowed Streak and then Scratch. Each would tell Iron from Lead, and a magnet wouldn't.
fn with_plan() -> State {
  var db = sample_state()
  db.tests.put("streak", Test {
    id: "streak",
    terms: Terms { name: "streak", mark: "A worn corner" },
    outcomes: yes_or_no,
  })

  for (id, outcome_id) in [("iron", 1), ("lead", 2)] {
    cells = Map.of(["streak", "scratch"], test_id => (Text(test_id), [outcome_id].list()))
    db.minerals.put(id, Mineral { id, name: id, cells })
  }

  allow_plan(edit db, ["streak", "scratch"])
  db
}

fn allow_plan(edit db: State, test_ids: List<Text>, is_planned: Bool = true) {
  id = "{db.history.size()}"
  for test_id in test_ids {
    word = Consent { id, stance: :allowed, test_revision: 1, at: now, is_planned }
    db.consents.put(("cube", test_id), word)
  }

  db.plans.put("cube", Plan { id, test_ids, figure: 1 })
  terms = test_ids.map(test_id => db.tests.get(test_id)?.terms else never)
  add_entry(edit db, "ann", :allowed_plan(terms, 1))
}

fn set_order(edit db: State, test_ids: List<Text>) {
  _ = db.plans.update("cube", plan => { plan.test_ids = test_ids })
}

test "only the owner makes or changes a plan" {
  expect broken_by("ann", with_plan(), db => allow_plan(edit db, ["scratch", "streak"])) == ""
  expect broken_by("cora", with_plan(), db => db.plans.remove("cube")) == ""
  expect broken_by(each("cora", "bo"), with_plan(), db => set_order(edit db, ["scratch"]))
    == "only the owner makes or changes a plan"
}

type Hindrance = earlier_test | free_test | under_way | not_needed | no_plan | left_out | revision

test "a planned test is only started when it's needed, in its turn" {
  var before = with_plan()
  set_order(edit before, ["scratch", "streak"])
  expect broken_by("cora", before, db => scratch(edit db)) == ""
  match each(Hindrance.all) {
    :earlier_test => set_order(edit before, ["streak", "scratch"])
    :free_test => _ = before.minerals.update("iron", iron => { iron.cells["magnet"] = [1] })
    :under_way => set_progress(edit before, "streak", :under_way)
    :not_needed => set_progress(edit before, "streak", :gave(1))
    :no_plan => before.plans.remove("cube")
    :left_out => set_order(edit before, [])
    :revision => _ = before.tests.update("streak", test => { test.revision = 2 })
  }

  expect broken_by("cora", before, db => scratch(edit db))
    == "a planned test is only started when it's needed, in its turn"
}

test "a plan is as the history says, and its permissions have its conditions" {
  untold = "each change to a specimen has an entry that says what it was"
  expect broken_by("ann", with_plan(), db => allow_plan(edit db, ["scratch"], is_planned: false))
    == untold
  orders: List<List<Text>> = [["scratch", "streak"], ["scratch"]]
  for order in orders {
    expect broken_by("ann", with_plan(), db => set_order(edit db, order))
      == "a plan stays as its entry tells, but for tests that the owner takes out"
  }

  expect "an entry only tells of what happened" == broken_by("ann", with_plan(), db => {
    allow_plan(edit db, ["streak", "scratch"])
    if each(true, false) {
      set_order(edit db, ["scratch", "streak"])
    } else {
      _ = db.plans.update("cube", plan => { plan.figure = 2 })
    }
  })
}

test "only an answer, a correction, a report or a withdrawal ends a request" {
  for stance in [Stance.allowed, Stance.refused] {
    expect broken_by("ann", with_stance(:asked), db => set_stance(edit db, stance)) == ""
  }

  expect broken_by("cora", with_stance(:asked), db => set_stance(edit db, :ended))
    == "only an answer, a correction, a report or a withdrawal ends a request"
}

test "no test is started while its owner is locked out" {
  var tx = saved_state.fake_tx("cora", now, Role.curator.rank()), before = with_stance(:allowed)
  owner_id = members.add_account(edit tx, "ann@example.com", members.no_password(), database).id
  members.disable(edit tx, owner_id, members.allowed_by_app(), database)
  before.specimens.put("cube", specimen_of(owner_id, "Cube"))

  var after = copy before
  after.trials.put(("cube", "scratch"), Trial { id: "first", progress: :under_way })
  set_stance(edit after, :ended)
  saved_state.run_rules(before, after, edit tx)
  expect tx.broken_rule is some(rule)
    and "{rule.text()}" == "no test is started while its owner is locked out"
}

test "an unclear attempt that was never started only takes a result as a new attempt would" {
  var marked = sample_state(), harmless = sample_state()
  set_progress(edit marked, "scratch", :unclear)
  expect broken_by("cora", marked, db => set_progress(edit db, "scratch", :gave(1)))
    == "starting a damaging test uses up a current permission"

  set_progress(edit harmless, "magnet", :unclear)
  expect broken_by("cora", harmless, db => try_magnet_again(edit db)) == ""
  close(edit harmless, by_report: false)
  expect broken_by("cora", harmless, db => set_progress(edit db, "magnet", :gave(1)))
    == "no test is started on a closed specimen, or once it's retired"
}

const first_attempt = UnclearAttempt { id: "first", was_started: false }

fn try_magnet_again(edit db: State, earlier: List<UnclearAttempt> = [first_attempt]) {
  db.trials.put(("cube", "magnet"), Trial { id: "second", progress: :gave(1), earlier })
  add_entry(edit db, "cora", :entered("magnet", "Yes"))
}

fn strike_out_magnet(edit db: State, left: Trial?) {
  key: (Text, Text) = ("cube", "magnet")
  if left is some(trial) { db.trials.put(key, trial) } else { db.trials.remove(key) }
  add_entry(edit db, "cora", :struck_out("magnet"))
}

test "only striking out takes an attempt away, and then just the latest" {
  rule = "only striking out takes an attempt away, and then just the latest"
  var once = sample_state()
  set_progress(edit once, "magnet", :unclear)
  expect broken_by("cora", once, db => strike_out_magnet(edit db, none)) == ""
  for wrong in [List<UnclearAttempt>(), [UnclearAttempt { ..first_attempt, was_started: true }]] {
    expect broken_by("cora", once, db => try_magnet_again(edit db, wrong)) == rule
  }

  var twice = copy once
  try_magnet_again(edit twice)
  first = Trial { id: "first", progress: :unclear }
  expect broken_by("cora", twice, db => strike_out_magnet(edit db, first)) == ""
  for wrong in [
    none,
    some(Trial { ..first, id: "second" }),
    some(Trial { ..first, progress: :gave(2) }),
    some(Trial { ..first, was_started: true }),
  ] {
    expect broken_by("cora", twice, db => strike_out_magnet(edit db, wrong)) == rule
  }

  expect rule == broken_by("cora", twice, db => {
    strike_out_magnet(edit db, first)
    set_stance(edit db, :asked, test_id: "magnet")
  })
}

test "a second attempt isn't told as a correction of the first" {
  var before = sample_state()
  set_progress(edit before, "magnet", :unclear)
  expect "each change to a specimen has an entry that says what it was"
    == broken_by("cora", before, db => {
      try_magnet_again(edit db)
      retell(edit db, "cora", :corrected("magnet", "No clear result", "Yes"))
    })
}

test "an attempt only counts as started if it was" {
  var before = sample_state()
  if each(true, false) { set_progress(edit before, "magnet", :gave(1)) }
  expect "an attempt only counts as started if it was" == broken_by("cora", before, db => {
    set_progress(edit db, "magnet", :unclear, was_started: true)
  })
}

fn add_entry(edit db: State, author_id: Str, event: Event, at: Moment = now) {
  entry = Entry { at, author_id, event }
  db.history.put(("cube", "{db.history.size()}"), Private("ann", entry))
}

test "the history is complete, and is never rewritten" {
  rule = "the history is complete, and is never rewritten"
  expect broken_by("cora", with_stance(:asked), db => db.history.remove(("cube", "0"))) == rule
  expect rule == broken_by("cora", sample_state(), db => {
    if each(true, false) {
      set_stance(edit db, :asked)
    } else {
      set_progress(edit db, "magnet", :unclear)
    }

    db.history.remove(("cube", "0"))
  })
}

fn close(edit db: State, by_report: Bool) {
  if by_report {
    write_report(edit db, none, [])
  } else {
    db.withdrawals.put("cube", now)
    db.withdrawal_counts.put("cube", db.times_withdrawn("cube") + 1)
    add_entry(edit db, "ann", :withdrawn)
  }
}

test "each withdrawal raises its specimen's count, which never goes down" {
  rule = "each withdrawal raises its specimen's count, which never goes down"
  expect rule == broken_by("ann", sample_state(), db => {
    close(edit db, false)
    db.withdrawal_counts.remove("cube")
  })

  var withdrawn = sample_state()
  close(edit withdrawn, false)
  expect broken_by("ann", withdrawn, db => db.withdrawal_counts.put("cube", 2)) == ""
  expect broken_by("ann", withdrawn, db => db.withdrawal_counts.remove("cube")) == rule
}

test "only a curator reports, and only the owner withdraws" {
  for (by_report, right, wrong) in [(true, "cora", "ann"), (false, "ann", "cora")] {
    expect broken_by(right, sample_state(), db => close(edit db, by_report)) == ""
    expect broken_by(wrong, sample_state(), db => close(edit db, by_report))
      == "only a curator reports, and only the owner withdraws"
  }
}

type Obstacle = report | withdrawal | retirement

// This leaves any permission in place, so that only the obstacle itself can stop a change.
fn obstruct(edit db: State, obstacle: Obstacle) {
  match obstacle {
    :report => close(edit db, by_report: true)
    :withdrawal => close(edit db, false)
    :retirement => set_retired(edit db, true, revision: 1)
  }
}

test "no test is started on a closed specimen, or once it's retired" {
  var before = with_stance(:allowed)
  obstruct(edit before, each(:report, :withdrawal, :retirement))
  expect broken_by("cora", before, db => scratch(edit db))
    == "no test is started on a closed specimen, or once it's retired"
}

test "only a test that could be tried is asked for or allowed" {
  rule = "only a test that could be tried is asked for or allowed"
  (user, stance) = each(("cora", Stance.asked), ("ann", Stance.allowed))
  for obstacle in Obstacle.all {
    var before = sample_state()
    obstruct(edit before, obstacle)
    expect broken_by(user, before, db => set_stance(edit db, stance)) == rule
  }

  for (progress, expected) in [
    (Progress.unclear, ""),
    (Progress.under_way, rule),
    (Progress.gave(1), rule),
  ] {
    var before = sample_state()
    scratch(edit before, progress)
    expect broken_by(user, before, db => set_stance(edit db, stance)) == expected
  }
}

test "a result or a correction ends any permission for that test" {
  var before = sample_state()
  scratch(edit before, :unclear)
  set_stance(edit before, each(:asked, :allowed))
  expect broken_by("cora", before, db => scratch(edit db, :gave(1))) == ""
  expect broken_by("cora", before, db => set_progress(edit db, "scratch", :gave(1)))
    == "a result or a correction ends any permission for that test"
}

test "a report or a withdrawal ends the specimen's requests and permissions" {
  (by_report, user) = each((true, "cora"), (false, "ann"))
  before = with_stance(each(:asked, :allowed))
  expect broken_by(user, before, db => close(edit db, by_report))
    == "a report or a withdrawal ends the specimen's requests and permissions"
  expect broken_by(user, with_stance(:refused), db => close(edit db, by_report)) == ""
  expect "" == broken_by(user, before, db => {
    close(edit db, by_report)
    set_stance(edit db, :ended)
  })
}

test "a history or a report belongs to its specimen's owner" {
  rule = "a history or a report belongs to its specimen's owner"
  entry = Private("bo", Entry { at: now, author_id: "cora", event: :reopened })
  expect broken_by("cora", sample_state(), db => db.history.put(("cube", "0"), entry)) == rule
  report = Private("bo", Report { mineral: none, remarks: "", possible: [] })
  expect broken_by("cora", sample_state(), db => db.reports.put("cube", report)) == rule
}

fn write_report(edit db: State, mineral: Text?, possible: List<Text>) {
  report = Report { mineral, remarks: "", possible }
  db.reports.put("cube", Private("ann", report))
  add_entry(edit db, "cora", :reported(report))
}

// The cube is pulled by a magnet. That fits Iron, rules out Lead, and the table is blank for Tin.
fn narrowed_down() -> State {
  var db = sample_state(), no_pull = Map<Text, List<Int>>()
  add_iron(edit db, 1)
  no_pull["magnet"] = [2]
  db.minerals.put("lead", Mineral { id: "lead", name: "Lead", cells: no_pull })
  db.minerals.put("tin", Mineral { id: "tin", name: "Tin", cells: Map() })
  set_progress(edit db, "magnet", :gave(1))
  db
}

test "a report names a remaining candidate or none, once no test is under way" {
  (rule, before) =
    ("a report names a remaining candidate or none, once no test is under way", narrowed_down())
  for mineral in [none, some("Iron"), some("Tin")] {
    expect broken_by("cora", before, db => write_report(edit db, mineral, ["Iron", "Tin"])) == ""
  }

  expect broken_by("cora", before, db => write_report(edit db, each("Lead", "Gold"), [
    "Iron", "Tin",
  ])) == rule
  expect broken_by("cora", before, db => write_report(edit db, "Lead", ["Iron", "Lead", "Tin"]))
    == rule
  expect broken_by("cora", before, db => write_report(edit db, "Iron", ["Iron"])) == rule

  var busy = copy before, withdrawn = copy before
  scratch(edit busy)
  close(edit withdrawn, false)
  for unready in [busy, withdrawn] {
    expect broken_by("cora", unready, db => write_report(edit db, none, ["Iron", "Tin"])) == rule
  }
}

test "a report stays as written, and freezes its results" {
  var before = narrowed_down()
  write_report(edit before, "Iron", ["Iron", "Tin"])
  expect broken_by("cora", before, db => db.minerals.remove("iron")) == ""
  expect "" == broken_by("cora", before, db => {
    db.reports.remove("cube")
    add_entry(edit db, "cora", :reopened)
  })

  expect broken_by("cora", before, db => write_report(edit db, "Tin", ["Iron", "Tin"]))
    == "a report stays as written"

  rule = "a specimen's results don't change while it has a report"
  expect broken_by("cora", before, db => set_progress(edit db, "magnet", each(:gave(2), :unclear)))
    == rule
  expect broken_by("cora", before, db => db.trials.remove(("cube", "magnet"))) == rule
  expect rule == broken_by("cora", narrowed_down(), db => {
    write_report(edit db, "Iron", ["Iron", "Tin"])
    set_progress(edit db, "magnet", :gave(2))
  })
}

test "an entry has the time, and names the owner or the curator who made it" {
  rule = "an entry has the time, and names the owner or the curator who made it"
  for (user, author, at, expected) in [
    ("ann", "ann", now, ""),
    ("cora", "cora", now, ""),
    ("cora", "ann", now, rule),
    ("bo", "bo", now, rule),
    ("ann", "ann", now - 1s, rule),
  ] {
    expect broken_by(user, sample_state(), db => add_entry(edit db, author, :message("Hi"), at))
      == expected
  }
}

// Replaces what the latest entry says.
fn retell(edit db: State, author_id: Str, event: Event) {
  db.history.remove(("cube", "{db.history.size() - 1}"))
  add_entry(edit db, author_id, event)
}

test "each change to a specimen has an entry that says what it was" {
  (rule, before) = ("each change to a specimen has an entry that says what it was", sample_state())
  for wrong in [
    Event.message("Hi"),
    :refused("scratch"),
    :allowed(Terms { name: "scratch", mark: "A dot" }),
  ] {
    expect rule == broken_by("ann", before, db => {
      set_stance(edit db, :allowed)
      retell(edit db, "ann", wrong)
    })
  }

  for wrong in [Event.entered("magnet", "No"), :entered("scratch", "Yes"), :started("magnet")] {
    expect rule == broken_by("cora", before, db => {
      set_progress(edit db, "magnet", :gave(1))
      retell(edit db, "cora", wrong)
    })
  }

  for wrong in [Event.entered("magnet", "No"), :corrected("magnet", "No", "Yes")] {
    expect rule == broken_by("cora", narrowed_down(), db => {
      set_progress(edit db, "magnet", :gave(2))
      retell(edit db, "cora", wrong)
    })
  }

  (by_report, user) = each((true, "cora"), (false, "ann"))
  expect rule == broken_by(user, before, db => {
    close(edit db, by_report)
    retell(edit db, user, :reported(Report { mineral: "Gold", remarks: "", possible: [] }))
  })

  var closed = copy before
  close(edit closed, by_report)
  expect rule == broken_by(user, closed, db => {
    db.reports.remove("cube")
    db.withdrawals.remove("cube")
  })

  expect broken_by("ann", before, db => db.specimens.put("die", specimen_of("ann", "Die"))) == rule
}

test "an entry only tells of what happened" {
  event = each(
    Event.registered,
    :asked("scratch"),
    :asked_together([NamedTest { id: "scratch", name: "scratch" }]),
    :allowed(Terms { name: "scratch", mark: "A line" }),
    :allowed_plan([Terms { name: "scratch", mark: "A line" }], 1),
    :refused("scratch"),
    :took_back_plan([NamedTest { id: "scratch", name: "scratch" }]),
    :started("scratch"),
    :entered("magnet", "Yes"),
    :corrected("magnet", "No", "Yes"),
    :struck_out("scratch"),
    :reported(Report { mineral: none, remarks: "", possible: [] }),
    :withdrawn,
    :reopened,
  )

  expect broken_by("cora", narrowed_down(), db => add_entry(edit db, "cora", event))
    == "an entry only tells of what happened"
}
