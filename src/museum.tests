// The helpers that scenes share. A `Museum` edits the table, and a `Visit` follows one specimen.
// Minerals, tests and results all go by their names.
//
// Most scenes start from this small museum. A dash is a blank.
//
//                Luster           Magnet    Streak (marks)   Acid (marks)
//     Calcite    Glassy           No pull   White            Fizz
//     Hematite   Metallic, Dull   -         Red              No fizz
//     Magnetite  Metallic         Pulls     Black            No fizz
//     Pyrite     Metallic         No pull   Black            No fizz
//     Quartz     Glassy           No pull   -                No fizz
import calls { Edit, ExportCall, Seen }
import test_tabs { BrowserTab }
import server/scenarios { TestClient }
import ../share/test_details { Damage, TestDetails, details_of }
import ./account { joined, signed_in }
import ./closing { ShownReport }
import ./consent { Standing }
import ./examination { Shortlist }
import ./history
import ./merging { Merge }
import ./mineral_tests { details }
import ./minerals { Cell, ListedMineral, MineralDetails }
import ./permissions
import ./plans { Proposal }
import ./prospects { Prospect }
import ./records { Description }
import ./reference { Name, Test }
import ./sample_table
import ./slots { Slot }
import ./specimens { Overview }
import ./trials

// ## The table

// The curator is the admin.
pub data Museum { curator: TestClient }

pub fn small_museum() -> Museum {
  curator = signed_in("admin")
  ids = [
    details("Luster", none, ["Metallic", "Glassy", "Dull"]),
    details("Magnet", none, ["Pulls", "No pull"]),
    details("Streak", "A worn corner", ["White", "Red", "Black"]),
    details("Acid", "A dull spot", ["Fizz", "No fizz"]),
  ].map(test => curator.send(Server.mineral_tests.add(test)))

  add_mineral(curator, "Quartz", ids, [[2], [2], [], [2]])
  add_mineral(curator, "Calcite", ids, [[2], [2], [1], [1]])
  add_mineral(curator, "Hematite", ids, [[1, 3], [], [2], [2]])
  add_mineral(curator, "Magnetite", ids, [[1], [1], [3], [2]])
  add_mineral(curator, "Pyrite", ids, [[1], [2], [3], [2]])
  Museum { curator }
}

// The app's sample table, which has 24 minerals.
pub fn sample_museum() -> Museum {
  curator = signed_in("admin")
  curator.send(Server.sample_table.load())
  Museum { curator }
}

fn add_mineral(curator: TestClient, name: Str, test_ids: [Text], row: [List<Int>]) {
  cells = List.filled_by(row.size, i => Cell { test_id: test_ids[i], outcome_ids: row[i] })
  _ = curator.send(Server.minerals.add(MineralDetails { name, caption: "", cells }))
}

pub fn Museum.named(self, name: Str) -> Test {
  listed = @curator.send(Server.mineral_tests.list())
  listed.first_where(it => it.terms.name == name) else panic("there's no such test")
}

pub fn Museum.id_of(self, name: Str) -> Text { @named(name).id }

// It's none for "No clear result".
pub fn Museum.outcome_id(self, test: Str, result: Str) -> Int? {
  if result == "No clear result" { return none }
  outcome =
    @named(test).outcomes.first_where(it => it.label == result) else panic("it isn't listed")
  outcome.id
}

pub fn Museum.edit_test(self, test: Str, change: fn(edit TestDetails)) {
  saved = @named(test)
  var edited = details_of(saved)
  change(edit edited)
  _ = @curator.send(Server.mineral_tests.update(saved.id, Edit.of(details_of(saved), edited)))
}

// Makes a test leave this mark, or calls it harmless.
pub fn Museum.set_mark(self, test: Str, mark: Str?) {
  @edit_test(test, it => it.damage = mark.map(words => Damage { mark: words }))
}

pub fn Museum.rename_result(self, test: Str, from: Str, to: Str) {
  @edit_test(
    test,
    it => for edit outcome in it.outcomes {
      if outcome.label == from { outcome.label = to }
    },
  )
}

pub fn Museum.set_retired(self, test: Str, is_retired: Bool) {
  @curator.send(Server.mineral_tests.set_retired(@id_of(test), is_retired))
}

pub fn Museum.retire_and_bring_back(self, test: Str) {
  for is_retired in [true, false] { @set_retired(test, is_retired) }
}

pub fn Museum.table(self) -> List<ListedMineral> { @curator.send(Server.minerals.list()) }

pub fn Museum.mineral(self, name: Str) -> ListedMineral {
  @table().first_where(it => it.details.name == name) else panic("there's no such mineral")
}

// A mineral's caption, color and cells. A result that was saved twice would be listed twice.
pub fn Museum.row(self, name: Str) -> Text {
  (details, tests) = (@mineral(name).details, @curator.send(Server.mineral_tests.list()))
  cells = List.filled_by(tests.size, i => {
    labels = details.cells[i].outcome_ids.sorted().map(id => tests[i].label_of(id))
    if labels.is_empty() { "-" } else { labels.join("/") }
  })

  "{details.caption}, {details.color.name}: {cells.join(", ")}"
}

pub fn Museum.set_cell(self, mineral: Str, test: Str, results: [Str]) {
  (saved, column) = (@mineral(mineral), @named(test))
  var edited = copy saved.details
  for edit cell in edited.cells {
    if cell.test_id == column.id {
      cell.outcome_ids = column.outcomes.filter(it => results.has(it.label)).map(it => it.id)
    }
  }

  _ = @curator.send(Server.minerals.update(saved.id, Edit.of(saved.details, edited)))
}

pub fn Museum.remove(self, mineral: Str) {
  @curator.send(Server.minerals.remove(Seen.of(@mineral(mineral))))
}

// The merge as the curator would see it now.
pub fn Museum.preview(self, goes: Str, stays: Str) -> Seen<Merge> {
  Seen.of(@curator.send(Server.merging.preview(@mineral(goes).id, @mineral(stays).id)))
}

pub fn Museum.merge(self, goes: Str, stays: Str, name: Name? = none) {
  @curator.send(Server.merging.merge(@preview(goes, stays), name))
}

// ## One specimen
// The owner or the curator acts, as the step calls for, on what their screen would show now.

// Returns the new specimen's id, for a scene that needs no table.
pub fn registered(owner: TestClient, name: Str) -> Text {
  owner.send(Server.specimens.register(Description { name }))
}

pub data Visit { museum: Museum, owner: TestClient, id: Text }

pub fn Museum.visit(self, owner: TestClient, name: Str) -> Visit {
  Visit { museum: self, id: registered(owner, name), owner }
}

// Ann joins, and registers a cube.
pub fn Visit.new(museum: Museum) -> Visit { museum.visit(joined("ann"), "Cube") }

// With the sample table, Ann has allowed Streak and then Cleavage. Galena and Gold are left, and
// Streak is next.
pub fn at_streak() -> Visit {
  visit = Visit(sample_museum())
  visit.allow_plan(["Streak", "Cleavage"])
  visit.observe([("Luster", "Metallic"), ("Heft", "Very heavy")])
  visit
}

pub fn Visit.page(self, viewer: TestClient) -> BrowserTab { viewer.open_tab("/specimens/{@id}") }

// The owner's page and the curator's.
pub fn Visit.pages(self) -> List<BrowserTab> {
  [@owner, @museum.curator].map(viewer => @page(viewer))
}

pub fn Visit.overview(self) -> Overview { @owner.send(Server.specimens.one(@id)) }

// Its results, and how many candidates they leave.
pub fn Visit.results(self) -> (Text, Int) {
  exam = @owner.send(Server.examination.of(@id))
  (exam.steps.map(it => "{it.slot.terms.name}: {it.result}").join(", "), exam.candidates.size)
}

// The names of its candidates.
pub fn Visit.possible(self) -> Text {
  @owner.send(Server.examination.of(@id)).candidates.map(it => it.name).join(", ")
}

// What its history says, with the newest first.
pub fn Visit.told(self) -> List<Text> {
  @owner.send(Server.history.list(@id)).map(line => line.summary)
}

pub fn Visit.prospect(self, test: Str) -> Prospect {
  untried = @owner.send(Server.prospects.list(@id))
  untried.first_where(it => it.slot.terms.name == test) else panic("it isn't offered")
}

pub fn Visit.standing(self, test: Str) -> Standing { @prospect(test).standing }

pub fn Visit.proposal(self, tests: [Str]) -> Proposal {
  @owner.send(Server.plans.propose(@id, tests.map(test => @museum.id_of(test))))
}

pub fn Visit.slot(self, test: Str) -> Seen<Slot> {
  tried = @museum.curator.send(Server.examination.of(@id)).steps.map(it => it.slot)
  untried = @museum.curator.send(Server.prospects.list(@id)).map(it => it.slot)
  Seen.of((tried + untried).first_where(it => it.terms.name == test) else panic("it isn't shown"))
}

pub fn Visit.shortlist(self) -> Seen<Shortlist> {
  Seen.of(@museum.curator.send(Server.examination.of(@id)).shortlist)
}

// ### What the owner does

pub fn Visit.allow(self, test: Str) {
  @owner.send(Server.permissions.allow(Seen.of(@prospect(test).offer)))
}

pub fn Visit.allow_plan(self, tests: [Str]) {
  @owner.send(Server.plans.allow(Seen.of(@proposal(tests))))
}

pub fn Visit.refuse(self, test: Str) {
  _ = @owner.send(Server.permissions.refuse(@id, @museum.id_of(test)))
}

// Returns the tests that it was too late for.
pub fn Visit.take_plan_back(self, shown: [Str]) -> List<Text> {
  @owner.send(Server.plans.take_back(@id, shown.map(test => @museum.id_of(test))))
}

pub fn Visit.withdraw(self) { _ = @owner.send(Server.closing.withdraw(@id)) }

pub fn Visit.submit_again(self) {
  @owner.send(Server.closing.resubmit(@id, @overview().times_withdrawn))
}

// ### What the curator does

pub fn Visit.ask(self, test: Str) {
  @museum.curator.send(Server.permissions.ask(@id, @museum.id_of(test)))
}

pub fn Visit.ask_together(self, tests: [Str]) {
  test_ids = tests.map(test => @museum.id_of(test))
  @museum.curator.send(Server.permissions.ask_together(@id, test_ids))
}

pub fn Visit.start(self, test: Str) { @museum.curator.send(Server.trials.start(@slot(test))) }

// Why Start is refused.
pub fn Visit.why_not(self, test: Str) -> Text {
  @start(test) catch calls.CallError(refusal) { return refusal.message }
  "It was started."
}

// This and `reporting` give the call, for a scene that sends it later or as someone else.
pub fn Visit.entering(self, test: Str, result: Str) -> ExportCall<()> {
  Server.trials.enter_result(@slot(test), @museum.outcome_id(test, result))
}

pub fn Visit.enter(self, test: Str, result: Str) { @museum.curator.send(@entering(test, result)) }

pub fn Visit.observe(self, observed: [(Str, Str)]) {
  for (test, result) in observed { @enter(test, result) }
}

// Starts a test that's allowed, and enters its result.
pub fn Visit.attempt(self, test: Str, result: Str) {
  @start(test)
  @enter(test, result)
}

pub fn Visit.allow_and_attempt(self, test: Str, result: Str) {
  @allow(test)
  @attempt(test, result)
}

pub fn Visit.strike_out(self, test: Str) {
  @museum.curator.send(Server.trials.strike_out(@slot(test)))
}

pub fn Visit.reporting(self, mineral: Text?, remarks: Str = "") -> ExportCall<()> {
  Server.closing.report(@shortlist(), mineral, remarks)
}

pub fn Visit.report(self, mineral: Text?) { @museum.curator.send(@reporting(mineral)) }

pub fn Visit.reopen(self) {
  shown = ShownReport { specimen_id: @id, report_id: @overview().report?.id }
  @museum.curator.send(Server.closing.reopen(Seen.of(shown)))
}

// Lets this much time pass while the server is down. Ann and the curator then sign in again.
pub fn Visit.come_back_after(edit self, time: Duration) {
  scenarios.kill()
  scenarios.wait(time)
  scenarios.start([])
  (@museum.curator, @owner) = (signed_in("admin"), signed_in("ann"))
}
