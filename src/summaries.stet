// How far each specimen has got, for the first screen.
import server/backend { Now, Request, User }
import ./access { Visible }
import ./account
import ./consent { Standing }
import ./evidence
import ./examination
import ./history { Latest }
import ./narrowing
import ./readiness
import ./reference { Mineral, Test }
import ./specimens
import ./state { State, database }
import ./trials

// These are in the order that a curator should attend to them.
pub type Stage = under_way | allowed | new | examining | asked | reported | withdrawn

// A curator is sent one for every specimen, so it has only what the first screen shows.
pub data Summary {
  key id: Text,
  name: Text,
  label: Text,
  photo_id: Text?,
  owner_name: Text,
  is_mine: Bool,
  reported_as: Text?,
  stage: Stage,
  possible: Int,
  mineral_count: Int,
  latest: Latest,
}

// The accounts aren't part of the State, so this has to read that for itself.
export query list(user: User, now: Now, request: Request) -> List<Summary> {
  accounts = database.members()
  database.read(request, db => of(user, now, db, id => accounts.get(id)?.disabled == true))
}

pub fn of(user: User, now: Moment, db: State, is_locked_out: fn(Str) -> Bool) -> List<Summary> {
  claim succeeds and every summary in result {
    summary.possible == evidence.possible_minerals(db, summary.id).size
      and summary.mineral_count == db.minerals.size()
  }

  claim if succeeds {
    every summary in result {
      db.specimens.row(summary.id) is some(row) and (row.owner == user.id or user.role > 0)
    }
  }

  (minerals, tests) = (db.minerals.all().values(), db.tests.all().values())
  access.specimens(db, user).map(specimen => Summary {
    id: specimen.id,
    name: access.read_specimen(db, user, specimen, saved => Text(saved.description.name)),
    label: specimens.label_for(specimen.id),
    photo_id: access.read_specimen(db, user, specimen, saved => saved.photo?.id),
    owner_name: account.name_of(db, specimen.owner_id),
    is_mine: specimen.is_mine,
    reported_as: access.read_report(db, user, specimen, report => copy report.mineral) else none,
    stage: stage(db, specimen, minerals, tests, now, is_locked_out),
    possible: count_candidates(db, specimen, minerals),
    mineral_count: minerals.size,
    latest: history.latest(db, user, specimen),
  })
}

fn count_candidates(db: State, specimen: Visible, minerals: [Mineral]) -> Size {
  proved require identical(minerals, evidence.saved_minerals(db))
  claim result == evidence.possible_minerals(db, specimen.id).size

  found = examination.findings(db, specimen)
  proof evidence.narrowed_by(db, specimen.id, minerals, found)
  narrowing.count_candidates(minerals, found)
}

fn stage(
  db: State,
  specimen: Visible,
  minerals: [Mineral],
  tests: [Test],
  now: Moment,
  is_locked_out: fn(Str) -> Bool,
) -> Stage {
  proved require identical(minerals, evidence.saved_minerals(db))
  proved require identical(tests, evidence.saved_tests(db))

  if db.withdrawals.has(specimen.id) { return :withdrawn }
  if db.reports.has(specimen.id) { return :reported }

  // What matters most to an owner is that there's a question for them.
  open = standings(db, specimen, tests, now)
  if specimen.is_mine and open.has(:asked) { return :asked }
  if examination.has_test_under_way(db, specimen) { return :under_way }
  has_turn = open.any(standing => standing is :allowed(_))
    or (open.any(standing => standing is :planned(_))
      and readiness.has_next_turn(db, specimen, minerals, tests, now))
  if has_turn and not is_locked_out(specimen.owner_id) { return :allowed }
  if open.has(:asked) { return :asked }
  if db.trials.count_under(specimen.id) == 0 { :new } else { :examining }
}

// Where each test that could still be tried stands with the owner.
fn standings(db: State, specimen: Visible, tests: [Test], now: Moment) -> List<Standing> {
  tests.filter_map(test => {
    if not db.consents.has((specimen.id, test.id)) { return none }
    if readiness.obstacle(db, specimen.id, test.id) is not none { return none }
    readiness.standing(db, specimen.id, test, now)
  })
}
