// What the server saves, and the rules that it follows. Rows are held in memory, and each change is
// synced to a log on disk before the reply is sent.
import server/attachments
import server/members
import server/private_rows { Private }
import server/saved_state
import server/store
import ./attempt_rules
import ./closing_rules
import ./consent { Consent }
import ./history_rules
import ./lasting_permission
import ./owner_rules
import ./permission_rules
import ./plan_rules
import ./records { Entry, Plan, Report, Specimen, Trial }
import ./reference { Mineral, Test }
import ./report_rules
import ./roles { Role }
import ./table_rules

// A form shows the message that follows each `where`.
pub type UserName = Text
  where not it.is_blank() and it.char_count() <= 100, "Enter a name of up to 100 characters."

pub type State {
  // By user id. Show these to others, and not email addresses.
  pub names: store.Table<Text, UserName> = store.Table(),
  pub usage: store.Table<Text, Usage> = store.Table(),       // by user id
  pub tests: store.Table<Text, Test> = store.Table(),        // by id
  pub minerals: store.Table<Text, Mineral> = store.Table(),  // by id

  // These go by the specimen's id.
  pub specimens: store.Table<Text, Private<Specimen>, store.InMemory, ByOwner> = store.Table(),
  pub reports: store.Table<Text, Private<Report>> = store.Table(),
  pub withdrawals: store.Table<Text, Moment> = store.Table(),
  pub withdrawal_counts: store.Table<Text, Int> = store.Table(),
  pub plans: store.Table<Text, Plan> = store.Table(),

  // These go by the specimen's id and the test's.
  pub consents: store.Table<(Text, Text), Consent> = store.Table(),
  pub trials: store.Table<(Text, Text), Trial, store.InMemory, ByResult> = store.Table(),

  // By the specimen's id and the entry's.
  pub history: store.Table<(Text, Text), Private<Entry>> = store.Table(),
}

// How many history entries a member has added in their current day.
pub data Usage { since: Moment, entries: Int = 0 }

pub data ByOwner { owner: store.Index<Text> }

pub ByOwner is store.Indexes<Text, Private<Specimen>> {
  fn add_keys(edit self, _id: Text, specimen: Private<Specimen>) { @owner.add(specimen.owner) }
}

// Its keys are a test's id and an outcome's.
pub data ByResult { result: store.Index<(Text, Int)> }

pub ByResult is store.Indexes<(Text, Text), Trial> {
  fn add_keys(edit self, key: (Text, Text), trial: Trial) {
    if trial.progress is :gave(outcome_id) { @result.add((key.1, outcome_id)) }
  }
}

pub State is store.Tables

pub const database = saved_state.Database<State>.new()

// Users sign in with an email address that they've shown is theirs. Their session is in a cookie.
pub const store_options: saved_state.Options = saved_state.Options {
  members: members.Options {
    token_transport: :cookie,
    names: :confirmed_emails,
    // This lets an admin who leaves be removed by another.
    top_role: Role.admin.rank(),
  },
  // Anyone can join, so these keep photos from filling the disk.
  files: attachments.Options { max_bytes_per_owner: 500_000_000, max_files_per_owner: 500 },
}

pub State is saved_state.Stored {
  keeps_members = true
  keeps_jobs = true
  keeps_files = true
  staff_role = Role.curator.rank()  // The lowest rank for an export that takes `Staff`.

  // This runs after every change, whichever mutation, job or sign-up made it. If a rule is broken,
  // nothing is saved. A `keeps_rule` is also proved of every such change, by the `proved require`
  // after it, while a `guard_rule` says why it isn't. The conditions are in the *_rules.stet files,
  // apart from the checks that the mutations make, so that a mistake in one is caught by the other.
  fn rules(before: State, after: State, edit tx: saved_state.Tx) {
    // A new table won't compile until it's listed here.
    State {
      names,
      trials,
      consents,
      usage: _,
      tests: _,
      minerals: _,
      specimens: _,
      history: _,
      reports: _,
      withdrawals: _,
      withdrawal_counts: _,
      plans: _,
    } = after

    is_curator = tx.role >= Role.curator.rank()

    // ## Names

    only_own_name = names.all_changes(before.names, (member_id, _, _) => member_id == tx.user_id)
    members_name_themselves =
      tx.keeps_rule("only a curator sets someone else's name", is_curator or only_own_name)
    proved require members_name_themselves

    // ## The table

    may_edit_table = is_curator or table_rules.leaves_table_alone(before, after)
    curators_edit_table = tx.keeps_rule("only a curator changes the table", may_edit_table)
    proved require curators_edit_table

    revisions_go_up = tx.keeps_rule(
      "a test is only reworded, retired or brought back by a new revision",
      table_rules.counts_revisions(before, after),
    )
    proved require revisions_go_up

    // This is only checked as it runs. `sample_table.load` saves the names that it reads from a
    // text file without testing them, so there's nothing to prove it from for that change.
    tx.guard_rule(
      "no result is given the name of an unclear attempt",
      table_rules.tells_results_from_unclear(before, after),
    )

    // ## Owners

    owners_keep_specimens = tx.keeps_rule(
      "a specimen stays its owner's, and only they edit it",
      owner_rules.only_owner_edits(before, after, tx.user_id),
    )
    proved require owners_keep_specimens

    records_are_owners = tx.keeps_rule(
      "a history or a report belongs to its specimen's owner",
      owner_rules.files_under_owner(before, after),
    )
    proved require records_are_owners

    // ## Permission

    owners_answer = tx.keeps_rule(
      "only the owner allows or refuses a test",
      permission_rules.only_owner_answers(before, after, tx.user_id, tx.now),
    )
    proved require owners_answer

    only_curators_ask =
      consents.all_changes(before.consents, (_, _, word) => is_curator or word?.stance != :asked)
    curators_ask = tx.keeps_rule("only a curator asks for permission", only_curators_ask)
    proved require curators_ask

    starts_use_permission = tx.keeps_rule(
      "starting a damaging test uses up a current permission",
      permission_rules.starts_with_permission(before, after, tx.now),
    )
    proved require starts_use_permission

    requests_wait = tx.keeps_rule(
      "only an answer, a correction, a report or a withdrawal ends a request",
      permission_rules.keeps_requests_waiting(before, after),
    )
    proved require requests_wait

    lockout_stops_starts = tx.keeps_rule(
      "no test is started while its owner is locked out",
      permission_rules.starts_only_while_owner_can_answer(before, after, tx.members),
    )
    proved require lockout_stops_starts

    questions_are_open = tx.keeps_rule(
      "only a test that could be tried is asked for or allowed",
      permission_rules.asks_and_allows_only_while_open(before, after),
    )
    proved require questions_are_open

    results_end_permissions = tx.keeps_rule(
      "a result or a correction ends any permission for that test",
      permission_rules.results_end_permissions(before, after),
    )
    proved require results_end_permissions

    // ## Plans

    owners_make_plans = tx.keeps_rule(
      "only the owner makes or changes a plan",
      plan_rules.only_owner_plans(before, after, tx.user_id),
    )
    proved require owners_make_plans

    plans_go_in_turn = tx.keeps_rule(
      "a planned test is only started when it's needed, in its turn",
      plan_rules.starts_only_in_turn(before, after, tx.now),
    )
    proved require plans_go_in_turn

    // ## Closing

    right_person_closes = tx.keeps_rule(
      "only a curator reports, and only the owner withdraws",
      closing_rules.closed_by_right_person(before, after, tx.user_id, is_curator),
    )
    proved require right_person_closes

    withdrawals_are_counted = tx.keeps_rule(
      "each withdrawal raises its specimen's count, which never goes down",
      closing_rules.counts_withdrawals(before, after),
    )
    proved require withdrawals_are_counted

    closing_stops_starts = tx.keeps_rule(
      "no test is started on a closed specimen, or once it's retired",
      closing_rules.starts_only_while_open(before, after),
    )
    proved require closing_stops_starts

    closing_ends_permissions = tx.keeps_rule(
      "a report or a withdrawal ends the specimen's requests and permissions",
      closing_rules.closing_ends_permissions(before, after),
    )
    proved require closing_ends_permissions

    // ## Reports

    reports_stay_as_written =
      tx.keeps_rule("a report stays as written", report_rules.stay_as_written(before, after))
    proved require reports_stay_as_written

    reports_follow_results = tx.keeps_rule(
      "a report names a remaining candidate or none, once no test is under way",
      report_rules.follow_from_results(before, after),
    )
    proved require reports_follow_results

    reports_freeze_results = tx.keeps_rule(
      "a specimen's results don't change while it has a report",
      report_rules.freeze_results(before, after),
    )
    proved require reports_freeze_results

    // ## Attempts

    starts_are_real = tx.keeps_rule(
      "an attempt only counts as started if it was",
      attempt_rules.notes_only_real_starts(before, after),
    )
    proved require starts_are_real

    only_curators = trials.all_changes(before.trials, (_, _, _) => is_curator)
    curators_run_tests =
      tx.keeps_rule("only a curator starts a test or enters a result", only_curators)
    proved require curators_run_tests

    no_attempt_is_lost = tx.keeps_rule(
      "only striking out takes an attempt away, and then just the latest",
      attempt_rules.keeps_other_attempts(before, after),
    )
    proved require no_attempt_is_lost

    // ## The history

    history_only_grows = tx.keeps_rule(
      "the history is complete, and is never rewritten",
      history_rules.only_grows(before, after),
    )
    proved require history_only_grows

    entries_are_signed = tx.keeps_rule(
      "an entry has the time, and names the owner or the curator who made it",
      history_rules.is_signed(before, after, tx.user_id, is_curator, tx.now),
    )
    proved require entries_are_signed

    changes_have_entries = tx.keeps_rule(
      "each change to a specimen has an entry that says what it was",
      history_rules.tells_of_each_change(before, after),
    )
    proved require changes_have_entries

    plans_match_entries = tx.keeps_rule(
      "a plan stays as its entry tells, but for tests that the owner takes out",
      history_rules.tells_of_each_plan(before, after),
    )
    proved require plans_match_entries

    entries_are_true = tx.keeps_rule(
      "an entry only tells of what happened",
      history_rules.tells_only_of_changes(before, after),
    )
    proved require entries_are_true

    // ## Harm that must never happen

    // These speak of every row, and not just those that changed, so they're proved and never run.
    if not tx.skips_proof {
      proved require if lasting_permission.hides_no_yes(before) {
        lasting_permission.hides_no_yes(after)
          and lasting_permission.revives_no_yes(before, after, tx.user_id, tx.now)
      }

      proved require if lasting_permission.hides_no_yes(before) {
        lasting_permission.revives_no_plan(before, after, tx.user_id, tx.now)
      }
    }
  }

  // These are also tested on all the rows when a new release starts.
  fn invariants(before: State, after: State, edit checks: saved_state.Checks) {
    State { tests, minerals, trials, .. } = after

    // The claims go by a test's own id, and the cells, answers and results by its key.
    ids_are_keys = tests.all_changes(before.tests, (id, _, test) => test is none or test?.id == id)
      and minerals.all_changes(before.minerals, (id, _, saved) => saved is none or saved?.id == id)
    checks.guard_rule("a test or a mineral is saved under its own id", ids_are_keys)

    cells_are_listed = minerals.all_changes(before.minerals, (_, _, saved) => {
      after.lists_all_results_of(saved else return true)
    })

    checks.guard_rule("the table only has results that their test lists", cells_are_listed)

    results_are_listed = trials.all_changes(before.trials, (key, _, trial) => {
      some(:gave(outcome_id)) = trial?.progress else return true
      after.lists_result(key.1, outcome_id)
    })

    checks.guard_rule("a specimen only has results that their test lists", results_are_listed)

    keeps_used_results = tests.all_changes(before.tests, (id, old_test, _) => {
      previous = old_test else return true
      previous.outcomes.all(it => after.lists_result(id, it.id) or not after.uses_result(id, it.id))
    })

    checks.guard_rule("a result that's in use stays listed", keeps_used_results)
  }
}

// A call that was sent before a withdrawal has a lower count than this. An earlier release's
// withdrawals weren't counted.
pub fn State.times_withdrawn(self, specimen_id: Str) -> Int {
  @withdrawal_counts.get(specimen_id) else 0
}

pub fn State.lists_result(self, test_id: Str, outcome_id: Int) -> Bool {
  @tests.get(test_id) is some(test) and test.lists(outcome_id)
}

pub fn State.lists_all_results_of(self, mineral: Mineral) -> Bool {
  mineral.cells.all((test_id, cell) => cell.all(outcome_id => @lists_result(test_id, outcome_id)))
}

pub fn State.mineral_with_result(self, test_id: Str, outcome_id: Int) -> Mineral? {
  @minerals.all().values().first_where(mineral => mineral.is_known_to_give(test_id, outcome_id))
}

pub fn State.has_specimen_with_result(self, test_id: Str, outcome_id: Int) -> Bool {
  @trials.count_by(it => it.result, (test_id, outcome_id)) > 0
}

fn State.uses_result(self, test_id: Str, outcome_id: Int) -> Bool {
  @mineral_with_result(test_id, outcome_id) is not none
    or @has_specimen_with_result(test_id, outcome_id)
}
