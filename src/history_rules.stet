// The conditions that `State.rules` puts on the history. Each change has an entry that tells of it,
// and each entry but a message tells of a change.
import server/private_rows { Private, read_as }
import ./consent { Consent }
import ./records { Event, Plan, Progress, Report, Trial }
import ./reference { Terms, Test }
import ./rule_facts { is_new_attempt, is_striking_out }
import ./state { State }

pub fn only_grows(before: State, after: State) -> Bool {
  after.history.all_old_rows(before.history, _ => false)
    and after.trials.all_changes(before.trials, (key, _, _) => adds_entry(before, after, key.0))
    and after.consents.all_changes(before.consents, (key, _, _) => adds_entry(before, after, key.0))
}

fn adds_entry(before: State, after: State, specimen_id: Str) -> Bool {
  after.history.count_under(specimen_id) > before.history.count_under(specimen_id)
}

pub fn is_signed(before: State, after: State, user_id: Str, is_curator: Bool, now: Moment) -> Bool {
  after.history.all_changes(before.history, (_, _, row) => {
    stored = row else return true
    entry = stored.read(read_as(stored.owner)) else return false
    entry.author_id == user_id and entry.at == now and (is_curator or stored.owner == user_id)
  })
}

// A permission that ends has no entry of its own, since whatever ended it has one.
pub fn tells_of_each_change(before: State, after: State) -> Bool {
  after.specimens.all_changes(before.specimens, (id, old_row, _) => {
    old_row is not none or adds_event(before, after, id, event => event is :registered)
  })
    and after.consents.all_changes(before.consents, (key, _, word) => {
      word?.stance == :ended
        or adds_event(before, after, key.0, event => tells_of_word(event, after, key.1, word))
    })
    and after.trials.all_changes(before.trials, (key, old_trial, new_trial) => {
      adds_event(
        before,
        after,
        key.0,
        event => tells_of_trial(event, after, key.1, old_trial, new_trial),
      )
    })
    and after.reports.all_changes(before.reports, (id, _, row) => {
      adds_event(before, after, id, event => tells_of_report(event, row))
    })
    and after.withdrawals.all_changes(before.withdrawals, (id, _, withdrawal) => {
      adds_event(before, after, id, event => if withdrawal is none {
        event is :reopened
      } else {
        event is :withdrawn
      })
    })
}

// A plan that goes has no entry of its own either.
pub fn tells_of_each_plan(before: State, after: State) -> Bool {
  after.plans.all_changes(before.plans, (id, old_plan, new_plan) => {
    plan = new_plan else return true
    only_drops_answered(before, after, id, old_plan, plan)
      or adds_event(before, after, id, event => event is :allowed_plan(_, _))
  })
}

// The plan is as it was, in the same order, but for tests that have a new answer of their own.
fn only_drops_answered(before: State, after: State, id: Str, old_plan: Plan?, plan: Plan) -> Bool {
  earlier = old_plan else return false
  kept = earlier.test_ids.filter(test_id => {
    after.consents.get((id, test_id)) == before.consents.get((id, test_id))
  })

  plan == Plan { ..earlier, test_ids: kept }
}

fn adds_event(before: State, after: State, specimen_id: Str, is_wanted: fn(Event) -> Bool) -> Bool {
  not after.history.all_changes(before.history, (key, _, row) => {
    not (key.0 == specimen_id
      and row is some(stored)
      and stored.read(read_as(stored.owner)) is some(entry)
      and is_wanted(entry.event))
  })
}

pub fn tells_only_of_changes(before: State, after: State) -> Bool {
  after.history.all_changes(before.history, (key, _, row) => {
    stored = row else return true
    stored.read(read_as(stored.owner)) is some(entry)
      and did_happen(before, after, key.0, entry.event)
  })
}

fn did_happen(before: State, after: State, id: Str, event: Event) -> Bool {
  match event {
    :message(_) => true
    :registered => not before.specimens.has(id) and after.specimens.has(id)
    :asked(_) | :allowed(_) | :refused(_) => not after.consents.all_changes(
      before.consents,
      (key, _, word) => {
        not (key.0 == id and tells_of_word(event, after, key.1, word))
      },
    )
    :asked_together(tests) =>
      tests.all(test => gives_word(before, after, (id, test.id), :asked(test.name)))
    :allowed_plan(tests, figure) => after.plans.get(id) is some(plan)
      and tells_of_plan(tests, figure, after, plan)
      and plan.test_ids.all(test_id => gives_word(before, after, (id, test_id), event))
    :took_back_plan(tests) => not after.plans.has(id)
      and tests.all(test => gives_word(before, after, (id, test.id), :refused(test.name)))
    :started(_) | :entered(_, _) | :corrected(_, _, _) | :struck_out(_) =>
      not after.trials.all_changes(before.trials, (key, old_trial, new_trial) => {
        not (key.0 == id and tells_of_trial(event, after, key.1, old_trial, new_trial))
      })
    :reported(_) => not before.reports.has(id) and tells_of_report(event, after.reports.get(id))
    :withdrawn => not before.withdrawals.has(id) and after.withdrawals.has(id)
    :reopened => (before.reports.has(id) and not after.reports.has(id))
      or (before.withdrawals.has(id) and not after.withdrawals.has(id))
  }
}

// The change gives this test a new word, of which the event tells.
fn gives_word(before: State, after: State, key: (Text, Text), event: Event) -> Bool {
  word = after.consents.get(key)
  word != before.consents.get(key) and tells_of_word(event, after, key.1, word)
}

fn tells_of_plan(told: [Terms], figure: Int?, db: State, plan: Plan) -> Bool {
  figure == plan.figure
    and told.map(terms => some(terms)) == plan.test_ids.map(id => db.tests.get(id)?.terms)
}

fn tells_of_report(event: Event, row: Private<Report>?) -> Bool {
  stored = row else return event is :reopened
  event is :reported(told) and stored.read(read_as(stored.owner)) is some(report) and told == report
}

fn tells_of_word(event: Event, db: State, test_id: Str, word: Consent?) -> Bool {
  test = db.tests.get(test_id) else return false
  match event {
    :asked(name) => word?.stance == :asked and name == test.terms.name
    :asked_together(tests) => word?.stance == :asked and tests.any(it => it.id == test_id)
    :allowed(terms) =>
      word?.stance == :allowed and word?.is_planned == false and terms == test.terms
    :allowed_plan(tests, _) =>
      word?.stance == :allowed and word?.is_planned == true and tests.has(test.terms)
    :took_back_plan(tests) => word?.stance == :refused and tests.any(it => it.id == test_id)
    :refused(name) => word?.stance == :refused and name == test.terms.name
    else => false
  }
}

fn tells_of_trial(
  event: Event,
  db: State,
  test_id: Str,
  old_trial: Trial?,
  new_trial: Trial?,
) -> Bool {
  test = db.tests.get(test_id) else return false
  (was, progress) = (old_trial?.progress, new_trial?.progress)
  if is_striking_out(old_trial, new_trial) { return event == :struck_out(test.terms.name) }
  is_first_result = was == :under_way or is_new_attempt(old_trial, new_trial)
  match event {
    :started(name) => name == test.terms.name and progress == :under_way
    :entered(name, words) =>
      name == test.terms.name and is_first_result and is_result(words, test, progress)
    :corrected(name, old_words, words) => name == test.terms.name
      and not is_first_result
      and is_result(old_words, test, was)
      and is_result(words, test, progress)
    else => false
  }
}

// It's for `State.invariants` to refuse a result that the test doesn't list.
fn is_result(words: Str, test: Test, progress: Progress?) -> Bool {
  match progress {
    some(:gave(id)) =>
      not test.lists(id) or test.outcomes.any(it => it.id == id and it.label == words)
    some(:unclear) => words == "No clear result"
    some(:under_way) | none => false
  }
}
