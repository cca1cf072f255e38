// Saves a new word on a test, and keeps the specimen's plan in step. Nothing else writes a Consent.
import server/backend { Tx }
import ./access { Visible }
import ./consent { Consent, Stance }
import ./evidence
import ./mineral_tests
import ./readiness
import ./records { Plan }
import ./reference { Test }
import ./state { State }

pub fn set(
  edit db: State,
  edit tx: Tx,
  key: (Text, Text),
  test: Test,
  stance: Stance,
  is_planned: Bool = false,
) {
  id = tx.new_id()
  latest = db.consents.get(key)
  if latest?.id == id { panic("an id is never given twice") }

  // A full server still lets a curator start a test, so it has to let the owner stop her.
  if latest?.stance == :allowed and stance != :allowed { tx.allow_when_full() }
  make_way(edit db, key, stance)
  db.consents.put(key, Consent { id, stance, test_revision: test.revision, at: tx.now, is_planned })
}

// Keeps the specimen's plan in step, just before a test's latest word is replaced.
fn make_way(edit db: State, key: (Text, Text), stance: Stance) {
  (specimen_id, test_id) = key
  plan = db.plans.get(specimen_id) else return
  if not plan.test_ids.has(test_id) { return }

  // The word that's going may be all that shows that the plan has ended.
  if readiness.is_plan_revised(db, specimen_id, plan) {
    db.plans.remove(specimen_id)
  } else if stance is :allowed | :refused {
    db.plans.put(specimen_id, Plan { ..plan, test_ids: plan.test_ids.filter(id => id != test_id) })
  }
}

// Gives the same word on several of a specimen's tests.
pub fn set_each(
  edit db: State,
  edit tx: Tx,
  specimen_id: Str,
  tests: [Test],
  stance: Stance,
  is_planned: Bool = false,
) {
  original = copy db.consents
  spec original_plans = db.plans
  for done, test in tests {
    invariant every i in 0..done {
      db.consents.row((specimen_id, tests[i].id)) is some(word)
        and word.id != original.row((specimen_id, tests[i].id))?.id
        and word.stance == stance
        and word.is_planned == is_planned
    }

    invariant every other: (Text, Text) {
      identical(db.consents.row(other), original.row(other))
        or (other.0 == specimen_id and db.consents.row(other) is some(word) and any i in 0..done {
          tests[i].id == other.1 and tests[i].revision == word.test_revision and word.at == tx.now
        })
    }

    invariant every id: Text {
      identical(db.plans.row(id), original_plans.row(id))
        or (id == specimen_id
          and original_plans.row(id) is not none
          and (db.plans.row(id) is none or stance is :allowed | :refused))
    }

    invariant every test_id: Text {
      if evidence.is_in_plan(db, specimen_id, test_id) and stance == :asked {
        evidence.is_in_plan(old db, specimen_id, test_id)
      }
    }

    key: (Text, Text) = (specimen_id, test.id)
    set(edit db, edit tx, key, test, stance, is_planned)
    if db.consents.get(key)?.id == original.get(key)?.id { panic("an id is never given twice") }
  }
}

// Ends a specimen's plan, requests and permissions as it's closed. Otherwise, reopening it would
// revive a permission that its owner thought was over.
pub fn end_all(edit db: State, edit tx: Tx, specimen: Visible) {
  claim if succeeds {
    every key: (Text, Text) {
      if key.0 == specimen.id { db.consents.row(key)?.stance is not some(:asked | :allowed) }
    }
  }

  db.plans.remove(specimen.id)
  original = copy db.consents  // Reading from this shows the prover that no refusal is ended.
  keys = original.keys_in(:under(specimen.id))
  for done, (_, test_id) in keys {
    invariant every i in 0..done {
      db.consents.row(keys[i])?.stance is not some(:asked | :allowed)
    }

    invariant every other: (Text, Text) {
      identical(db.consents.row(other), original.row(other))
        or db.consents.row(other)?.stance == :ended
    }

    invariant every other: (Text, Text) {
      other.0 == specimen.id or identical(db.consents.row(other), original.row(other))
    }

    invariant every id: Text {
      if id == specimen.id {
        db.plans.row(id) is none
      } else {
        identical(db.plans.row(id), (old db).plans.row(id))
      }
    }

    key = (specimen.id, test_id)
    if original.get(key)?.stance is some(:asked | :allowed) {
      set(edit db, edit tx, key, mineral_tests.find(db, test_id), :ended)
    }
  }
}
