// Proves that a member can't tell someone else's specimen from one that doesn't exist, by asking
// for it. Nothing calls this code.
import calls { CallError, Edit, Seen }
import error
import server/backend { Now, Tx, User }
import ./closing
import ./examination
import ./history
import ./permissions
import ./photos
import ./plans { Proposal }
import ./prospects { Offer }
import ./records { Description, Message }
import ./specimens
import ./state { State }
import ./suggestions
import ./turns

// The exports that a member may call with a specimen's id, apart from the upload of a photo. Add a
// case for each new one.
pub type Call =
  | overview
  | examination
  | prospects
  | suggestion
  | plan
  | history
  | describe(Edit<Description>)
  | send_message(Message)
  | remove_photo(photo_id: Text)
  | allow(Seen<Offer>)
  | refuse(test_id: Text, last_seen: Text?)
  | propose_plan(test_ids: List<Text>)
  | allow_plan(Seen<Proposal>)
  | take_back_plan(shown_ids: List<Text>, last_seen: Text?)
  | withdraw(shown_ids: List<Text>, last_seen: Text?)
  | resubmit(times_withdrawn: Int)

pub type Refusal = by_app(CallError) | by_library(error.Error)

pub fn refusal_of(
  call: Call,
  user: User,
  now: Now,
  edit db: State,
  edit tx: Tx,
  id: Text,
) -> Refusal? fails nothing {
  // This doesn't use access.stet, or a mistake there would change the rule along with the code.
  spec is_missing_or_anothers = user.role <= 0 and (old db).specimens.row(id)?.owner != user.id
  claim if is_missing_or_anothers
      and (if call is :allow(seen) { seen.value.specimen_id == id })
      and (if call is :allow_plan(seen) { seen.value.specimen_id == id }) {
    identical(result, some(Refusal.by_app(calls.not_found("We can't find that specimen."))))
  }

  {
    match call {
      :overview => _ = specimens.one(user, db, id)
      :examination => _ = examination.of(user, db, id)
      :prospects => _ = prospects.list(user, now, db, id)
      :suggestion => _ = suggestions.of(user, db, id)
      :plan => _ = turns.plan(user, now, db, id)
      :history => _ = history.list(user, db, id)
      :describe(change) => _ = specimens.describe(user, edit db, id, change)
      :send_message(text) => history.send_message(user, edit db, edit tx, id, text)
      :remove_photo(photo_id) => photos.remove(user, edit db, id, photo_id)
      :allow(seen) => permissions.allow(user, edit db, edit tx, seen)
      :refuse(test_id, last_seen) =>
        _ = permissions.refuse(user, edit db, edit tx, id, test_id, last_seen)
      :propose_plan(test_ids) => _ = plans.propose(user, db, id, test_ids)
      :allow_plan(seen) => plans.allow(user, edit db, edit tx, seen)
      :take_back_plan(shown_ids, last_seen) =>
        _ = plans.take_back(user, edit db, edit tx, id, shown_ids, last_seen)
      :withdraw(shown_ids, last_seen) =>
        _ = closing.withdraw(user, edit db, edit tx, id, shown_ids, last_seen)
      :resubmit(times) => closing.resubmit(user, edit db, edit tx, id, times)
    }
  } catch refusal {
    return match refusal {
      CallError(given) => Refusal.by_app(given)
      error.Error(given) => Refusal.by_library(given)
    }
  }

  none
}
