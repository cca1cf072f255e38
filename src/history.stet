// A specimen's history, which also carries the messages between its owner and the curators.
import server/backend { Tx, User }
import server/private_rows { Private }
import ./access { Visible }
import ./account
import ./allowance
import ./owner_mail
import ./records { Entry, Event, Message, NamedTest }
import ./reference { Terms }
import ./state { State }

// `summary` follows the author's name, and `quote` is any longer text that goes with it.
pub data Line { key id: Text, at: Moment, author: Text, summary: Text, quote: Text? }

// Gives the newest first.
export query list(user: User, db: State, id: Text) -> List<Line> {
  specimen = access.specimen(db, user, id)
  db.history.all()
    .under(specimen.id)
    .reversed()
    .map(row => as_line(db, user, row.key().1, row.value()))
}

export mutation send_message(user: User, edit db: State, edit tx: Tx, id: Text, text: Message) {
  record(edit db, edit tx, access.specimen(db, user, id), :message(text))
}

// An entry counts toward its author's daily limit, unless saying_no.stet lets it off.
pub fn record(
  edit db: State,
  edit tx: Tx,
  specimen: Visible,
  take event: Event,
  is_counted: Bool = true,
) {
  if is_counted { allowance.spend(edit db, tx) }
  owner_mail.queue_if_wanted(edit tx, specimen, event)
  entry = Entry { at: tx.now, author_id: tx.user_id, event }
  db.history.insert((specimen.id, tx.new_id()), Private(specimen.owner_id, entry))
}

// The newest line, without its quote.
pub data Latest { at: Moment, words: Text }

pub fn latest(db: State, user: User, specimen: Visible) -> Latest {
  for row in db.history.all().under(specimen.id).reversed() {
    return row.read(stored => {
      Entry { at, author_id, event } = access.open(user, stored)
      Latest { at, words: "{account.name_of(db, author_id)} {summary(event)}" }
    })
  }

  panic("registering a specimen begins its history")
}

fn as_line(db: State, user: User, id: Str, stored: Private<Entry>) -> Line {
  entry = access.open(user, stored)
  Line {
    id,
    at: entry.at,
    author: account.name_of(db, entry.author_id),
    summary: summary(entry.event),
    quote: quote(entry.event),
  }
}

fn summary(event: Event) -> Text {
  match event {
    :registered => "registered it"
    :message(_) => "wrote"
    :asked(test) => "asked permission for {test}"
    :asked_together(tests) => "asked permission for {names(tests)}"
    :allowed(terms) => "allowed {terms.name}"
    :allowed_plan(tests, _) => "allowed a plan: {tests.map(it => it.name).join(", then ")}"
    :refused(test) => "refused {test}"
    :took_back_plan(tests) => "took back the plan, and so refused {names(tests)}"
    :started(test) => "started {test}"
    :entered(test, words) => "entered {test}: {words}"
    :corrected(test, was, words) => "changed {test} from {was} to {words}"
    :struck_out(test) => "noted that {test} wasn't carried out"
    :reported(report) => "reported it as {report.mineral else "not identified"}"
    :withdrawn => "withdrew it"
    :reopened => "reopened it"
  }
}

fn names(tests: [NamedTest]) -> Text { tests.map(test => test.name).join(", ") }

fn quote(event: Event) -> Text? {
  match event {
    :message(text) => text
    :allowed(terms) => terms.mark.map(mark => "The mark agreed to: {mark}")
    :allowed_plan(tests, figure) => plan_in_words(tests, figure)
    :reported(report) if not report.remarks.is_blank() => report.remarks
    else => none
  }
}

fn plan_in_words(tests: [Terms], figure: Int?) -> Text {
  marks = tests.filter_map(terms => terms.mark.map(mark => "{terms.name}: {mark}"))
  promise: Text = match figure {
    some(left) => "At worst, {left} left."
    none => "There was no figure."
  }

  "The marks agreed to, if they're needed:\n{marks.join("\n")}\n{promise}"
}
