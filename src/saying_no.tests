// An owner whose no comes from a screen that's out of date is told what it was too late for.
import json
import test_tabs { BrowserTab, css }
import server/scenarios { becomes_true, wait }
import ./main { play }
import ./museum { Visit, at_streak, sample_museum, small_museum }
import ./prospects
import ./slots { Slot }

with scenarios, test_tabs

fn reconnect(home: BrowserTab) {
  home.set_network(:ok)
  wait(2s)
}

test "an owner who takes back a permission too late is told so" {
  play(() => {
    cube = Visit(small_museum())
    cube.allow("Acid")
    home = cube.page(cube.owner)
    home.set_network(:late_request(2s))
    home.click("Take back Acid")
    cube.start("Acid")
    notice = "It was too late for Acid. That test has already been started."
    expect becomes_true(15s, () => home.is_visible(notice))
  })
}

test "an owner who takes a plan back is told of a test that had been started" {
  play(() => {
    visit = at_streak()
    [home, bench] = visit.pages() else never
    expect not bench.is_visible("Take the plan back")
    home.set_network(:late_request(2s))
    home.click("Take the plan back")
    visit.start("Streak")
    expect becomes_true(15s, () => {
      home.is_visible("It was too late for Streak, which had been started.")
    })

    wait(15s)
    for tab in [home, bench] { expect tab.count(css(".plan strong, .turn")) == 0 }
    expect visit.standing("Cleavage") == :refused
  })
}

test "an owner who takes her plan back after an unclear attempt is told that it was too late" {
  play(() => {
    visit = at_streak()
    home = visit.page(visit.owner)
    home.set_network(:offline)
    visit.attempt("Streak", "No clear result")
    home.click("Take the plan back")
    reconnect(home)
    expect home.is_visible("It was too late for Streak, which had been started.")
    for name in ["Streak", "Cleavage"] {
      expect home.texts(css("[aria-label={name}] .badge")) == ["Refused"]
      expect visit.why_not(name) == "Don't start. The owner has refused that test."
    }
  })
}

test "so is one who takes back a single test, but not if she stops its second attempt in time" {
  play(() => {
    visit = Visit(sample_museum())
    visit.allow("Acid")
    home = visit.page(visit.owner)
    home.set_network(:offline)
    visit.attempt("Acid", "No clear result")
    home.click("Take back Acid")
    reconnect(home)
    expect home.is_visible("It was too late for Acid, which had been started.")
    expect visit.why_not("Acid") == "Don't start. The owner has refused that test."

    wait(10s)
    for label in ["Allow Acid", "Allow this test", "Take back Acid"] { home.click(label) }
    expect visit.standing("Acid") == :refused and not home.screen().contains("too late")
  })
}

test "an owner who withdraws is told of each test that had been started, in the museum's order" {
  play(() => {
    cube = Visit(sample_museum())
    for test in ["Acid", "Scratch", "Streak"] { cube.allow(test) }
    home = cube.page(cube.owner)
    home.set_network(:offline)
    cube.attempt("Acid", "Fizzes")
    cube.start("Scratch")
    for label in ["Withdraw", "Withdraw it"] { home.click(label) }
    reconnect(home)
    expect home.is_visible("It was too late for Scratch, Acid, which had been started.")
    expect cube.overview().is_withdrawn
    expect cube.results() == ("Acid: Fizzes, Scratch: Under way", 5)
  })
}

// What a curator does about Streak. Entering Yellow after an unclear attempt corrects that.
type Move = start | enter_unclear | enter_yellow | strike_out

const meanwhiles: List<List<Move>> = [
  [],
  [:start],
  [:start, :enter_unclear],
  [:start, :enter_yellow],
  [:start, :strike_out],
  [:start, :enter_unclear, :start, :strike_out],
  [:enter_yellow],
  [:strike_out],
  [:strike_out, :start, :enter_unclear],
]

// Makes the moves that make sense. Returns whether they've left an attempt that wasn't there
// before.
fn leaves_new_attempt(visit: Visit, moves: [Move], earlier_attempts: Int) -> Bool {
  var is_new = List.filled(earlier_attempts, false)
  for move in moves {
    match move {
      :start => {
        if visit.standing("Streak") == :not_asked { visit.allow("Streak") }
        visit.start("Streak")
        is_new.push(true)
      }
      _ if is_new.is_empty() => {}
      :enter_unclear => visit.enter("Streak", "No clear result")
      :enter_yellow => visit.enter("Streak", "Yellow")
      :strike_out => {
        visit.strike_out("Streak")
        _ = is_new.pop()
      }
    }
  }

  is_new.has(true)
}

test "however an owner says no, she's told of just the tests that were tried behind her screen" {
  set_time_limit(5m)
  (button, is_planned) = each(
    ("Take the plan back", true),
    ("Take back Streak", false),
    ("Withdraw", true),
    ("Withdraw", false),
  )

  (earlier_attempts, moves) = (each(0, 1), each(meanwhiles))
  play(() => {
    visit = at_streak()
    if earlier_attempts == 1 { visit.attempt("Streak", "No clear result") }
    if is_planned { visit.allow_plan(["Streak", "Cleavage"]) } else { visit.allow("Streak") }

    home = visit.page(visit.owner)
    home.set_network(:offline)
    is_marked = leaves_new_attempt(visit, moves, earlier_attempts)
    home.click(button)
    if button == "Withdraw" { home.click("Withdraw it") }
    reconnect(home)
    expect home.screen().contains("It was too late for Streak") == is_marked
    expect home.screen().contains("too late") == is_marked
    expect not home.screen().contains("Streak, Cleavage, which")
    untried = visit.owner.send(Server.prospects.list(visit.id))
    expect not untried.any(it => {
      it.slot.test_id == visit.museum.id_of("Streak") and it.standing is :allowed(_) | :planned(_)
    })
  })
}

table No    | address: Str         | entry: Str {
  refuse    | "permissions/refuse" | "refused Streak"
  take_back | "plans/take_back"    | "took back the plan, and so refused Streak"
  withdraw  | "closing/withdraw"   | "withdrew it"
}

// This is written out as such a page sends it. `stet-names` says which records the page knows of.
test "a page that was opened before the last release still has its no taken" {
  call = each(No.all)
  play(() => {
    visit = at_streak()
    visit.attempt("Streak", "No clear result")
    visit.allow_plan(["Streak"])
    Slot { specimen_id, test_id, trial_id, .. } = visit.slot("Streak").value
    body = if call == :refuse {
      json.fill(`{"specimen_id":?,"test_id":?,"last_seen":?}`, specimen_id, test_id, trial_id)
    } else {
      json.fill(`{"id":?,"shown_ids":[?],"last_seen":?}`, specimen_id, test_id, trial_id)
    }

    reply = visit.owner.post("/_calls/{call.address}?stet-names=0b6d99.329a14.f325dc", body)
    expect reply.status() == 200 and reply.body == "[]" and visit.told()[0] == call.entry
  })
}
