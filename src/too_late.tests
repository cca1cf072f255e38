import test_tabs { BrowserTab, css }
import server/scenarios { becomes_true, wait }
import ./main { play }
import ./museum { agree }
import ./plans { Visit, at_streak }

with scenarios, test_tabs

fn try_unclearly(visit: Visit, name: Str) {
  visit.start(name)
  visit.museum.enter(visit.id, visit.museum.id_of(name), none)
}

fn reconnect(home: BrowserTab) {
  home.set_network(:ok)
  wait(2s)
}

test "an owner who takes her plan back after an unclear attempt is told that it was too late" {
  play(() => {
    visit = at_streak()
    home = visit.page(visit.ann)
    home.set_network(:offline)
    try_unclearly(visit, "Streak")
    home.click("Take the plan back")
    reconnect(home)
    expect home.is_visible("It was too late for Streak, which had been started.")
    for name in ["Streak", "Cleavage"] {
      expect home.texts(css("[aria-label={name}] .badge")) == ["Refused"]
      expect visit.why_not(name) == "Don't start. The owner has refused that test."
    }
  })
}

test "so is one who takes back a single test, but not if she stops its second attempt in time" {
  play(() => {
    visit = Visit()
    agree(visit.ann, visit.id, visit.museum.acid)
    home = visit.page(visit.ann)
    home.set_network(:offline)
    try_unclearly(visit, "Acid")
    home.click("Take back Acid")
    reconnect(home)
    expect home.is_visible("It was too late for Acid, which had been started.")
    expect visit.why_not("Acid") == "Don't start. The owner has refused that test."

    wait(10s)
    for label in ["Allow Acid", "Allow this test", "Take back Acid"] { home.click(label) }
    expect visit.standing("Acid") == :refused and not home.screen().contains("too late")
  })
}
