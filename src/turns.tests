import test_tabs { BrowserTab, css }
import server/scenarios { wait }
import ./main { play }
import ./minerals { MineralDetails }
import ./museum { Visit, at_streak, sample_museum }

with scenarios

test "a planned test waits for the free tests, the earlier ones and any that's under way" {
  play(() => {
    visit = Visit(sample_museum())
    visit.allow_plan(["Streak", "Cleavage"])
    for name in ["Streak", "Cleavage"] {
      expect visit.why_not(name)
        == "Don't start. The harmless tests come first: Luster, Heft, Magnet, UV light."
    }

    visit.observe([("Luster", "Metallic"), ("Heft", "Very heavy")])
    expect visit.possible() == "Galena, Gold"
    expect visit.why_not("Cleavage") == "Don't start. Streak comes first in the owner's plan."
    visit.start("Streak")
    expect visit.why_not("Cleavage") == "Don't start. Streak is under way."
    visit.enter("Streak", "Yellow")
    expect visit.possible() == "Gold"
    expect visit.why_not("Cleavage") == "Don't start. That test isn't needed now."
  })
}

test "a test that isn't needed is passed over, and so is a free one that gave no clear result" {
  play(() => {
    visit = Visit(sample_museum())
    expect visit.proposal(["Acid", "Scratch", "Streak"]).figures.planned == 3
    visit.allow_plan(["Acid", "Scratch", "Streak"])
    visit.observe([("Luster", "Metallic"), ("Heft", "Heavy")])
    expect visit.results().1 == 4
    expect visit.why_not("Scratch") == "Don't start. The harmless tests come first: Magnet."
    visit.enter("Magnet", "No clear result")
    expect visit.why_not("Acid") == "Don't start. That test isn't needed now."
    visit.attempt("Scratch", "Hard")
    expect visit.possible() == "Hematite, Magnetite, Pyrite"
    visit.attempt("Streak", "Red-brown")
    expect visit.possible() == "Hematite" and not visit.told().has("started Acid")
  })
}

test "a test that isn't sure to help can still be planned, and started" {
  play(() => {
    visit = Visit(sample_museum())
    visit.observe([("Luster", "Pearly"), ("Heft", "Medium")])
    visit.allow_and_attempt("Cleavage", "Rhombs")
    expect visit.possible() == "Calcite, Dolomite"
    expect visit.proposal(["Acid"]).figures.planned == 2
    visit.allow_plan(["Acid"])
    visit.attempt("Acid", "No fizz")
    expect visit.possible() == "Dolomite"
  })
}

// ## Through the page

fn expect_plan(tabs: [BrowserTab], steps: [Text]) {
  wait(15s)
  for tab in tabs {
    expect tab.texts(css(".plan strong, .turn")).chunks(2).map(it => it.join(" · ")) == steps
  }
}

test "both pages follow the plan, and only the next test has a Start" with test_tabs {
  play(() => {
    visit = Visit(sample_museum())
    tabs = visit.pages()
    [home, bench] = tabs else never
    expect_plan(tabs, [])
    visit.allow_plan(["Streak", "Cleavage"])
    visit.enter("Luster", "Metallic")
    expect_plan(tabs, ["Streak · Waiting for Heft, Magnet", "Cleavage · Waiting for Heft, Magnet"])
    expect home.has_text(css(".plan"), "it was to leave 3 at worst")

    visit.enter("Heft", "Very heavy")
    expect_plan(tabs, ["Streak · Next", "Cleavage · Waiting for Streak"])
    expect not bench.is_visible("Start Cleavage") and not home.is_visible("Start Streak")
    bench.click("Start Streak")
    expect bench.is_visible("The permission is current. Go ahead.")
    expect_plan(tabs, ["Streak · Under way", "Cleavage · Waiting for the result of Streak"])
    visit.enter("Streak", "Yellow")
    expect_plan(tabs, ["Streak · Done: Yellow", "Cleavage · Not needed now"])

    home.click("Allow Cleavage by itself")
    expect home.has_text(css("dialog"), "even if it isn't needed")
    home.click("Allow this test")
    expect_plan(tabs, ["Streak · Done: Yellow"])
    expect bench.is_visible("Start Cleavage") and not home.is_visible("Take the plan back")
  })
}

test "a test that isn't needed keeps its permission, through a restart and for 30 days"
    with test_tabs {
  set_time_limit(2m)
  is_late = each(false, true)
  play(() => {
    var visit = at_streak()
    visit.attempt("Streak", "Yellow")
    visit.come_back_after(719h)

    museum = visit.museum
    tabs = visit.pages()
    _ = museum.curator.send(Server.minerals.add(MineralDetails {
      name: "A",
      caption: "",
      cells: [],
    }))

    expect visit.possible() == "A, Gold"
    expect_plan(tabs, ["Streak · Done: Yellow", "Cleavage · Waiting for Magnet, UV light"])

    museum.remove("A")
    visit.strike_out("Streak")
    expect_plan(tabs, ["Streak · Needs a new permission", "Cleavage · Next"])
    expect visit.why_not("Streak") == "Don't start. The owner hasn't allowed that test."
    for tab in tabs { tab.close() }
    if is_late {
      wait(1h)
      expect visit.why_not("Cleavage") == "Don't start. The owner's permission has run out."
    } else {
      visit.start("Cleavage")
    }
  })
}

test "the pages say that a plan has ended, and count only its own attempts as done" with test_tabs {
  play(() => {
    visit = at_streak()
    tabs = visit.pages()
    visit.attempt("Streak", "No clear result")
    expect_plan(tabs, ["Streak · Done: No clear result", "Cleavage · Next"])
    visit.allow_plan(["Cleavage", "Streak"])
    expect_plan(tabs, ["Cleavage · Next", "Streak · Waiting for Cleavage"])
    visit.museum.set_mark("Cleavage", none)
    expect_plan(tabs, ["Cleavage · Now called harmless", "Streak · Needs a new permission"])
    expect tabs[0].has_text(css(".plan"), "This plan has ended")
    expect tabs[0].texts(css(".standing")) == ["The plan that allowed this test has ended."]
  })
}

test "striking out doesn't say that a new permission is needed if the plan has one" with test_tabs {
  play(() => {
    visit = at_streak()
    visit.attempt("Streak", "No clear result")
    visit.allow_plan(["Streak"])
    bench = visit.page(visit.museum.curator)
    for label in ["Change: Streak", "It wasn't carried out"] { bench.click(label) }
    expect bench.is_visible("This removes its latest result, “No clear result”.")
  })
}
