// The figures for the sample table are those that the museum gave when it asked for plans.
import test_tabs { css }
import server/scenarios { TestClient, becomes_true, checkpoint, wait }
import ./account { joined, signed_in }
import ./closing
import ./main { play }
import ./mineral_tests { details }
import ./museum { Museum, Visit, agree, registered, sample_museum, small_museum, told }
import ./permissions

with scenarios

fn suggested(viewer: TestClient, id: Str) -> (Text, Int?, Int?) {
  Suggestion { tests, figures } = viewer.send(Server.suggestions.of(id))
  (tests.map(test => test.terms.name).join(", "), figures.free, figures.planned)
}

test "both pages show the suggestion, which leaves out a refused test" with test_tabs {
  play(() => {
    (museum, ann) = (sample_museum(), joined("ann"))
    cube = registered(ann, "Cube")
    tabs = [ann, museum.curator].map(viewer => viewer.open_tab("/specimens/{cube}"))
    shown = css(".suggestion strong")
    for tab in tabs {
      expect tab.texts(shown) == ["Scratch, then Acid", "8 of 24", "3 of 24"]
    }

    _ = ann.send(Server.permissions.refuse(cube, museum.id_of("Scratch")))
    for tab in tabs {
      expect becomes_true(15s, () => {
        tab.texts(shown) == ["Streak, then Cleavage", "8 of 24", "3 of 24"]
      })
    }

    _ = ann.send(Server.closing.withdraw(cube))
    expect becomes_true(15s, () => tabs[1].count(css(".suggestion")) == 0)
  })
}

test "both pages say when the plan already allows the suggestion, in any order" with test_tabs {
  play(() => {
    visit = Visit(sample_museum())
    (home, bench) = (visit.page(visit.owner), visit.page(visit.museum.curator))
    said = css(".advice, .suggestion .status")
    for label in ["Allow the suggestion…", "Allow this plan"] { home.click(label) }
    for _ in 0..2 {
      wait(15s)
      expect home.texts(said) == ["Scratch, then Acid", "Your plan already allows this."]
      expect bench.texts(said) == ["Scratch, then Acid", "The owner's plan already allows this."]
      expect home.texts(css(".suggestion button")) == ["Make your own plan…"]
      visit.allow_plan(["Acid", "Streak", "Scratch"])
    }
  })
}

type Gap = left_out | allowed_alone | revised | expired

test "an owner is still invited if her plan doesn't allow a suggested test now" with test_tabs {
  gap = each(Gap.all)
  play(() => {
    visit = Visit(sample_museum())
    visit.allow_plan(["Scratch", "Acid", "Streak"])
    match gap {
      :left_out => visit.allow_plan(["Scratch", "Streak"])
      :allowed_alone => agree(visit.owner, visit.id, visit.museum.acid)
      :revised => visit.museum.set_mark("Streak", "A groove")
      :expired => wait(721h)
    }

    home = visit.page(signed_in("ann"))
    expect home.texts(css(".advice, .suggestion .status")) == ["Scratch, then Acid"]
    expect home.is_visible("Allow the suggestion…")
  })
}

test "a curator asks for the suggested tests together, with one mail" with test_tabs {
  play(() => {
    (museum, ann) = (sample_museum(), joined("ann"))
    (cube, since) = (registered(ann, "Cube"), checkpoint())
    (home, bench) =
      (ann.open_tab("/specimens/{cube}"), museum.curator.open_tab("/specimens/{cube}"))
    expect not home.is_visible("Ask for these tests")
    bench.click("Ask for these tests")
    expect not bench.is_visible("Ask for these tests")

    // A colleague's screen may be behind.
    museum.curator.send(Server.permissions.ask_together(cube, [
      museum.id_of("Scratch"),
      museum.acid,
    ]))
    wait(20s)
    expect since.outgoing_calls("MAIL ann@example.com").size == 1
    expect home.texts(css(".asked h3")) == ["Scratch", "Acid"]
    expect home.attribute("Answer with a plan", "href") == "#suggestion"
    expect told(ann, cube) == ["asked permission for Scratch, Acid", "registered it"]
  })
}

test "asking together gets round no refusal, and ends no permission" {
  play(() => {
    (museum, ann) = (small_museum(), joined("ann"))
    cube = registered(ann, "Cube")
    ask = Server.permissions.ask_together(cube, [museum.streak, museum.acid])
    _ = ann.send(Server.permissions.refuse(cube, museum.acid))
    expect museum.curator.send(ask) fails e and e.message.contains("has refused Acid")
    expect told(ann, cube) == ["refused Acid", "registered it"]

    agree(ann, cube, museum.acid)
    museum.curator.send(ask)
    expect told(ann, cube)[0] == "asked permission for Streak"
    museum.start(cube, museum.acid)
  })
}

test "both pages say when no mark is sure to help" with test_tabs {
  play(() => {
    (museum, ann) = (sample_museum(), joined("ann"))
    cube = registered(ann, "Cube")
    museum.observe(cube, [("Luster", "Pearly"), ("Heft", "Medium")])
    agree(ann, cube, museum.id_of("Cleavage"))
    museum.start(cube, museum.id_of("Cleavage"))
    museum.observe(cube, [("Cleavage", "Rhombs")])
    for viewer in [ann, museum.curator] {
      expect viewer.open_tab("/specimens/{cube}").texts(css(".advice, .figure strong"))
        == ["No mark is sure to help.", "2 of 2"]
      expect viewer.open_tab("/specimens/{cube}").count(css(".suggestion .status")) == 0
    }
  })
}

type Loss = attempt | retirement | refusal | request

// Luster and Magnet leave two at worst, and Magnet alone leaves four.
test "a harmless test isn't free once it's tried, retired, refused or waiting for an answer" {
  loss = each(Loss.all)
  play(() => {
    (museum, ann) = (small_museum(), joined("ann"))
    cube = registered(ann, "Cube")
    expect suggested(ann, cube).1 == 2
    match loss {
      :attempt => museum.enter(cube, museum.luster, none)
      :retirement => museum.set_retired("Luster", true)
      :refusal => _ = ann.send(Server.permissions.refuse(cube, museum.luster))
      :request => {
        museum.set_mark("Luster", "A scuff")
        museum.curator.send(Server.permissions.ask(cube, museum.luster))
        museum.set_mark("Luster", none)
      }
    }

    expect suggested(ann, cube) == ("Streak", some(4), some(2))
  })
}

test "a table that's too large gets no figure, and the rest of the page works" with test_tabs {
  set_time_limit(2m)
  play(() => {
    (museum, ann) = (small_museum(), joined("ann"))
    for number in 0..39 {
      _ = museum.curator.send(Server.mineral_tests.add(details("{number}", "A dot", ["Yes", "No"])))
    }

    home = ann.open_tab("/specimens/{registered(ann, "Cube")}")
    expect home.texts(css(".advice, .figure strong"))
      == ["There's no figure to suggest a plan by, since our table is too large.", "2 of 5"]
    for label in ["Allow Acid", "Allow this test"] { home.click(label) }
    expect home.texts(css(".prospect .badge")) == ["Allowed"]

    // A hundred tests are the most that any figure is worked out for.
    for number in 39..137 {
      _ = museum.curator.send(Server.mineral_tests.add(details("{number}", none, ["Yes", "No"])))
    }

    home.reload()
    for label in ["Make your own plan…", "Add Streak"] { home.click(label) }
    expect home.texts(css("dialog .figure strong")) == ["2 of 5", "No figure"]
    home.click("Allow this plan")
    expect home.texts(css(".plan strong, .turn")) == ["Streak", "Waiting for Luster, Magnet"]
  })
}

test "the figure follows a correction when no test is left to try" with test_tabs {
  play(() => {
    (museum, ann) = (small_museum(), joined("ann"))
    cube = registered(ann, "Cube")
    for test in ["Magnet", "Streak", "Acid"] { museum.set_retired(test, true) }
    museum.observe(cube, [("Luster", "Metallic")])
    home = ann.open_tab("/specimens/{cube}")
    museum.observe(cube, [("Luster", "Glassy")])
    expect becomes_true(15s, () => home.texts(css(".figure strong")) == ["2 of 2"])
  })
}
