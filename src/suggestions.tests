// The figures for the sample table are those that the museum gave when it asked for plans.
import test_tabs { css }
import server/scenarios { becomes_true, checkpoint, wait }
import ./account { joined, signed_in }
import ./main { play }
import ./mineral_tests { details }
import ./museum { Visit, sample_museum, small_museum }
import ./permissions

with scenarios

test "both pages show the suggestion, which leaves out a refused test" with test_tabs {
  play(() => {
    cube = Visit(sample_museum())
    tabs = cube.pages()
    shown = css(".suggestion strong")
    for tab in tabs {
      expect tab.texts(shown) == ["Scratch, then Acid", "8 of 24", "3 of 24"]
    }

    cube.refuse("Scratch")
    for tab in tabs {
      expect becomes_true(15s, () => {
        tab.texts(shown) == ["Streak, then Cleavage", "8 of 24", "3 of 24"]
      })
    }

    cube.withdraw()
    expect becomes_true(15s, () => tabs[1].count(css(".suggestion")) == 0)
  })
}

test "both pages say when the plan already allows the suggestion, in any order" with test_tabs {
  play(() => {
    visit = Visit(sample_museum())
    (home, bench) = (visit.page(visit.owner), visit.page(visit.museum.curator))
    said = css(".advice, .suggestion .status")
    for label in ["Allow the suggestion…", "Allow this plan"] { home.click(label) }
    for _ in 0..2 {
      wait(15s)
      expect home.texts(said) == ["Scratch, then Acid", "Your plan already allows this."]
      expect bench.texts(said) == ["Scratch, then Acid", "The owner's plan already allows this."]
      expect home.texts(css(".suggestion button")) == ["Make your own plan…"]
      visit.allow_plan(["Acid", "Streak", "Scratch"])
    }
  })
}

type Gap = left_out | allowed_alone | revised | expired

test "an owner is still invited if her plan doesn't allow a suggested test now" with test_tabs {
  gap = each(Gap.all)
  play(() => {
    visit = Visit(sample_museum())
    visit.allow_plan(["Scratch", "Acid", "Streak"])
    match gap {
      :left_out => visit.allow_plan(["Scratch", "Streak"])
      :allowed_alone => visit.allow("Acid")
      :revised => visit.museum.set_mark("Streak", "A groove")
      :expired => wait(721h)
    }

    home = visit.page(signed_in("ann"))
    expect home.texts(css(".advice, .suggestion .status")) == ["Scratch, then Acid"]
    expect home.is_visible("Allow the suggestion…")
  })
}

test "a curator asks for the suggested tests together, with one mail" with test_tabs {
  play(() => {
    (museum, ann) = (sample_museum(), joined("ann"))
    (cube, since) = (museum.visit(ann, "Cube"), checkpoint())
    (home, bench) = (cube.page(ann), cube.page(museum.curator))
    expect not home.is_visible("Ask for these tests")
    bench.click("Ask for these tests")
    expect not bench.is_visible("Ask for these tests")

    // A colleague's screen may be behind.
    cube.ask_together(["Scratch", "Acid"])
    wait(20s)
    expect since.outgoing_calls("MAIL ann@example.com").size == 1
    expect home.texts(css(".asked h3")) == ["Scratch", "Acid"]
    expect home.attribute("Answer with a plan", "href") == "#suggestion"
    expect cube.told() == ["asked permission for Scratch, Acid", "registered it"]
  })
}

test "asking together gets round no refusal, and ends no permission" {
  play(() => {
    (museum, ann) = (small_museum(), joined("ann"))
    cube = museum.visit(ann, "Cube")
    ask = Server.permissions.ask_together(cube.id, [museum.id_of("Streak"), museum.id_of("Acid")])
    cube.refuse("Acid")
    expect museum.curator.send(ask) fails e and e.message.contains("has refused Acid")
    expect cube.told() == ["refused Acid", "registered it"]

    cube.allow("Acid")
    museum.curator.send(ask)
    expect cube.told()[0] == "asked permission for Streak"
    cube.start("Acid")
  })
}

test "both pages say when no mark is sure to help" with test_tabs {
  play(() => {
    (museum, ann) = (sample_museum(), joined("ann"))
    cube = museum.visit(ann, "Cube")
    cube.observe([("Luster", "Pearly"), ("Heft", "Medium")])
    cube.allow_and_attempt("Cleavage", "Rhombs")
    for viewer in [ann, museum.curator] {
      expect cube.page(viewer).texts(css(".advice, .figure strong"))
        == ["No mark is sure to help.", "2 of 2"]
      expect cube.page(viewer).count(css(".suggestion .status")) == 0
    }
  })
}

// The suggested tests, and the figures without them and with them.
fn suggested(visit: Visit) -> (Text, Int?, Int?) {
  Suggestion { tests, figures } = visit.owner.send(Server.suggestions.of(visit.id))
  (tests.map(test => test.terms.name).join(", "), figures.free, figures.planned)
}

type Loss = attempt | retirement | refusal | request

// Luster and Magnet leave two at worst, and Magnet alone leaves four.
test "a harmless test isn't free once it's tried, retired, refused or waiting for an answer" {
  loss = each(Loss.all)
  play(() => {
    (museum, ann) = (small_museum(), joined("ann"))
    cube = museum.visit(ann, "Cube")
    expect suggested(cube).1 == 2
    match loss {
      :attempt => cube.enter("Luster", "No clear result")
      :retirement => museum.set_retired("Luster", true)
      :refusal => cube.refuse("Luster")
      :request => {
        museum.set_mark("Luster", "A scuff")
        cube.ask("Luster")
        museum.set_mark("Luster", none)
      }
    }

    expect suggested(cube) == ("Streak", some(4), some(2))
  })
}

test "a table that's too large gets no figure, and the rest of the page works" with test_tabs {
  set_time_limit(2m)
  play(() => {
    (museum, ann) = (small_museum(), joined("ann"))
    for number in 0..39 {
      _ = museum.curator.send(Server.mineral_tests.add(details("{number}", "A dot", ["Yes", "No"])))
    }

    home = museum.visit(ann, "Cube").page(ann)
    expect home.texts(css(".advice, .figure strong"))
      == ["There's no figure to suggest a plan by, since our table is too large.", "2 of 5"]
    for label in ["Allow Acid", "Allow this test"] { home.click(label) }
    expect home.texts(css(".prospect .badge")) == ["Allowed"]

    // A hundred tests are the most that any figure is worked out for.
    for number in 39..137 {
      _ = museum.curator.send(Server.mineral_tests.add(details("{number}", none, ["Yes", "No"])))
    }

    home.reload()
    for label in ["Make your own plan…", "Add Streak"] { home.click(label) }
    expect home.texts(css("dialog .figure strong")) == ["2 of 5", "No figure"]
    home.click("Allow this plan")
    expect home.texts(css(".plan strong, .turn")) == ["Streak", "Waiting for Luster, Magnet"]
  })
}

test "the figure follows a correction when no test is left to try" with test_tabs {
  play(() => {
    (museum, ann) = (small_museum(), joined("ann"))
    cube = museum.visit(ann, "Cube")
    for test in ["Magnet", "Streak", "Acid"] { museum.set_retired(test, true) }
    cube.enter("Luster", "Metallic")
    home = cube.page(ann)
    cube.enter("Luster", "Glassy")
    expect becomes_true(15s, () => home.texts(css(".figure strong")) == ["2 of 2"])
  })
}
