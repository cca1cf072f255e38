// The figures for the sample table are those that the museum gave when it asked for plans.
import tasks
import test_tabs { css }
import server/scenarios { becomes_true, wait }
import ./account { joined }
import ./main { play }
import ./museum { Museum, Visit, at_streak, sample_museum }
import ./trials

with scenarios

test "an owner sees each plan's figure, beside that of the free tests alone" {
  play(() => {
    visit = Visit(sample_museum())
    plans: List<List<Str>> = [["Streak"], ["Cleavage"], ["Cleavage", "Acid", "Streak", "Scratch"]]
    expect plans.map(names => visit.proposal(names).figures)
      == [8, 4, 3].map(planned => Figures { possible: 24, free: 8, planned })
  })
}

test "a plan takes the place of its own tests' answers and requests, and no others" {
  play(() => {
    visit = Visit(sample_museum())
    visit.ask_together(["Scratch", "Acid", "Streak"])
    for name in ["Scratch", "Cleavage"] { visit.refuse(name) }
    visit.allow_plan(["Streak", "Cleavage"])
    expect ["Streak", "Cleavage"].all(name => visit.standing(name) is :planned(_))
    expect visit.standing("Acid") == :asked and visit.standing("Scratch") == :refused

    line = copy visit.owner.send(Server.history.list(visit.id))[0]
    expect line.summary == "allowed a plan: Streak, then Cleavage"
    expect line.quote == """
      The marks agreed to, if they're needed:
      Streak: One corner is worn flat, by about the width of a pinhead.
      Cleavage: A chip the size of a grain of rice is broken off.
      At worst, 3 left.
      """
  })
}

test "a plan is refused whole if an answer, a mark or its figure has changed since it was seen" {
  meanwhile = each("refusal", "rewording", "result")
  play(() => {
    visit = Visit(sample_museum())
    late_yes = Seen.of(visit.proposal(["Streak", "Cleavage"]))
    match meanwhile {
      "refusal" => visit.refuse("Cleavage")
      "rewording" => visit.museum.set_mark("Cleavage", "It's split in two.")
      else => visit.enter("Heft", "Very heavy")
    }

    expect visit.owner.send(Server.plans.allow(late_yes)) fails e and e.code == "changed_elsewhere"
    expect visit.standing("Streak") == :not_asked
    expect not visit.told().any(line => line.contains("plan"))
  })
}

test "nobody else can allow a plan, and a stranger can't get a figure" {
  play(() => {
    (visit, bo) = (Visit(sample_museum()), joined("bo"))
    Visit { museum, id, .. } = visit
    yes = Server.plans.allow(Seen.of(visit.proposal(["Streak"])))
    expect museum.curator.send(yes) fails e and e.kind is :forbidden
    expect bo.send(yes) fails e and e.kind is :not_found
    for unseen in [id, "missing"] {
      expect bo.send(Server.plans.propose(unseen, [museum.id_of("Streak")])) fails e
        and e.kind is :not_found
        and e.message == "We can't find that specimen."
    }
  })
}

test "a plan has one to four different tests that leave a mark and could be tried" {
  play(() => {
    visit = Visit(sample_museum())
    Visit { museum, owner, .. } = visit
    valid = visit.proposal(["Streak"])
    museum.set_mark("Luster", "A scuff")
    museum.set_mark("Magnet", "A scuff")
    museum.set_retired("Magnet", true)
    cases: List<(List<Str>, Str)> = [
      ([], "A plan has from 1 to 4 tests."),
      (["Luster", "Scratch", "Streak", "Acid", "Cleavage"], "A plan has from 1 to 4 tests."),
      (["Streak", "Acid", "Streak"], "A plan can't have a test twice."),
      (["Streak", "Heft"], "Heft leaves no mark, so it can't be in a plan."),
      (["Streak", "Magnet"], "The museum no longer offers that test."),
    ]

    for (names, reason) in cases {
      expect visit.proposal(names) fails e and e.message == reason
      tests = names
        .map(name => museum.named(name))
        .map(test => ProposedTest { id: test.id, terms: test.terms, consent_id: none })
      expect owner.send(Server.plans.allow(Seen.of(Proposal { ..valid, tests }))) fails e
        and e.message == reason
    }
  })
}

// ## Changing a plan

const plan_has_ended = "Don't start. The plan that allowed that test has ended."

test "a test that's refused, or gives no clear result, makes way for the next" {
  is_refused = each(true, false)
  play(() => {
    visit = at_streak()
    if is_refused {
      visit.refuse("Streak")
      expect visit.why_not("Streak") == "Don't start. The owner has refused that test."
    } else {
      visit.attempt("Streak", "No clear result")
      expect visit.why_not("Streak") == "Don't start. The owner hasn't allowed that test."
    }

    visit.start("Cleavage")
  })
}

test "a test that's allowed by itself has no conditions, and holds up no other" {
  play(() => {
    visit = at_streak()
    visit.allow("Cleavage")
    visit.attempt("Streak", "Yellow")
    visit.start("Cleavage")
  })

  play(() => {
    visit = at_streak()
    visit.allow("Streak")
    visit.start("Cleavage")
    visit.start("Streak")
  })
}

test "a new plan ends the old one's permissions" {
  play(() => {
    visit = at_streak()
    visit.allow_plan(["Scratch"])
    for name in ["Streak", "Cleavage"] { expect visit.why_not(name) == plan_has_ended }
    visit.start("Scratch")
  })
}

type Revision = rewording | calling_harmless | retirement

fn Revision.make(self, museum: Museum, test: Str) {
  match self {
    :rewording => museum.set_mark(test, "A gouge")
    :calling_harmless => museum.set_mark(test, none)
    :retirement => museum.retire_and_bring_back(test)
  }
}

test "revising a test that has its permission ends the whole plan, whatever comes of that test" {
  (revision, sequel) = (each(Revision.all), each("refuse", "allow", "ask"))
  play(() => {
    visit = at_streak()
    museum = visit.museum
    revision.make(museum, "Streak")
    expect visit.why_not("Streak").starts_with("Don't start. That test has been revised")
      or (revision == :calling_harmless and visit.standing("Streak") == :exempt)
    expect visit.why_not("Cleavage") == plan_has_ended
    match (sequel, revision) {
      ("refuse", _) => visit.refuse("Streak")
      (_, :calling_harmless) => visit.enter("Streak", "No clear result")
      ("allow", _) => visit.allow("Streak")
      else => visit.ask("Streak")
    }

    expect visit.why_not("Cleavage") == plan_has_ended
  })
}

test "revising a test that's been used or taken out leaves the plan alone" {
  (revision, is_used) = (each(Revision.all), each(true, false))
  play(() => {
    visit = at_streak()
    if is_used { visit.attempt("Streak", "No clear result") } else { visit.refuse("Streak") }

    revision.make(visit.museum, "Streak")
    visit.start("Cleavage")
  })
}

test "taking a plan back refuses its tests, and stops a plan that's on its way" {
  play(() => {
    visit = at_streak()
    Visit { museum, owner, id } = visit
    late_yes = Seen.of(visit.proposal(["Scratch"]))
    expect museum.curator.send(Server.plans.take_back(id, [])) fails e and e.kind is :forbidden
    expect visit.take_plan_back(["Streak", "Cleavage"]).is_empty()
    expect ["Streak", "Cleavage"].all(name => visit.standing(name) == :refused)
    expect owner.send(Server.plans.allow(late_yes)) fails e and e.code == "changed_elsewhere"
    expect visit.told()[0] == "took back the plan, and so refused Streak, Cleavage"
  })
}

test "taking a plan back from an old screen refuses what it showed, and any newer plan" {
  play(() => {
    visit = at_streak()
    visit.start("Streak")
    visit.allow_plan(["Scratch"])
    visit.allow("Cleavage")
    expect visit.take_plan_back(["Streak", "Cleavage"]) == ["Streak"]
    expect ["Scratch", "Cleavage"].all(name => visit.standing(name) == :refused)
  })
}

test "a plan doesn't come back with a specimen that was withdrawn" {
  play(() => {
    visit = at_streak()
    visit.withdraw()
    visit.submit_again()
    expect ["Streak", "Cleavage"].all(name => visit.standing(name) == :not_asked)
  })
}

test "if two curators start as the owner takes her plan back, at most its first test is started" {
  play(() => {
    visit = at_streak()
    Visit { museum, owner, id } = visit
    ids = ["Streak", "Cleavage"].map(test => museum.id_of(test))
    starts = ["Streak", "Cleavage"].map(test => Server.trials.start(visit.slot(test)))
    simulate(only: [], () => {
      replies = tasks.map_index(3, i => if i < 2 {
        museum.curator.post_call(starts[i])
      } else {
        owner.post_call(Server.plans.take_back(id, ids))
      })

      is_started = visit.slot("Streak").value.progress == :under_way
      expect replies.map(reply => reply.status()) == [if is_started { 200 } else { 400 }, 400, 200]
      expect replies[2].contains("Streak") == is_started and visit.standing("Cleavage") == :refused
    })
  })
}

// ## Through the page

test "an owner allows the suggestion in one step that shows every mark" with test_tabs {
  play(() => {
    visit = Visit(sample_museum())
    (home, bench) = (visit.page(visit.owner), visit.page(visit.museum.curator))
    expect not bench.is_visible("Allow the suggestion…")
      and not bench.is_visible("Make your own plan…")
    bench.click("Ask for these tests")
    wait(15s)
    home.click("Refuse Scratch")
    wait(1s)
    home.click("Allow the suggestion…")
    expect home.texts(css("dialog .figure strong")) == ["8 of 24", "3 of 24"]
    expect home.texts(css("dialog h3, dialog .mark")) == [
      "Streak",
      "One corner is worn flat, by about the width of a pinhead.",
      "Cleavage",
      "A chip the size of a grain of rice is broken off.",
    ]

    home.click("Allow this plan")
    expect home.count(css("dialog")) == 0
      and home.texts(css(".plan strong")) == ["Streak", "Cleavage"]
    expect home.texts(css(".asked h3")) == ["Acid"]
  })
}

test "an owner sees the figure as she chooses her own plan and its order" with test_tabs {
  play(() => {
    visit = Visit(sample_museum())
    visit.allow_plan(["Scratch", "Streak"])
    (home, figures) = (visit.page(visit.owner), css("dialog .figure strong"))
    home.click("Make your own plan…")
    expect home.texts(figures) == ["8 of 24"] and not home.is_visible("Allow this plan")
    for (label, figure) in [
      ("Add Streak", "8 of 24"),
      ("Add Cleavage", "3 of 24"),
      ("Remove Streak", "4 of 24"),
      ("Add Streak", "3 of 24"),
    ] {
      home.click(label)
      expect home.texts(figures) == ["8 of 24", figure]
    }

    expect home.has_text(css("dialog"), "and its permission for Scratch.")
    home.focus(css("dialog li:nth-child(2) > button:not(.ghost)"))
    for key in ["space", "up", "space"] { home.press(key) }
    expect home.texts(css("dialog h3")) == ["Streak", "Cleavage"]
    home.click("Allow this plan")
    expect visit.told()[0] == "allowed a plan: Streak, then Cleavage"
  })
}

test "a plan is stopped once if its figure changes while the owner is reading" with test_tabs {
  play(() => {
    visit = Visit(sample_museum())
    home = visit.page(visit.owner)
    home.click("Allow the suggestion…")
    visit.enter("Heft", "Very heavy")
    expect becomes_true(15s, () => home.texts(css("dialog .figure strong")).last() == "2 of 2")
    wait(1s)
    home.click("Allow this plan")
    expect visit.standing("Acid") == :not_asked
    home.click("Allow this plan")
    expect visit.standing("Acid") is :planned(_)
  })
}

test "an owner is told if a test that she has chosen is retired, and can take it out"
    with test_tabs {
  play(() => {
    visit = Visit(sample_museum())
    home = visit.page(visit.owner)
    home.click("Allow the suggestion…")
    visit.museum.set_retired("Acid", true)
    expect becomes_true(15s, () => home.is_visible("Acid can no longer be in a plan."))
    expect not home.is_visible("Allow this plan")
    wait(1s)
    for label in ["Remove Acid", "Allow this plan"] { home.click(label) }
    expect visit.told()[0] == "allowed a plan: Scratch"
  })
}
