import test_tabs { css }
import server/scenarios { becomes_true, wait }
import ./account { joined }
import ./main { play }
import ./museum { Visit, sample_museum, small_museum }
import ./people { invited }
import ./trials

with scenarios

test "the owner reads a curator's report, and reopening it revives no permission" with test_tabs {
  play(() => {
    (museum, ann) = (small_museum(), joined("ann"))
    shard = museum.visit(ann, "Shard")
    shard.enter("Luster", "Glassy")
    shard.allow("Acid")
    bench = shard.page(museum.curator)
    bench.click("Write the report")
    bench.type("What is it?", "Quartz")
    bench.type("Remarks", "Its six sides give it away.")
    bench.click("Send the report")

    home = shard.page(ann)
    expect home.texts(css(".report h2, .report p"))
      == ["Quartz", "Its six sides give it away.", "The tests didn't rule out Calcite."]
    expect home.count(css(".prospect")) == 0 and not home.is_visible("Reopen")
    expect shard.enter("Luster", "Metallic") fails e and e.message.contains("Reopen it first")

    bench.click("Reopen")
    expect bench.is_visible("Ask the owner about Acid")
  })
}

test "a report that can't say for certain names the minerals that are left" with test_tabs {
  play(() => {
    cube = Visit(sample_museum())
    cube.observe([("Luster", "Metallic"), ("Heft", "Very heavy")])
    bench = cube.page(cube.museum.curator)
    bench.click("Write the report")
    bench.type("What is it?", "We can't say for certain")
    bench.click("Send the report")

    expect cube.page(cube.owner).texts(css(".report h2, .report p"))
      == ["Not identified for certain", "The tests didn't rule out Galena, Gold."]
    expect cube.told()[0] == "reported it as not identified"
    expect cube.owner.open_tab("/").texts(css(".badge, .answer"))
      == ["Reported", "2 of 24 possible"]
  })
}

test "a report still names a mineral that has been removed from the table" with test_tabs {
  play(() => {
    cube = Visit(sample_museum())
    cube.observe([("Luster", "Metallic"), ("Heft", "Very heavy")])
    cube.report("Gold")
    cube.museum.remove("Gold")
    home = cube.page(cube.owner)
    expect home.texts(css(".report h2, .report p")) == ["Gold", "The tests didn't rule out Galena."]
    expect home.texts(css(".tray strong")) == ["Galena"]
  })
}

test "a report can't name a mineral that's ruled out, or go ahead of a result" {
  play(() => {
    (museum, ann) = (small_museum(), joined("ann"))
    (shard, curator) = (museum.visit(ann, "Shard"), museum.curator)
    shard.enter("Luster", "Glassy")
    expect shard.report("Pyrite") fails e
      and e.message == "That mineral isn't one of the candidates."

    quartz = shard.reporting("Quartz")
    expect ann.send(quartz) fails e and e.kind is :forbidden
    shard.allow("Acid")
    shard.start("Acid")
    expect curator.send(quartz) fails e and e.message.contains("under way")
    shard.enter("Acid", "Fizz")
    expect curator.send(quartz) fails e and e.code == "changed_elsewhere"
  })
}

test "withdrawing a specimen ends its permissions, and keeps its refusals" with test_tabs {
  play(() => {
    (museum, ann) = (small_museum(), joined("ann"))
    cube = museum.visit(ann, "Cube")
    cube.allow("Acid")
    cube.refuse("Streak")
    late_calls = [
      Server.trials.start(cube.slot("Acid")),
      cube.entering("Luster", "Metallic"),
    ]

    home = cube.page(ann)
    for label in ["Withdraw", "Withdraw it"] { home.click(label) }
    for call in late_calls {
      expect museum.curator.send(call) fails e and e.message.contains("has been withdrawn")
    }

    expect museum.curator.send(Server.closing.resubmit(cube.id, 1)) fails e and e.kind is :forbidden
    home.click("Submit it again")
    expect cube.standing("Acid") == :not_asked
    expect cube.standing("Streak") == :refused
  })
}

test "a test that was under way when its specimen was withdrawn still gets its result" {
  play(() => {
    cube = Visit(small_museum())
    cube.allow("Acid")
    cube.start("Acid")
    cube.withdraw()
    cube.enter("Acid", "Fizz")
    expect cube.possible() == "Calcite"
  })
}

test "a curator keeps her remarks if the specimen is withdrawn while she writes" with test_tabs {
  play(() => {
    (museum, ann) = (small_museum(), joined("ann"))
    cube = museum.visit(ann, "Cube")
    bench = cube.page(museum.curator)
    bench.click("Write the report")
    bench.type("Remarks", "A long account.")
    cube.withdraw()
    expect becomes_true(15s, () => bench.count(css(".prospect")) == 0)
    expect bench.is_visible("Report to the owner") and bench.value("Remarks") == "A long account."
    bench.click("Send the report")
    expect bench.is_visible("This specimen has been withdrawn by its owner.")

    cube.submit_again()
    bench.click("Send the report")
    expect cube.overview().report?.remarks == "A long account."
    expect bench.count(css("dialog")) == 0
  })
}

test "a Reopen that arrives late doesn't take down a colleague's newer report" with test_tabs {
  play(() => {
    (museum, ann, (cora, _)) = (sample_museum(), joined("ann"), invited("cora", :curator))
    cube = museum.visit(ann, "Cube")
    cora.send(cube.reporting("Apatite"))
    (bench, other_bench) = (cube.page(museum.curator), cube.page(cora))
    bench.set_network(:late_request(5s))
    bench.click("Reopen")
    other_bench.click("Reopen")
    cora.send(cube.reporting("Azurite"))
    wait(6s)
    expect cube.overview().report?.mineral == "Azurite"
    expect cube.told().count(line => line == "reopened it") == 1
    expect bench.screen().contains("The report has changed")
  })
}

type Sequel = nothing | reopened | other_mineral | other_remarks | same_words

test "Reopen takes down just the report that it was pressed for" with test_tabs {
  (sequel, is_pressed_first) = (each(Sequel.all), each(true, false))
  play(() => {
    (museum, ann, (cora, _)) = (small_museum(), joined("ann"), invited("cora", :curator))
    cube = museum.visit(ann, "Cube")
    cora.send(cube.reporting("Pyrite"))
    (bench, other_bench) = (cube.page(museum.curator), cube.page(cora))
    if is_pressed_first {
      bench.set_network(:late_request(5s))
      bench.click("Reopen")
    }

    if sequel != :nothing { other_bench.click("Reopen") }
    match sequel {
      :nothing | :reopened => {}
      :other_mineral => cora.send(cube.reporting("Quartz"))
      :other_remarks => cora.send(cube.reporting("Pyrite", "I've checked."))
      :same_words => cora.send(cube.reporting("Pyrite"))
    }

    // Otherwise the new report comes onto her screen just as she presses.
    if not is_pressed_first {
      wait(1s)
      if sequel != :reopened { bench.click("Reopen") }
    }

    wait(6s)
    is_replaced = sequel is not :nothing | :reopened
    expect (cube.overview().report is not none) == is_replaced
    expect bench.screen().contains("The report has changed") == is_replaced
    expect cube.told().count(line => line == "reopened it") == 1
  })
}

const newer_withdrawal =
  "You've withdrawn this specimen again since this page showed it, so it stays withdrawn."

test "a “Submit it again” that arrives late doesn't undo a newer withdrawal" with test_tabs {
  play(() => {
    (museum, ann) = (sample_museum(), joined("ann"))
    cube = museum.visit(ann, "Cube")
    cube.withdraw()
    (home, phone) = (cube.page(ann), ann.open_tab("/specimens/{cube.id}", browser: "phone"))
    home.set_network(:offline)
    home.click("Submit it again")
    for label in ["Submit it again", "Withdraw", "Withdraw it"] { phone.click(label) }
    wait(5s)
    home.set_network(:ok)
    wait(2s)
    expect cube.told() == ["withdrew it", "reopened it", "withdrew it", "registered it"]
    expect cube.overview().is_withdrawn and home.is_visible(newer_withdrawal)

    home.click("Submit it again")
    expect not cube.overview().is_withdrawn
  })
}

const ways_to_go_ahead: List<List<Text>> = [
  ["Allow Acid", "Allow this test"],
  ["Make your own plan…", "Add Acid", "Allow this plan"],
  ["Submit it again"],
]

// What an owner does on another device. She may withdraw from a screen that's out of date.
type Elsewhere = withdraw | resubmit

const errands: List<List<Elsewhere>> = [
  [],
  [:withdraw],
  [:resubmit],
  [:withdraw, :resubmit],
  [:resubmit, :withdraw],
  [:resubmit, :withdraw, :resubmit],
  [:resubmit, :withdraw, :resubmit, :withdraw],
]

test "what an owner sent counts when it arrives, unless she has withdrawn the specimen since"
    with test_tabs {
  set_time_limit(5m)
  (presses, steps) = (each(ways_to_go_ahead), each(errands))
  play(() => {
    (museum, ann) = (small_museum(), joined("ann"))
    cube = museum.visit(ann, "Cube")
    is_yes = presses.size > 1
    if not is_yes { cube.withdraw() }
    home = cube.page(ann)
    home.set_network(:late_request(20s))
    for label in presses { home.click(label) }

    var is_withdrawn = not is_yes
    for step in steps {
      if step == :withdraw {
        cube.withdraw()
      } else if is_withdrawn {
        ann.open_tab("/specimens/{cube.id}", browser: "phone").click("Submit it again")
      }

      is_withdrawn = step == :withdraw
    }

    history = cube.told()
    wait(21s)
    counts = not steps.has(:withdraw) and (is_yes or is_withdrawn)
    expect cube.told().size == history.size + (if counts { 1 } else { 0 })
    expect cube.overview().is_withdrawn == (is_withdrawn and not counts)
    expect home.is_visible(newer_withdrawal) == (is_withdrawn and not counts and not is_yes)
  })
}
