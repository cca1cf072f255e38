import test_tabs { css }
import server/scenarios { TestClient, becomes_true, wait }
import ./account { joined }
import ./main { play }
import ./museum {
  agree, possible, prospect, registered, sample_museum, shortlist, small_museum, submit_again, told,
}
import ./people { invited }
import ./trials
import ./specimens

with scenarios

test "the owner reads a curator's report, and reopening it revives no permission" with test_tabs {
  play(() => {
    (museum, ann) = (small_museum(), joined("ann"))
    shard = registered(ann, "Shard")
    museum.enter(shard, museum.luster, 2)
    agree(ann, shard, museum.acid)
    bench = museum.curator.open_tab("/specimens/{shard}")
    bench.click("Write the report")
    bench.type("What is it?", "Quartz")
    bench.type("Remarks", "Its six sides give it away.")
    bench.click("Send the report")

    home = ann.open_tab("/specimens/{shard}")
    expect home.texts(css(".report h2, .report p"))
      == ["Quartz", "Its six sides give it away.", "The tests didn't rule out Calcite."]
    expect home.count(css(".prospect")) == 0 and not home.is_visible("Reopen")
    expect museum.enter(shard, museum.luster, 1) fails e and e.message.contains("Reopen it first")

    bench.click("Reopen")
    expect bench.is_visible("Ask the owner about Acid")
  })
}

test "a report can't name a mineral that's ruled out, or go ahead of a result" {
  play(() => {
    (museum, ann) = (small_museum(), joined("ann"))
    (shard, curator) = (registered(ann, "Shard"), museum.curator)
    museum.enter(shard, museum.luster, 2)
    seen = shortlist(curator, shard)
    expect curator.send(Server.closing.report(seen, "Pyrite", "")) fails e
      and e.message == "That mineral isn't one of the candidates."

    quartz = Server.closing.report(seen, "Quartz", "")
    expect ann.send(quartz) fails e and e.kind is :forbidden
    agree(ann, shard, museum.acid)
    museum.start(shard, museum.acid)
    expect curator.send(quartz) fails e and e.message.contains("under way")
    museum.enter(shard, museum.acid, 1)
    expect curator.send(quartz) fails e and e.code == "changed_elsewhere"
  })
}

test "withdrawing a specimen ends its permissions, and keeps its refusals" with test_tabs {
  play(() => {
    (museum, ann) = (small_museum(), joined("ann"))
    cube = registered(ann, "Cube")
    agree(ann, cube, museum.acid)
    _ = ann.send(Server.permissions.refuse(cube, museum.streak))
    late_calls = [
      Server.trials.start(museum.slot(cube, museum.acid)),
      Server.trials.enter_result(museum.slot(cube, museum.luster), 1),
    ]

    home = ann.open_tab("/specimens/{cube}")
    for label in ["Withdraw", "Withdraw it"] { home.click(label) }
    for call in late_calls {
      expect museum.curator.send(call) fails e and e.message.contains("has been withdrawn")
    }

    expect museum.curator.send(Server.closing.resubmit(cube, 1)) fails e and e.kind is :forbidden
    home.click("Submit it again")
    expect prospect(ann, cube, museum.acid).standing == :not_asked
    expect prospect(ann, cube, museum.streak).standing == :refused
  })
}

test "a test that was under way when its specimen was withdrawn still gets its result" {
  play(() => {
    (museum, ann) = (small_museum(), joined("ann"))
    cube = registered(ann, "Cube")
    agree(ann, cube, museum.acid)
    museum.start(cube, museum.acid)
    _ = ann.send(Server.closing.withdraw(cube))
    museum.enter(cube, museum.acid, 1)
    expect possible(ann, cube) == "Calcite"
  })
}

test "a curator keeps her remarks if the specimen is withdrawn while she writes" with test_tabs {
  play(() => {
    (museum, ann) = (small_museum(), joined("ann"))
    cube = registered(ann, "Cube")
    bench = museum.curator.open_tab("/specimens/{cube}")
    bench.click("Write the report")
    bench.type("Remarks", "A long account.")
    _ = ann.send(Server.closing.withdraw(cube))
    expect becomes_true(15s, () => bench.count(css(".prospect")) == 0)
    expect bench.is_visible("Report to the owner") and bench.value("Remarks") == "A long account."
    bench.click("Send the report")
    expect bench.is_visible("This specimen has been withdrawn by its owner.")

    submit_again(ann, cube)
    bench.click("Send the report")
    expect ann.send(Server.specimens.one(cube)).report?.remarks == "A long account."
    expect bench.count(css("dialog")) == 0
  })
}

fn send_report(curator: TestClient, id: Str, mineral: Text?, remarks: Str = "") {
  curator.send(Server.closing.report(shortlist(curator, id), mineral, remarks))
}

test "a Reopen that arrives late doesn't take down a colleague's newer report" with test_tabs {
  play(() => {
    (museum, ann, (cora, _)) = (sample_museum(), joined("ann"), invited("cora", :curator))
    cube = registered(ann, "Cube")
    send_report(cora, cube, "Apatite")
    (bench, other_bench) =
      (museum.curator.open_tab("/specimens/{cube}"), cora.open_tab("/specimens/{cube}"))
    bench.set_network(:late_request(5s))
    bench.click("Reopen")
    other_bench.click("Reopen")
    send_report(cora, cube, "Azurite")
    wait(6s)
    expect ann.send(Server.specimens.one(cube)).report?.mineral == "Azurite"
    expect told(ann, cube).count(line => line == "reopened it") == 1
    expect bench.screen().contains("The report has changed")
  })
}

type Sequel = nothing | reopened | other_mineral | other_remarks | same_words

test "Reopen takes down just the report that it was pressed for" with test_tabs {
  (sequel, is_pressed_first) = (each(Sequel.all), each(true, false))
  play(() => {
    (museum, ann, (cora, _)) = (small_museum(), joined("ann"), invited("cora", :curator))
    cube = registered(ann, "Cube")
    send_report(cora, cube, "Pyrite")
    (bench, other_bench) =
      (museum.curator.open_tab("/specimens/{cube}"), cora.open_tab("/specimens/{cube}"))
    if is_pressed_first {
      bench.set_network(:late_request(5s))
      bench.click("Reopen")
    }

    if sequel != :nothing { other_bench.click("Reopen") }
    match sequel {
      :nothing | :reopened => {}
      :other_mineral => send_report(cora, cube, "Quartz")
      :other_remarks => send_report(cora, cube, "Pyrite", "I've checked.")
      :same_words => send_report(cora, cube, "Pyrite")
    }

    // Otherwise the new report comes onto her screen just as she presses.
    if not is_pressed_first {
      wait(1s)
      if sequel != :reopened { bench.click("Reopen") }
    }

    wait(6s)
    is_replaced = sequel is not :nothing | :reopened
    expect (ann.send(Server.specimens.one(cube)).report is not none) == is_replaced
    expect bench.screen().contains("The report has changed") == is_replaced
    expect told(ann, cube).count(line => line == "reopened it") == 1
  })
}

const newer_withdrawal =
  "You've withdrawn this specimen again since this page showed it, so it stays withdrawn."

test "a “Submit it again” that arrives late doesn't undo a newer withdrawal" with test_tabs {
  play(() => {
    (_, ann) = (sample_museum(), joined("ann"))
    cube = registered(ann, "Cube")
    _ = ann.send(Server.closing.withdraw(cube))
    (home, phone) =
      (ann.open_tab("/specimens/{cube}"), ann.open_tab("/specimens/{cube}", browser: "phone"))
    home.set_network(:offline)
    home.click("Submit it again")
    for label in ["Submit it again", "Withdraw", "Withdraw it"] { phone.click(label) }
    wait(5s)
    home.set_network(:ok)
    wait(2s)
    expect told(ann, cube) == ["withdrew it", "reopened it", "withdrew it", "registered it"]
    expect ann.send(Server.specimens.one(cube)).is_withdrawn and home.is_visible(newer_withdrawal)

    home.click("Submit it again")
    expect not ann.send(Server.specimens.one(cube)).is_withdrawn
  })
}

const ways_to_go_ahead: List<List<Text>> = [
  ["Allow Acid", "Allow this test"],
  ["Make your own plan…", "Add Acid", "Allow this plan"],
  ["Submit it again"],
]

// What an owner does on another device. She may withdraw from a screen that's out of date.
type Elsewhere = withdraw | resubmit

const errands: List<List<Elsewhere>> = [
  [],
  [:withdraw],
  [:resubmit],
  [:withdraw, :resubmit],
  [:resubmit, :withdraw],
  [:resubmit, :withdraw, :resubmit],
  [:resubmit, :withdraw, :resubmit, :withdraw],
]

test "what an owner sent counts when it arrives, unless she has withdrawn the specimen since"
    with test_tabs {
  set_time_limit(5m)
  (presses, steps) = (each(ways_to_go_ahead), each(errands))
  play(() => {
    (museum, ann) = (small_museum(), joined("ann"))
    cube = registered(ann, "Cube")
    is_yes = presses.size > 1
    if not is_yes { _ = ann.send(Server.closing.withdraw(cube)) }
    home = ann.open_tab("/specimens/{cube}")
    home.set_network(:late_request(20s))
    for label in presses { home.click(label) }

    var is_withdrawn = not is_yes
    for step in steps {
      if step == :withdraw {
        _ = ann.send(Server.closing.withdraw(cube))
      } else if is_withdrawn {
        ann.open_tab("/specimens/{cube}", browser: "phone").click("Submit it again")
      }

      is_withdrawn = step == :withdraw
    }

    history = told(ann, cube)
    wait(21s)
    counts = not steps.has(:withdraw) and (is_yes or is_withdrawn)
    expect told(ann, cube).size == history.size + (if counts { 1 } else { 0 })
    expect ann.send(Server.specimens.one(cube)).is_withdrawn == (is_withdrawn and not counts)
    expect home.is_visible(newer_withdrawal) == (is_withdrawn and not counts and not is_yes)
  })
}
