import calls { Edit }
import tasks
import test_tabs { css }
import server/scenarios { becomes_true, checkpoint, kill, start, wait }
import ./account { joined }
import ./main { play }
import ./minerals { MineralDetails }
import ./museum { Museum, Visit, sample_museum, small_museum }
import ./people { invited }
import ./trials

with scenarios

test "a permission is good for one attempt, at one test, on one specimen" {
  play(() => {
    (museum, ann) = (small_museum(), joined("ann"))
    (cube, other) = (museum.visit(ann, "Cube"), museum.visit(ann, "Other"))
    not_allowed = "Don't start. The owner hasn't allowed that test."
    cube.ask("Streak")
    expect cube.start("Streak") fails e and e.message == not_allowed

    cube.allow("Streak")
    expect other.start("Streak") fails e and e.message == not_allowed
    expect cube.start("Acid") fails e and e.message == not_allowed
    cube.start("Streak")
    expect cube.start("Streak") fails e and e.message.contains("already been started")
    cube.enter("Streak", "No clear result")
    expect cube.start("Streak") fails e and e.message == not_allowed

    cube.allow_and_attempt("Streak", "Red")
    expect cube.possible() == "Hematite, Quartz"
  })
}

test "nobody can answer for the owner" {
  play(() => {
    (museum, ann, bo) = (small_museum(), joined("ann"), joined("bo"))
    cube = museum.visit(ann, "Cube")
    yes = Server.permissions.allow(Seen.of(cube.prospect("Acid").offer))
    no = Server.permissions.refuse(cube.id, museum.id_of("Acid"))
    expect museum.curator.send(yes) fails e and e.kind is :forbidden
    expect museum.curator.send(no) fails e and e.kind is :forbidden
    expect bo.send(yes) fails e and e.kind is :not_found
    expect bo.send(no) fails e and e.kind is :not_found
  })
}

test "a permission that's taken back stays so, through a late yes and a restart" {
  play(() => {
    (museum, ann) = (small_museum(), joined("ann"))
    cube = museum.visit(ann, "Cube")
    no = Server.permissions.refuse(cube.id, museum.id_of("Acid"))
    _ = ann.send(no)
    late_yes = Server.permissions.allow(Seen.of(cube.prospect("Acid").offer))
    cube.allow("Acid")
    _ = ann.send(no)
    kill()
    start([])
    expect ann.send(late_yes) fails e and e.code == "changed_elsewhere"
    expect cube.start("Acid") fails e and e.message.contains("has refused")
    expect cube.ask("Acid") fails e and e.message.contains("only they can change that")
  })
}

test "a yes that's delayed can't undo a later no, even if that repeats a refusal" {
  play(() => {
    (museum, ann) = (small_museum(), joined("ann"))
    cube = museum.visit(ann, "Cube")
    no = Server.permissions.refuse(cube.id, museum.id_of("Acid"))
    _ = ann.send(no)
    late_yes = Server.permissions.allow(Seen.of(cube.prospect("Acid").offer))
    _ = ann.send(no)
    expect ann.send(late_yes) fails e and e.code == "changed_elsewhere"
    expect cube.start("Acid") fails e and e.message.contains("has refused")
  })
}

test "a permission runs out after 30 days" {
  set_time_limit(2m)
  play(() => {
    var cube = Visit(small_museum())
    for test in ["Streak", "Acid"] { cube.allow(test) }
    cube.come_back_after(719h)
    cube.start("Streak")
    wait(1h)
    expect cube.start("Acid") fails e and e.message.contains("has run out")
  })
}

test "rewording a test ends its permissions, even if it's worded back" {
  play(() => {
    (museum, ann) = (small_museum(), joined("ann"))
    (cube, other) = (museum.visit(ann, "Cube"), museum.visit(ann, "Other"))
    cube.allow("Acid")
    yes_to_a_spot = Server.permissions.allow(Seen.of(other.prospect("Acid").offer))
    museum.set_mark("Acid", "A hole")
    expect ann.send(yes_to_a_spot) fails e and e.code == "changed_elsewhere"
    museum.set_mark("Acid", "A dull spot")
    expect cube.start("Acid") fails e and e.message.contains("has been revised")
  })
}

test "bringing back a retired test doesn't bring back its permissions" {
  play(() => {
    (museum, ann) = (small_museum(), joined("ann"))
    cube = museum.visit(ann, "Cube")
    cube.allow("Acid")
    museum.retire_and_bring_back("Acid")
    expect cube.start("Acid") fails e and e.message.contains("has been revised")
  })
}

test "calling a test harmless doesn't get round a refusal" {
  play(() => {
    (museum, ann) = (small_museum(), joined("ann"))
    cube = museum.visit(ann, "Cube")
    cube.refuse("Acid")
    museum.set_mark("Acid", none)
    expect cube.enter("Acid", "Fizz") fails e and e.message.contains("owner's permission")
    cube.allow("Acid")
    cube.enter("Acid", "Fizz")
  })
}

test "a permission can't be used while its owner is locked out, and so can't take it back" {
  play(() => {
    (museum, (ann, ann_id)) = (small_museum(), invited("ann"))
    cube = museum.visit(ann, "Cube")
    cube.allow("Acid")
    museum.curator.send(Server.people.set_disabled(ann_id, true))
    expect ann.send(Server.permissions.refuse(cube.id, museum.id_of("Acid"))) fails e
      and e.kind is :signed_out
    expect cube.start("Acid") fails e and e.message.contains("account is disabled")

    museum.curator.send(Server.people.set_disabled(ann_id, false))
    cube.start("Acid")
  })
}

test "if an owner says no just as the curator starts, exactly one of them succeeds" {
  play(() => {
    (museum, ann) = (small_museum(), joined("ann"))
    cube = museum.visit(ann, "Cube")
    cube.allow("Acid")
    starting = Server.trials.start(cube.slot("Acid"))
    simulate(only: [], () => {
      replies = tasks.map_index(2, i => if i == 0 {
        museum.curator.post_call(starting)
      } else {
        ann.post_call(Server.permissions.refuse(cube.id, museum.id_of("Acid")))
      })

      if cube.slot("Acid").value.progress == :under_way {
        expect replies[0].status() == 200 and replies[1].contains("already been started")
      } else {
        expect replies[0].contains("has refused") and replies[1].status() == 200
      }
    })
  })
}

// ## Through the page

test "a curator asks, the owner allows one test and refuses another, and she runs it"
    with test_tabs {
  play(() => {
    [home, bench] = Visit(small_museum()).pages() else never
    for name in ["Streak", "Acid"] { bench.click("Ask the owner about {name}") }
    expect not bench.is_visible("Start Acid") and not bench.is_visible("Allow Acid")
    expect becomes_true(15s, () => home.texts(css(".banner strong")) == ["Streak, Acid"])

    home.click("Refuse Streak")
    home.click("Allow Acid")
    expect home.has_text(css("dialog"), "A dull spot")
    expect home.has_text(css("dialog"), "you may prefer to wait")
    expect home.texts(css("dialog .worst-case strong")) == ["4 of 5"]
    home.click("Allow this test")
    expect home.texts(css(".prospect .badge")) == ["Refused", "Allowed"]
    expect home.count(css(".banner")) == 0
    expect home.has_text(css(".standing"), "Mar 31, 2027") and not home.is_visible("Start Acid")

    expect becomes_true(15s, () => bench.is_visible("Start Acid"))
    bench.click("Start Acid")
    expect bench.is_visible("The permission is current. Go ahead.")
    expect becomes_true(15s, () => home.is_visible("Acid is under way."))
    for label in ["Enter result: Acid", "Fizz"] { bench.click(label) }
    expect becomes_true(15s, () => home.is_visible("Only Calcite is still possible"))
  })
}

test "a curator who owns a specimen asks, allows and starts on one page, and gets no mail"
    with test_tabs {
  play(() => {
    museum = sample_museum()
    (cube, since) = (museum.visit(museum.curator, "Cube"), checkpoint())
    tab = cube.page(museum.curator)
    for label in ["Ask the owner about Acid", "Allow Acid", "Allow this test", "Start Acid"] {
      tab.click(label)
    }

    wait(20s)
    expect cube.told()
      == ["started Acid", "allowed Acid", "asked permission for Acid", "registered it"]
    expect since.outgoing_calls("MAIL admin@example.com").is_empty()
  })
}

test "a curator whose screen is behind is told not to start" with test_tabs {
  play(() => {
    (museum, ann) = (small_museum(), joined("ann"))
    cube = museum.visit(ann, "Cube")
    cube.allow("Acid")
    (home, bench) = (cube.page(ann), cube.page(museum.curator))
    bench.set_network(:late_request(2s))
    bench.click("Start Acid")
    home.click("Take back Acid")
    expect becomes_true(
      15s,
      () => bench.is_visible("Don't start. The owner has refused that test."),
    )
    expect not bench.is_visible("The permission is current. Go ahead.")
  })
}

test "an owner who lifts a refusal of a harmless test is told what that means, and can undo it"
    with test_tabs {
  play(() => {
    (museum, ann) = (small_museum(), joined("ann"))
    cube = museum.visit(ann, "Cube")
    cube.refuse("Acid")
    museum.set_mark("Acid", none)
    home = cube.page(ann)
    home.click("Allow Acid")
    expect not home.has_text(css("dialog"), "one attempt")
    expect home.has_text(css("dialog"), "they won't need to ask you again")
    home.click("Allow this test")
    expect not home.is_visible("Allow Acid")

    home.click("Refuse Acid")
    expect cube.enter("Acid", "Fizz") fails e and e.message.contains("owner's permission")
  })
}

test "a yes is stopped once if the figures change while the owner is reading" with test_tabs {
  play(() => {
    (museum, ann) = (small_museum(), joined("ann"))
    cube = museum.visit(ann, "Cube")
    home = cube.page(ann)
    home.click("Allow Acid")
    cube.enter("Luster", "Glassy")
    expect becomes_true(15s, () => home.texts(css("dialog .worst-case strong")) == ["1 of 2"])
    expect not home.has_text(css("dialog"), "you may prefer to wait")
    home.click("Allow this test")
    expect cube.standing("Acid") == :not_asked
    home.click("Allow this test")
    expect cube.standing("Acid") is :allowed(_)
  })
}

test "calling a test harmless doesn't get round a request that's waiting" with test_tabs {
  play(() => {
    (museum, ann, bo) = (sample_museum(), joined("ann"), joined("bo"))
    (cube, pebble) = (museum.visit(ann, "Cube"), museum.visit(bo, "Pebble"))
    cube.ask("Streak")
    museum.set_mark("Streak", none)
    expect cube.enter("Streak", "White") fails e
      and e.message == "That test is still waiting for the owner's permission."
    pebble.enter("Streak", "White")
    expect ann.open_tab("/").texts(css(".badge")) == ["Needs your answer"]
    expect museum.curator.open_tab("/").is_visible("Waiting for owner")

    (home, bench) = (cube.page(ann), cube.page(museum.curator))
    for tab in [home, bench] {
      expect tab.texts(css(".prospect .badge, .standing")) == [
        "Permission requested",
        "The museum now calls this test harmless, but it's still waiting for the owner's answer.",
      ]
    }

    expect not bench.is_visible("Enter result: Streak")
    expect home.attribute(css(".banner a"), "href") == "#harmless"
    expect home.texts(css("#harmless .asked h3")) == ["Streak"]
    home.click("Allow Streak")
    expect home.has_text(css("dialog"), "If you allow it, they won't need to ask you again.")
    home.click("Allow this test")
    cube.enter("Streak", "White")
    expect cube.results() == ("Streak: White", 15)
  })
}

// Each changes one thing in the question about Streak. The first three leave its figures alone.
type Meanwhile = mineral_renamed | cells_swapped | result_renamed | mark_reworded | mineral_added

fn Meanwhile.make(self, museum: Museum) {
  curator = museum.curator
  [calcite, hematite, ..] = curator.send(Server.minerals.list()) else never
  match self {
    :mineral_renamed => {
      renamed = MineralDetails { ..calcite.details, name: "Calcspar" }
      _ = curator.send(Server.minerals.update(calcite.id, Edit.of(calcite.details, renamed)))
    }
    :cells_swapped => for (edited, other) in [(calcite, hematite), (hematite, calcite)] {
      swapped = MineralDetails { ..edited.details, cells: other.details.cells }
      _ = curator.send(Server.minerals.update(edited.id, Edit.of(edited.details, swapped)))
    }
    :result_renamed => museum.rename_result("Streak", "Black", "Gray")
    :mark_reworded => museum.set_mark("Streak", "A gouge")
    :mineral_added =>
      _ = curator.send(Server.minerals.add(MineralDetails { name: "Opal", caption: "", cells: [] }))
  }
}

test "a yes that's on its way is refused if anything that the owner was shown changes"
    with test_tabs {
  meanwhile = each(Meanwhile.all)
  play(() => {
    (museum, ann) = (small_museum(), joined("ann"))
    cube = museum.visit(ann, "Cube")
    home = cube.page(ann)
    home.click("Allow Streak")
    home.set_network(:late_request(2s))
    home.click("Allow this test")
    meanwhile.make(museum)
    wait(3s)
    expect home.has_text(css("dialog"), "changed")
    expect cube.start("Streak") fails e and e.message.contains("hasn't allowed")
    home.click("Allow this test")
    cube.start("Streak")
  })
}
