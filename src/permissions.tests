import calls { Edit }
import tasks
import test_tabs { css }
import server/scenarios { becomes_true, kill, start, wait }
import ./account { joined, signed_in }
import ./main { play }
import ./minerals { MineralDetails }
import ./museum {
  Museum, agree, possible, prospect, registered, results, sample_museum, small_museum,
}
import ./people { invited }

with scenarios

test "a permission is good for one attempt, at one test, on one specimen" {
  play(() => {
    (museum, ann) = (small_museum(), joined("ann"))
    (cube, other) = (registered(ann, "Cube"), registered(ann, "Other"))
    not_allowed = "Don't start. The owner hasn't allowed that test."
    museum.curator.send(Server.permissions.ask(cube, museum.streak))
    expect museum.start(cube, museum.streak) fails e and e.message == not_allowed

    agree(ann, cube, museum.streak)
    expect museum.start(other, museum.streak) fails e and e.message == not_allowed
    expect museum.start(cube, museum.acid) fails e and e.message == not_allowed
    museum.start(cube, museum.streak)
    expect museum.start(cube, museum.streak) fails e and e.message.contains("already been started")
    museum.enter(cube, museum.streak, none)
    expect museum.start(cube, museum.streak) fails e and e.message == not_allowed

    agree(ann, cube, museum.streak)
    museum.start(cube, museum.streak)
    museum.enter(cube, museum.streak, 2)
    expect possible(ann, cube) == "Hematite, Quartz"
  })
}

test "nobody can answer for the owner" {
  play(() => {
    (museum, ann, bo) = (small_museum(), joined("ann"), joined("bo"))
    cube = registered(ann, "Cube")
    yes = Server.permissions.allow(Seen.of(prospect(ann, cube, museum.acid).offer))
    no = Server.permissions.refuse(cube, museum.acid)
    expect museum.curator.send(yes) fails e and e.kind is :forbidden
    expect museum.curator.send(no) fails e and e.kind is :forbidden
    expect bo.send(yes) fails e and e.kind is :not_found
    expect bo.send(no) fails e and e.kind is :not_found
  })
}

test "a permission that's taken back stays so, through a late yes and a restart" {
  play(() => {
    (museum, ann) = (small_museum(), joined("ann"))
    cube = registered(ann, "Cube")
    no = Server.permissions.refuse(cube, museum.acid)
    _ = ann.send(no)
    late_yes = Server.permissions.allow(Seen.of(prospect(ann, cube, museum.acid).offer))
    agree(ann, cube, museum.acid)
    _ = ann.send(no)
    kill()
    start([])
    expect ann.send(late_yes) fails e and e.code == "changed_elsewhere"
    expect museum.start(cube, museum.acid) fails e and e.message.contains("has refused")
    expect museum.curator.send(Server.permissions.ask(cube, museum.acid)) fails e
      and e.message.contains("only they can change that")
  })
}

test "a yes that's delayed can't undo a later no, even if that repeats a refusal" {
  play(() => {
    (museum, ann) = (small_museum(), joined("ann"))
    cube = registered(ann, "Cube")
    no = Server.permissions.refuse(cube, museum.acid)
    _ = ann.send(no)
    late_yes = Server.permissions.allow(Seen.of(prospect(ann, cube, museum.acid).offer))
    _ = ann.send(no)
    expect ann.send(late_yes) fails e and e.code == "changed_elsewhere"
    expect museum.start(cube, museum.acid) fails e and e.message.contains("has refused")
  })
}

test "a permission runs out after 30 days" {
  set_time_limit(2m)
  play(() => {
    var museum = small_museum()
    ann = joined("ann")
    cube = registered(ann, "Cube")
    for test_id in [museum.streak, museum.acid] { agree(ann, cube, test_id) }
    kill()
    wait(719h)
    start([])
    museum.curator = signed_in("admin")
    museum.start(cube, museum.streak)
    wait(1h)
    expect museum.start(cube, museum.acid) fails e and e.message.contains("has run out")
  })
}

test "rewording a test ends its permissions, even if it's worded back" {
  play(() => {
    (museum, ann) = (small_museum(), joined("ann"))
    (cube, other) = (registered(ann, "Cube"), registered(ann, "Other"))
    agree(ann, cube, museum.acid)
    yes_to_a_spot = Server.permissions.allow(Seen.of(prospect(ann, other, museum.acid).offer))
    museum.set_mark("Acid", "A hole")
    expect ann.send(yes_to_a_spot) fails e and e.code == "changed_elsewhere"
    museum.set_mark("Acid", "A dull spot")
    expect museum.start(cube, museum.acid) fails e and e.message.contains("has been revised")
  })
}

test "bringing back a retired test doesn't bring back its permissions" {
  play(() => {
    (museum, ann) = (small_museum(), joined("ann"))
    cube = registered(ann, "Cube")
    agree(ann, cube, museum.acid)
    museum.retire_and_bring_back("Acid")
    expect museum.start(cube, museum.acid) fails e and e.message.contains("has been revised")
  })
}

test "calling a test harmless doesn't get round a refusal" {
  play(() => {
    (museum, ann) = (small_museum(), joined("ann"))
    cube = registered(ann, "Cube")
    _ = ann.send(Server.permissions.refuse(cube, museum.acid))
    museum.set_mark("Acid", none)
    expect museum.enter(cube, museum.acid, 1) fails e and e.message.contains("owner's permission")
    agree(ann, cube, museum.acid)
    museum.enter(cube, museum.acid, 1)
  })
}

test "a permission can't be used while its owner is locked out, and so can't take it back" {
  play(() => {
    (museum, (ann, ann_id)) = (small_museum(), invited("ann"))
    cube = registered(ann, "Cube")
    agree(ann, cube, museum.acid)
    museum.curator.send(Server.people.set_disabled(ann_id, true))
    expect ann.send(Server.permissions.refuse(cube, museum.acid)) fails e and e.kind is :signed_out
    expect museum.start(cube, museum.acid) fails e and e.message.contains("account is disabled")

    museum.curator.send(Server.people.set_disabled(ann_id, false))
    museum.start(cube, museum.acid)
  })
}

test "if an owner says no just as the curator starts, exactly one of them succeeds" {
  play(() => {
    (museum, ann) = (small_museum(), joined("ann"))
    cube = registered(ann, "Cube")
    agree(ann, cube, museum.acid)
    starting = Server.trials.start(museum.slot(cube, museum.acid))
    simulate(only: [], () => {
      replies = tasks.map_index(2, i => if i == 0 {
        museum.curator.post_call(starting)
      } else {
        ann.post_call(Server.permissions.refuse(cube, museum.acid))
      })

      if museum.slot(cube, museum.acid).value.progress == :under_way {
        expect replies[0].status() == 200 and replies[1].contains("already been started")
      } else {
        expect replies[0].contains("has refused") and replies[1].status() == 200
      }
    })
  })
}

// ## Through the page

test "a curator asks, the owner allows one test and refuses another, and she runs it"
    with test_tabs {
  play(() => {
    (museum, ann) = (small_museum(), joined("ann"))
    address = "/specimens/{registered(ann, "Cube")}"
    (home, bench) = (ann.open_tab(address), museum.curator.open_tab(address))
    for name in ["Streak", "Acid"] { bench.click("Ask the owner about {name}") }
    expect not bench.is_visible("Start Acid") and not bench.is_visible("Allow Acid")
    expect becomes_true(15s, () => home.texts(css(".banner strong")) == ["Streak, Acid"])

    home.click("Refuse Streak")
    home.click("Allow Acid")
    expect home.has_text(css("dialog"), "A dull spot")
    expect home.has_text(css("dialog"), "you may prefer to wait")
    expect home.texts(css("dialog .worst-case strong")) == ["4 of 5"]
    home.click("Allow this test")
    expect home.texts(css(".prospect .badge")) == ["Refused", "Allowed"]
    expect home.count(css(".banner")) == 0
    expect home.has_text(css(".standing"), "Mar 31, 2027") and not home.is_visible("Start Acid")

    expect becomes_true(15s, () => bench.is_visible("Start Acid"))
    bench.click("Start Acid")
    expect bench.is_visible("The permission is current. Go ahead.")
    expect becomes_true(15s, () => home.is_visible("Acid is under way."))
    for label in ["Enter result: Acid", "Fizz"] { bench.click(label) }
    expect becomes_true(15s, () => home.is_visible("Only Calcite is still possible"))
  })
}

test "a curator whose screen is behind is told not to start" with test_tabs {
  play(() => {
    (museum, ann) = (small_museum(), joined("ann"))
    cube = registered(ann, "Cube")
    agree(ann, cube, museum.acid)
    (home, bench) =
      (ann.open_tab("/specimens/{cube}"), museum.curator.open_tab("/specimens/{cube}"))
    bench.set_network(:late_request(2s))
    bench.click("Start Acid")
    home.click("Take back Acid")
    expect becomes_true(
      15s,
      () => bench.is_visible("Don't start. The owner has refused that test."),
    )
    expect not bench.is_visible("The permission is current. Go ahead.")
  })
}

test "an owner who takes back a permission too late is told so" with test_tabs {
  play(() => {
    (museum, ann) = (small_museum(), joined("ann"))
    cube = registered(ann, "Cube")
    agree(ann, cube, museum.acid)
    home = ann.open_tab("/specimens/{cube}")
    home.set_network(:late_request(2s))
    home.click("Take back Acid")
    museum.start(cube, museum.acid)
    notice = "It was too late for Acid. That test has already been started."
    expect becomes_true(15s, () => home.is_visible(notice))
  })
}

test "an owner who lifts a refusal of a harmless test is told what that means, and can undo it"
    with test_tabs {
  play(() => {
    (museum, ann) = (small_museum(), joined("ann"))
    cube = registered(ann, "Cube")
    _ = ann.send(Server.permissions.refuse(cube, museum.acid))
    museum.set_mark("Acid", none)
    home = ann.open_tab("/specimens/{cube}")
    home.click("Allow Acid")
    expect not home.has_text(css("dialog"), "one attempt")
    expect home.has_text(css("dialog"), "they won't need to ask you again")
    home.click("Allow this test")
    expect not home.is_visible("Allow Acid")

    home.click("Refuse Acid")
    expect museum.enter(cube, museum.acid, 1) fails e and e.message.contains("owner's permission")
  })
}

test "a yes is stopped once if the figures change while the owner is reading" with test_tabs {
  play(() => {
    (museum, ann) = (small_museum(), joined("ann"))
    cube = registered(ann, "Cube")
    home = ann.open_tab("/specimens/{cube}")
    home.click("Allow Acid")
    museum.enter(cube, museum.luster, 2)
    expect becomes_true(15s, () => home.texts(css("dialog .worst-case strong")) == ["1 of 2"])
    expect not home.has_text(css("dialog"), "you may prefer to wait")
    home.click("Allow this test")
    expect prospect(ann, cube, museum.acid).standing == :not_asked
    home.click("Allow this test")
    expect prospect(ann, cube, museum.acid).standing is :allowed(_)
  })
}

test "calling a test harmless doesn't get round a request that's waiting" with test_tabs {
  play(() => {
    (museum, ann, bo) = (sample_museum(), joined("ann"), joined("bo"))
    (cube, pebble) = (registered(ann, "Cube"), registered(bo, "Pebble"))
    museum.curator.send(Server.permissions.ask(cube, museum.streak))
    museum.set_mark("Streak", none)
    expect museum.enter(cube, museum.streak, 1) fails e
      and e.message == "That test is still waiting for the owner's permission."
    museum.enter(pebble, museum.streak, 1)
    expect ann.open_tab("/").texts(css(".badge")) == ["Needs your answer"]
    expect museum.curator.open_tab("/").is_visible("Waiting for owner")

    (home, bench) =
      (ann.open_tab("/specimens/{cube}"), museum.curator.open_tab("/specimens/{cube}"))
    for tab in [home, bench] {
      expect tab.texts(css(".prospect .badge, .standing")) == [
        "Permission requested",
        "The museum now calls this test harmless, but it's still waiting for the owner's answer.",
      ]
    }

    expect not bench.is_visible("Enter result: Streak")
    expect home.attribute(css(".banner a"), "href") == "#harmless"
    expect home.texts(css("#harmless .asked h3")) == ["Streak"]
    home.click("Allow Streak")
    expect home.has_text(css("dialog"), "If you allow it, they won't need to ask you again.")
    home.click("Allow this test")
    museum.enter(cube, museum.streak, 1)
    expect results(ann, cube) == ("Streak: White", 15)
  })
}

// Each changes one thing in the question about Streak. The first three leave its figures alone.
type Meanwhile = mineral_renamed | cells_swapped | result_renamed | mark_reworded | mineral_added

fn Meanwhile.make(self, museum: Museum) {
  curator = museum.curator
  [calcite, hematite, ..] = curator.send(Server.minerals.list()) else never
  match self {
    :mineral_renamed => {
      renamed = MineralDetails { ..calcite.details, name: "Calcspar" }
      _ = curator.send(Server.minerals.update(calcite.id, Edit.of(calcite.details, renamed)))
    }
    :cells_swapped => for (edited, other) in [(calcite, hematite), (hematite, calcite)] {
      swapped = MineralDetails { ..edited.details, cells: other.details.cells }
      _ = curator.send(Server.minerals.update(edited.id, Edit.of(edited.details, swapped)))
    }
    :result_renamed => museum.rename_result("Streak", "Black", "Gray")
    :mark_reworded => museum.set_mark("Streak", "A gouge")
    :mineral_added =>
      _ = curator.send(Server.minerals.add(MineralDetails { name: "Opal", caption: "", cells: [] }))
  }
}

test "a yes that's on its way is refused if anything that the owner was shown changes"
    with test_tabs {
  meanwhile = each(Meanwhile.all)
  play(() => {
    (museum, ann) = (small_museum(), joined("ann"))
    cube = registered(ann, "Cube")
    home = ann.open_tab("/specimens/{cube}")
    home.click("Allow Streak")
    home.set_network(:late_request(2s))
    home.click("Allow this test")
    meanwhile.make(museum)
    wait(3s)
    expect home.has_text(css("dialog"), "changed")
    expect museum.start(cube, museum.streak) fails e and e.message.contains("hasn't allowed")
    home.click("Allow this test")
    museum.start(cube, museum.streak)
  })
}
