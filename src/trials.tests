import calls { Edit }
import tasks
import test_tabs { css }
import server/scenarios { TestClient, becomes_true, kill, start, wait }
import ./account { joined }
import ./closing
import ./main { play }
import ./mineral_tests { details }
import ./museum {
  Museum, agree, possible, registered, results, sample_museum, small_museum, submit_again, told,
}
import ./people { invited }
import ./permissions

with scenarios

test "each result narrows the candidates, and a correction brings them back" {
  play(() => {
    (museum, ann) = (small_museum(), joined("ann"))
    (cube, other) = (registered(ann, "Cube"), registered(ann, "Other"))
    museum.enter(cube, museum.luster, 1)
    expect possible(ann, cube) == "Hematite, Magnetite, Pyrite"
    museum.enter(cube, museum.magnet, 1)
    expect possible(ann, cube) == "Hematite, Magnetite"
    museum.enter(cube, museum.magnet, 2)
    expect possible(ann, cube) == "Hematite, Pyrite"
    museum.enter(cube, museum.luster, none)
    expect possible(ann, cube) == "Calcite, Hematite, Pyrite, Quartz"
    expect possible(ann, other) == "Calcite, Hematite, Magnetite, Pyrite, Quartz"
    museum.curator.send(Server.trials.strike_out(museum.slot(cube, museum.magnet)))
    expect possible(ann, cube) == possible(ann, other)
  })
}

test "a result is refused from an owner, or if it isn't listed, or for a test that can't be run" {
  play(() => {
    (museum, ann) = (small_museum(), joined("ann"))
    cube = registered(ann, "Cube")
    by_owner = Server.trials.enter_result(museum.slot(cube, museum.luster), 1)
    expect ann.send(by_owner) fails e and e.kind is :forbidden
    expect museum.enter(cube, museum.magnet, 3) fails e
      and e.message == "That isn't one of this test's results."
    expect museum.enter(cube, museum.streak, 1) fails e and e.message.contains("start it first")

    entering = Server.trials.enter_result(museum.slot(cube, museum.magnet), 1)
    museum.set_retired("Magnet", true)
    expect museum.curator.send(entering) fails e
      and e.message == "The museum no longer offers that test."
  })
}

test "of two curators who enter a result at once, one is told of the other's" {
  play(() => {
    (museum, ann, (cora, _)) = (small_museum(), joined("ann"), invited("cora", :curator))
    seen = museum.slot(registered(ann, "Cube"), museum.magnet)
    curators = [copy museum.curator, cora]
    replies =
      tasks.map_index(2, i => curators[i].post_call(Server.trials.enter_result(seen, i + 1)))
    expect replies.count(reply => reply.status() == 200) == 1
    expect replies.count(reply => reply.contains("changed_elsewhere")) == 1
  })
}

test "a result that a specimen gave can't be removed from its test" {
  play(() => {
    (museum, ann) = (small_museum(), joined("ann"))
    smell = details("Smell", none, ["None", "Clay", "Eggs"])
    id = museum.curator.send(Server.mineral_tests.add(smell))
    museum.enter(registered(ann, "Cube"), id, 3)
    without_eggs = Edit.of(smell, details("Smell", none, ["None", "Clay"]))
    expect museum.curator.send(Server.mineral_tests.update(id, without_eggs)) fails e
      and e.message == "“Eggs” can't be removed, since a specimen gave it."
  })
}

test "an unclear harmless test needs a permission for its result once it leaves a mark" {
  play(() => {
    (museum, ann) = (small_museum(), joined("ann"))
    cube = registered(ann, "Cube")
    museum.enter(cube, museum.magnet, none)
    museum.set_mark("Magnet", "A scuff")
    expect museum.enter(cube, museum.magnet, 1) fails e and e.message.contains("start it first")
    agree(ann, cube, museum.magnet)
    expect museum.enter(cube, museum.magnet, 1) fails e and e.message.contains("start it first")
    museum.start(cube, museum.magnet)
    museum.enter(cube, museum.magnet, 1)
    expect possible(ann, cube) == "Hematite, Magnetite"
  })
}

test "an unclear harmless test takes no result after a withdrawal, a refusal or its retirement" {
  play(() => {
    (museum, ann) = (small_museum(), joined("ann"))
    (cube, shard, pebble) =
      (registered(ann, "Cube"), registered(ann, "Shard"), registered(ann, "Pebble"))
    for id in [cube, shard, pebble] { museum.enter(id, museum.magnet, none) }

    _ = ann.send(Server.closing.withdraw(cube))
    expect museum.enter(cube, museum.magnet, 1) fails e and e.message.contains("been withdrawn")
    submit_again(ann, cube)
    museum.enter(cube, museum.magnet, 1)

    _ = ann.send(Server.permissions.refuse(shard, museum.magnet))
    expect museum.enter(shard, museum.magnet, 1) fails e and e.message.contains("permission")

    museum.set_retired("Magnet", true)
    expect museum.enter(pebble, museum.magnet, 1) fails e and e.message.contains("no longer offers")
  })
}

test "a clear result or a started attempt can be corrected without a permission" {
  play(() => {
    (museum, ann) = (small_museum(), joined("ann"))
    cube = registered(ann, "Cube")
    museum.enter(cube, museum.magnet, 1)
    museum.set_mark("Magnet", "A scuff")
    agree(ann, cube, museum.acid)
    museum.start(cube, museum.acid)
    museum.enter(cube, museum.acid, none)
    _ = ann.send(Server.closing.withdraw(cube))

    museum.enter(cube, museum.magnet, 2)
    for outcome_id in [some(2), none, some(1)] { museum.enter(cube, museum.acid, outcome_id) }
    expect possible(ann, cube) == "Calcite"
  })
}

// ## Striking out
// In the sample table, outcome 1 is Streak's White and Luster's Metallic, and 2 is Luster's Glassy.

fn attempt_streak(museum: Museum, owner: TestClient, id: Str, outcome_id: Int?) {
  agree(owner, id, museum.streak)
  museum.start(id, museum.streak)
  museum.enter(id, museum.streak, outcome_id)
}

test "striking out a second attempt brings back the first, and not its permission" with test_tabs {
  play(() => {
    (museum, ann) = (sample_museum(), joined("ann"))
    cube = registered(ann, "Cube")
    attempt_streak(museum, ann, cube, none)
    agree(ann, cube, museum.streak)
    museum.start(cube, museum.streak)
    museum.strike_out(cube, museum.streak)
    expect results(ann, cube) == ("Streak: No clear result", 24)
    expect ann.open_tab("/").texts(css(".badge")) == ["Being examined"]
    expect museum.start(cube, museum.streak) fails e and e.message.contains("hasn't allowed")

    museum.enter(cube, museum.streak, 1)
    expect results(ann, cube) == ("Streak: White", 15)
    expect told(ann, cube)[0] == "changed Streak from No clear result to White"
  })
}

test "three attempts are struck out one at a time, even after a restart" {
  play(() => {
    (museum, ann) = (sample_museum(), joined("ann"))
    cube = registered(ann, "Cube")
    for outcome_id in [none, none, some(1)] { attempt_streak(museum, ann, cube, outcome_id) }
    kill()
    start([])
    for left in ["Streak: No clear result", "Streak: No clear result", ""] {
      museum.strike_out(cube, museum.streak)
      expect results(ann, cube) == (left, 24)
    }

    for line in ["started Streak", "noted that Streak wasn't carried out"] {
      expect told(ann, cube).count(it => it == line) == 3
    }
  })
}

test "a result after an unclear attempt that was never started is a second attempt" {
  play(() => {
    (museum, ann) = (sample_museum(), joined("ann"))
    cube = registered(ann, "Cube")
    for outcome_id in [none, some(1)] { museum.enter(cube, museum.luster, outcome_id) }
    expect results(ann, cube) == ("Luster: Metallic", 7)
    expect told(ann, cube)[0] == "entered Luster: Metallic"
    museum.enter(cube, museum.luster, 2)
    expect told(ann, cube)[0] == "changed Luster from Metallic to Glassy"
    museum.strike_out(cube, museum.luster)
    expect results(ann, cube) == ("Luster: No clear result", 24)
  })
}

test "an attempt that was never started doesn't come back as one that was" {
  play(() => {
    (museum, ann) = (sample_museum(), joined("ann"))
    cube = registered(ann, "Cube")
    museum.enter(cube, museum.luster, none)
    museum.set_mark("Luster", "A polished patch")
    agree(ann, cube, museum.luster)
    museum.start(cube, museum.luster)
    museum.strike_out(cube, museum.luster)
    expect results(ann, cube) == ("Luster: No clear result", 24)
    expect museum.enter(cube, museum.luster, 1) fails e and e.message.contains("start it first")
  })
}

test "an attempt comes back to its place among the results" {
  play(() => {
    (museum, ann) = (small_museum(), joined("ann"))
    cube = registered(ann, "Cube")
    museum.enter(cube, museum.luster, none)
    museum.enter(cube, museum.magnet, 1)
    museum.enter(cube, museum.luster, 1)
    expect results(ann, cube).0 == "Magnet: Pulls, Luster: Metallic"
    museum.strike_out(cube, museum.luster)
    expect results(ann, cube).0 == "Luster: No clear result, Magnet: Pulls"
  })
}

test "striking out asks first, and cancelling changes nothing" with test_tabs {
  play(() => {
    (museum, ann) = (sample_museum(), joined("ann"))
    cube = registered(ann, "Cube")
    attempt_streak(museum, ann, cube, 1)
    (bench, history) = (museum.curator.open_tab("/specimens/{cube}"), told(ann, cube))
    for label in ["Change: Streak", "It wasn't carried out"] { bench.click(label) }
    expect results(ann, cube) == ("Streak: White", 15)
    expect bench.texts(css("dialog h2, dialog p")) == [
      "Strike out Streak?",
      "This removes its latest result, “White”. Trying again would need a new permission from the owner.",
    ]

    bench.click("Cancel")
    expect results(ann, cube) == ("Streak: White", 15) and told(ann, cube) == history
    for label in ["Change: Streak", "It wasn't carried out", "Strike it out"] { bench.click(label) }
    expect results(ann, cube) == ("", 24)
  })
}

// Each place that Streak's latest attempt can be in, and a menu that offers to strike it out.
table Situation   | menu: Str              | struck: Str {
  under_way       | "Enter result: Streak" | "under way"
  clear           | "Change: Streak"       | "White"
  unclear         | "Change: Streak"       | "No clear result"
  allowed_again   | "Change: Streak"       | "No clear result"
  allowed_revised | "Change: Streak"       | "No clear result"
  harmless        | "Change: Streak"       | "White"
  harmless_offer  | "Enter result: Streak" | "No clear result"
  harmless_no     | "Change: Streak"       | "No clear result"
}

fn Situation.set_up(self, museum: Museum, owner: TestClient, id: Str) {
  agree(owner, id, museum.streak)
  museum.start(id, museum.streak)
  if self == :under_way { return }
  museum.enter(id, museum.streak, if @struck == "White" { 1 } else { none })
  if self is :allowed_again | :allowed_revised { agree(owner, id, museum.streak) }
  if self == :allowed_revised { museum.set_mark("Streak", "A flat corner") }
  if self == :harmless_no { _ = owner.send(Server.permissions.refuse(id, museum.streak)) }
  if self is :harmless | :harmless_offer | :harmless_no { museum.set_mark("Streak", none) }
}

test "every menu asks before striking out, and warns just when the test then needs a permission"
    with test_tabs {
  situation = each(Situation.all)
  play(() => {
    (museum, ann) = (small_museum(), joined("ann"))
    cube = registered(ann, "Cube")
    situation.set_up(museum, ann, cube)
    (bench, history) = (museum.curator.open_tab("/specimens/{cube}"), told(ann, cube))
    for label in [situation.menu, "It wasn't carried out"] { bench.click(label) }
    expect told(ann, cube) == history
    expect bench.has_text(css("dialog"), "Streak")
      and bench.has_text(css("dialog"), situation.struck)
    was_warned = bench.has_text(css("dialog"), "new permission")
    bench.click("Strike it out")
    expect results(ann, cube).0 == ""

    slot = museum.slot(cube, museum.streak)
    tries = [Server.trials.start(slot), Server.trials.enter_result(slot, 1)]
    expect was_warned == tries.all(call => museum.curator.post_call(call).status() == 400)
  })
}

type Meddling = correct | correct_and_undo | strike_out | replace

fn Meddling.act(self, museum: Museum, owner: TestClient, id: Str) {
  if self is :correct | :correct_and_undo { museum.enter(id, museum.streak, 2) }
  if self == :correct_and_undo { museum.enter(id, museum.streak, 1) }
  if self is :strike_out | :replace { museum.strike_out(id, museum.streak) }
  if self == :replace { attempt_streak(museum, owner, id, 1) }
}

test "confirming is refused if a colleague has changed the result, whether or not that's on screen"
    with test_tabs {
  (situation, meddling, is_on_screen) =
    (each(Situation.under_way, Situation.clear), each(Meddling.all), each(true, false))
  play(() => {
    (museum, ann, (cora, _)) = (small_museum(), joined("ann"), invited("cora", :curator))
    cube = registered(ann, "Cube")
    situation.set_up(museum, ann, cube)
    bench = cora.open_tab("/specimens/{cube}")
    for label in [situation.menu, "It wasn't carried out"] { bench.click(label) }
    if not is_on_screen {
      bench.set_network(:late_request(5s))
      bench.click("Strike it out")
    }

    meddling.act(museum, ann, cube)
    history = told(ann, cube)
    if is_on_screen {
      wait(15s)
      bench.click("Strike it out")
    }

    expect becomes_true(15s, () => bench.screen().contains("so nothing was struck out"))
    wait(5s)  // for the late request
    expect told(ann, cube) == history
  })
}
