import calls { Edit }
import tasks
import test_tabs { css }
import server/scenarios { becomes_true, kill, start, wait }
import ./account { joined }
import ./main { play }
import ./mineral_tests { details }
import ./museum { Visit, sample_museum, small_museum }
import ./people { invited }

with scenarios

test "each result narrows the candidates, and a correction brings them back" {
  play(() => {
    (museum, ann) = (small_museum(), joined("ann"))
    (cube, other) = (museum.visit(ann, "Cube"), museum.visit(ann, "Other"))
    cube.enter("Luster", "Metallic")
    expect cube.possible() == "Hematite, Magnetite, Pyrite"
    cube.enter("Magnet", "Pulls")
    expect cube.possible() == "Hematite, Magnetite"
    cube.enter("Magnet", "No pull")
    expect cube.possible() == "Hematite, Pyrite"
    cube.enter("Luster", "No clear result")
    expect cube.possible() == "Calcite, Hematite, Pyrite, Quartz"
    expect other.possible() == "Calcite, Hematite, Magnetite, Pyrite, Quartz"
    cube.strike_out("Magnet")
    expect cube.possible() == other.possible()
  })
}

test "a result is refused from an owner, or if it isn't listed, or for a test that can't be run" {
  play(() => {
    (museum, ann) = (small_museum(), joined("ann"))
    cube = museum.visit(ann, "Cube")
    by_owner = cube.entering("Luster", "Metallic")
    expect ann.send(by_owner) fails e and e.kind is :forbidden
    unlisted = Server.trials.enter_result(cube.slot("Magnet"), 3)  // It has only two.
    expect museum.curator.send(unlisted) fails e
      and e.message == "That isn't one of this test's results."
    expect cube.enter("Streak", "White") fails e and e.message.contains("start it first")

    entering = cube.entering("Magnet", "Pulls")
    museum.set_retired("Magnet", true)
    expect museum.curator.send(entering) fails e
      and e.message == "The museum no longer offers that test."
  })
}

test "of two curators who enter a result at once, one is told of the other's" {
  play(() => {
    (museum, ann, (cora, _)) = (small_museum(), joined("ann"), invited("cora", :curator))
    cube = museum.visit(ann, "Cube")
    entries = ["Pulls", "No pull"].map(result => cube.entering("Magnet", result))
    curators = [copy museum.curator, cora]
    replies = tasks.map_index(2, i => curators[i].post_call(entries[i]))
    expect replies.count(reply => reply.status() == 200) == 1
    expect replies.count(reply => reply.contains("changed_elsewhere")) == 1
  })
}

test "a result that a specimen gave can't be removed from its test" {
  play(() => {
    (museum, ann) = (small_museum(), joined("ann"))
    smell = details("Smell", none, ["None", "Clay", "Eggs"])
    id = museum.curator.send(Server.mineral_tests.add(smell))
    museum.visit(ann, "Cube").enter("Smell", "Eggs")
    without_eggs = Edit.of(smell, details("Smell", none, ["None", "Clay"]))
    expect museum.curator.send(Server.mineral_tests.update(id, without_eggs)) fails e
      and e.message == "“Eggs” can't be removed, since a specimen gave it."
  })
}

test "an unclear harmless test needs a permission for its result once it leaves a mark" {
  play(() => {
    (museum, ann) = (small_museum(), joined("ann"))
    cube = museum.visit(ann, "Cube")
    cube.enter("Magnet", "No clear result")
    museum.set_mark("Magnet", "A scuff")
    expect cube.enter("Magnet", "Pulls") fails e and e.message.contains("start it first")
    cube.allow("Magnet")
    expect cube.enter("Magnet", "Pulls") fails e and e.message.contains("start it first")
    cube.attempt("Magnet", "Pulls")
    expect cube.possible() == "Hematite, Magnetite"
  })
}

test "an unclear harmless test takes no result after a withdrawal, a refusal or its retirement" {
  play(() => {
    (museum, ann) = (small_museum(), joined("ann"))
    (cube, shard, pebble) =
      (museum.visit(ann, "Cube"), museum.visit(ann, "Shard"), museum.visit(ann, "Pebble"))
    for visit in [cube, shard, pebble] { visit.enter("Magnet", "No clear result") }

    cube.withdraw()
    expect cube.enter("Magnet", "Pulls") fails e and e.message.contains("been withdrawn")
    cube.submit_again()
    cube.enter("Magnet", "Pulls")

    shard.refuse("Magnet")
    expect shard.enter("Magnet", "Pulls") fails e and e.message.contains("permission")

    museum.set_retired("Magnet", true)
    expect pebble.enter("Magnet", "Pulls") fails e and e.message.contains("no longer offers")
  })
}

test "a clear result or a started attempt can be corrected without a permission" {
  play(() => {
    (museum, ann) = (small_museum(), joined("ann"))
    cube = museum.visit(ann, "Cube")
    cube.enter("Magnet", "Pulls")
    museum.set_mark("Magnet", "A scuff")
    cube.allow_and_attempt("Acid", "No clear result")
    cube.withdraw()

    cube.enter("Magnet", "No pull")
    for result in ["No fizz", "No clear result", "Fizz"] { cube.enter("Acid", result) }
    expect cube.possible() == "Calcite"
  })
}

// ## Striking out

test "striking out a second attempt brings back the first, and not its permission" with test_tabs {
  play(() => {
    (museum, ann) = (sample_museum(), joined("ann"))
    cube = museum.visit(ann, "Cube")
    cube.allow_and_attempt("Streak", "No clear result")
    cube.allow("Streak")
    cube.start("Streak")
    cube.strike_out("Streak")
    expect cube.results() == ("Streak: No clear result", 24)
    expect ann.open_tab("/").texts(css(".badge")) == ["Being examined"]
    expect cube.start("Streak") fails e and e.message.contains("hasn't allowed")

    cube.enter("Streak", "White")
    expect cube.results() == ("Streak: White", 15)
    expect cube.told()[0] == "changed Streak from No clear result to White"
  })
}

test "three attempts are struck out one at a time, even after a restart" {
  play(() => {
    cube = Visit(sample_museum())
    for result in ["No clear result", "No clear result", "White"] {
      cube.allow_and_attempt("Streak", result)
    }

    kill()
    start([])
    for left in ["Streak: No clear result", "Streak: No clear result", ""] {
      cube.strike_out("Streak")
      expect cube.results() == (left, 24)
    }

    for line in ["started Streak", "noted that Streak wasn't carried out"] {
      expect cube.told().count(it => it == line) == 3
    }
  })
}

test "a result after an unclear attempt that was never started is a second attempt" {
  play(() => {
    cube = Visit(sample_museum())
    for result in ["No clear result", "Metallic"] { cube.enter("Luster", result) }
    expect cube.results() == ("Luster: Metallic", 7)
    expect cube.told()[0] == "entered Luster: Metallic"
    cube.enter("Luster", "Glassy")
    expect cube.told()[0] == "changed Luster from Metallic to Glassy"
    cube.strike_out("Luster")
    expect cube.results() == ("Luster: No clear result", 24)
  })
}

test "an attempt that was never started doesn't come back as one that was" {
  play(() => {
    (museum, ann) = (sample_museum(), joined("ann"))
    cube = museum.visit(ann, "Cube")
    cube.enter("Luster", "No clear result")
    museum.set_mark("Luster", "A polished patch")
    cube.allow("Luster")
    cube.start("Luster")
    cube.strike_out("Luster")
    expect cube.results() == ("Luster: No clear result", 24)
    expect cube.enter("Luster", "Metallic") fails e and e.message.contains("start it first")
  })
}

test "an attempt comes back to its place among the results" {
  play(() => {
    cube = Visit(small_museum())
    cube.enter("Luster", "No clear result")
    cube.enter("Magnet", "Pulls")
    cube.enter("Luster", "Metallic")
    expect cube.results().0 == "Magnet: Pulls, Luster: Metallic"
    cube.strike_out("Luster")
    expect cube.results().0 == "Luster: No clear result, Magnet: Pulls"
  })
}

test "striking out asks first, and cancelling changes nothing" with test_tabs {
  play(() => {
    (museum, ann) = (sample_museum(), joined("ann"))
    cube = museum.visit(ann, "Cube")
    cube.allow_and_attempt("Streak", "White")
    (bench, history) = (cube.page(museum.curator), cube.told())
    for label in ["Change: Streak", "It wasn't carried out"] { bench.click(label) }
    expect cube.results() == ("Streak: White", 15)
    expect bench.texts(css("dialog h2, dialog p")) == [
      "Strike out Streak?",
      "This removes its latest result, “White”. Trying again would need a new permission from the owner.",
    ]

    bench.click("Cancel")
    expect cube.results() == ("Streak: White", 15) and cube.told() == history
    for label in ["Change: Streak", "It wasn't carried out", "Strike it out"] { bench.click(label) }
    expect cube.results() == ("", 24)
  })
}

// Each place that Streak's latest attempt can be in, and a menu that offers to strike it out.
table Situation   | menu: Str              | struck: Str {
  under_way       | "Enter result: Streak" | "under way"
  clear           | "Change: Streak"       | "White"
  unclear         | "Change: Streak"       | "No clear result"
  allowed_again   | "Change: Streak"       | "No clear result"
  allowed_revised | "Change: Streak"       | "No clear result"
  harmless        | "Change: Streak"       | "White"
  harmless_offer  | "Enter result: Streak" | "No clear result"
  harmless_no     | "Change: Streak"       | "No clear result"
}

fn Situation.set_up(self, visit: Visit) {
  museum = visit.museum
  visit.allow("Streak")
  visit.start("Streak")
  if self == :under_way { return }
  visit.enter("Streak", @struck)
  if self is :allowed_again | :allowed_revised { visit.allow("Streak") }
  if self == :allowed_revised { museum.set_mark("Streak", "A flat corner") }
  if self == :harmless_no { visit.refuse("Streak") }
  if self is :harmless | :harmless_offer | :harmless_no { museum.set_mark("Streak", none) }
}

test "every menu asks before striking out, and warns just when the test then needs a permission"
    with test_tabs {
  situation = each(Situation.all)
  play(() => {
    (museum, ann) = (small_museum(), joined("ann"))
    cube = museum.visit(ann, "Cube")
    situation.set_up(cube)
    (bench, history) = (cube.page(museum.curator), cube.told())
    for label in [situation.menu, "It wasn't carried out"] { bench.click(label) }
    expect cube.told() == history
    expect bench.has_text(css("dialog"), "Streak")
      and bench.has_text(css("dialog"), situation.struck)
    was_warned = bench.has_text(css("dialog"), "new permission")
    bench.click("Strike it out")
    expect cube.results().0 == ""

    tries = [Server.trials.start(cube.slot("Streak")), cube.entering("Streak", "White")]
    expect was_warned == tries.all(call => museum.curator.post_call(call).status() == 400)
  })
}

type Meddling = correct | correct_and_undo | strike_out | replace

fn Meddling.act(self, visit: Visit) {
  if self is :correct | :correct_and_undo { visit.enter("Streak", "Red") }
  if self == :correct_and_undo { visit.enter("Streak", "White") }
  if self is :strike_out | :replace { visit.strike_out("Streak") }
  if self == :replace { visit.allow_and_attempt("Streak", "White") }
}

test "confirming is refused if a colleague has changed the result, whether or not that's on screen"
    with test_tabs {
  (situation, meddling, is_on_screen) =
    (each(Situation.under_way, Situation.clear), each(Meddling.all), each(true, false))
  play(() => {
    (museum, ann, (cora, _)) = (small_museum(), joined("ann"), invited("cora", :curator))
    cube = museum.visit(ann, "Cube")
    situation.set_up(cube)
    bench = cube.page(cora)
    for label in [situation.menu, "It wasn't carried out"] { bench.click(label) }
    if not is_on_screen {
      bench.set_network(:late_request(5s))
      bench.click("Strike it out")
    }

    meddling.act(cube)
    history = cube.told()
    if is_on_screen {
      wait(15s)
      bench.click("Strike it out")
    }

    expect becomes_true(15s, () => bench.screen().contains("so nothing was struck out"))
    wait(5s)  // for the late request
    expect cube.told() == history
  })
}
