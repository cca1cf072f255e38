import test_tabs { css }
import server/scenarios
import ../share/test_details { Damage }
import ./account { joined, signed_in }
import ./main { play }
import ./museum { Visit, sample_museum }

with scenarios

// The results get the ids 1, 2 and so on.
pub fn details(name: Str, mark: Str?, labels: [Str]) -> TestDetails {
  TestDetails {
    name,
    damage: mark.map(it => Damage { mark: it }),
    outcomes: List.filled_by(labels.size, i => Outcome { id: i + 1, label: labels[i] }),
  }
}

test "a member reads the tests that a curator has added" with test_tabs {
  play(() => {
    curator = signed_in("admin")
    _ = curator.send(Server.mineral_tests.add(details("Magnet", none, ["Pulls", "No pull"])))
    _ = curator.send(Server.mineral_tests.add(details("Acid", "A dull spot", ["Fizz", "None"])))
    tab = joined("ann").open_tab("/tests")
    expect tab.texts(css("article h2")) == ["Magnet", "Acid"]
    expect tab.texts(css("article .badge")) == ["Harmless", "Leaves a mark"]
    expect tab.texts(css("article li")) == ["Pulls", "No pull", "Fizz", "None"]
    expect tab.is_visible("A dull spot")
  })
}

test "a test needs a curator, a name of its own and two different results" {
  play(() => {
    (curator, acid) = (signed_in("admin"), details("Acid", none, ["Fizz", "None"]))
    expect joined("ann").send(Server.mineral_tests.add(acid)) fails e and e.kind is :forbidden
    _ = curator.send(Server.mineral_tests.add(acid))
    for (wrong, reason) in [
      (details(" ACID", none, ["A", "B"]), "There's already a test with that name."),
      (details("Heft", none, ["Heavy"]), "A test needs at least two possible results."),
      (details("Heft", none, ["Heavy", "heavy"]), "Two of those results are the same."),
    ] {
      expect curator.send(Server.mineral_tests.add(wrong)) fails e and e.message == reason
    }
  })
}

test "a curator adds a test, rewords it and retires it" with test_tabs {
  play(() => {
    curator = signed_in("admin")
    tab = curator.open_tab("/tests")
    tab.click("Add a test")
    tab.type("Name", "Streak")
    tab.click("It leaves a mark")
    tab.type("The mark, as an owner would see it", "A worn corner")
    tab.click("Add a result")
    for i, label in ["White", "Blue", "Black"] { tab.type("Result {i + 1}", label) }
    tab.click("Save")
    expect tab.is_visible("A worn corner") and tab.is_visible("Leaves a mark")

    tab.click("Edit Streak")
    tab.click("Remove result 2")
    tab.click("Save")
    expect tab.texts(css("article li")) == ["White", "Black"]
    expect curator.send(Server.mineral_tests.list())[0].revision == 1

    tab.click("Edit Streak")
    tab.click("It leaves a mark")
    expect tab.has_text(css("dialog .warning"), "will no longer need permission")
    tab.click("Save")
    expect curator.send(Server.mineral_tests.list())[0].revision == 2
    tab.click("Retire Streak")
    expect tab.texts(css("article .badge")) == ["Retired", "Harmless"]
  })
}

test "an edit from a screen that's behind can't make a damaging test harmless again" {
  play(() => {
    (curator, harmless) = (signed_in("admin"), details("Acid", none, ["Fizz", "None"]))
    id = curator.send(Server.mineral_tests.add(harmless))
    damaging = details("Acid", "A dull spot", ["Fizz", "None"])
    _ = curator.send(Server.mineral_tests.update(id, Edit.of(harmless, damaging)))
    renamed = details("Vinegar", none, ["Fizz", "None"])
    expect curator.send(Server.mineral_tests.update(id, Edit.of(harmless, renamed))) fails e
      and e.code == "changed_elsewhere"
  })
}

test "emptying a test's mark doesn't make the test harmless" with test_tabs {
  play(() => {
    curator = signed_in("admin")
    _ = curator.send(Server.mineral_tests.add(details("Acid", "A dull spot", ["Fizz", "None"])))
    tab = curator.open_tab("/tests")
    tab.click("Edit Acid")
    tab.type("The mark, as an owner would see it", "")
    tab.click("Save")
    expect curator.send(Server.mineral_tests.list())[0].terms.mark == "A dull spot"

    tab.type("The mark, as an owner would see it", "A pit")
    tab.click("Save")
    expect curator.send(Server.mineral_tests.list())[0].terms.mark == "A pit"
  })
}

type Gesture = click_box | type_mark | type_nothing | type_spaces | type_too_much

fn Gesture.text(self) -> Text? {
  match self {
    :click_box => none
    :type_mark => "A pit"
    :type_nothing => ""
    :type_spaces => " \u{a0}"
    :type_too_much => "x".repeat(301)
  }
}

test "whatever is typed, a test is only saved as harmless if the curator left its box unticked" (
  left_mark: Bool,
  gestures: [Gesture; 4],
) with test_tabs {
  set_time_limit(5m)
  play(() => {
    curator = signed_in("admin")
    saved: Text? = if left_mark { "A dull spot" } else { none }
    _ = curator.send(Server.mineral_tests.add(details("Acid", saved, ["Fizz", "None"])))
    tab = curator.open_tab("/tests")
    tab.click("Edit Acid")

    var is_ticked = left_mark, typed: Text = saved else ""
    for gesture in gestures {
      match gesture.text() {
        none => {
          tab.click("It leaves a mark")
          is_ticked = not is_ticked
        }
        some(text) => if is_ticked {
          tab.type("The mark, as an owner would see it", text)
          typed = text
        }
      }

      expect tab.is_checked("It leaves a mark") == is_ticked
    }

    tab.click("Save")
    is_refused = is_ticked and typed is not "A dull spot" | "A pit"
    expected: Text? = if is_refused { saved } else if is_ticked { typed } else { none }
    expect curator.send(Server.mineral_tests.list())[0].terms.mark == expected
    expect tab.is_visible("Edit this test") == is_refused
  })
}

// ## "No clear result"

const already_there = "Every test already has “No clear result”, so it can't be one of its results."

test "a curator can't give a test a result called “No clear result”, and keeps what she typed"
    with test_tabs {
  way = each("add", "rename", "new test")
  play(() => {
    museum = sample_museum()
    saved = museum.curator.send(Server.mineral_tests.list())
    tab = museum.curator.open_tab("/tests")
    tab.click(if way == "new test" { "Add a test" } else { "Edit Streak" })
    (field, typed) = match way {
      "add" => {
        tab.click("Add a result")
        ("Result 7", "No clear result")
      }
      "rename" => ("Result 6", "no clear result")
      else => {
        tab.type("Name", "Heat")
        tab.type("Result 1", "Glows")
        ("Result 2", " No clear result ")
      }
    }

    tab.type(field, typed)
    tab.click("Save")
    expect museum.curator.send(Server.mineral_tests.list()) == saved
    expect tab.is_visible(already_there) and tab.value(field) == typed
    expect tab.has_text(css("fieldset small"), "Every test already has “No clear result”")

    tab.type(field, "No clear streak")
    tab.click("Save")
    edited = museum.named(if way == "new test" { "Heat" } else { "Streak" })
    expect edited.outcomes.last()?.label == "No clear streak"

    ann = joined("ann")
    cube = museum.visit(ann, "Cube")
    cube.enter("Luster", "Metallic")
    cube.allow_and_attempt("Streak", "No clear result")
    expect cube.results() == ("Luster: Metallic, Streak: No clear result", 7)
  })
}

test "a test that was saved with such a result keeps it, and it can be renamed" {
  saved = details("Streak", "A worn corner", ["White", "No clear result"])
  var db = State {}
  db.tests.put("streak", Test { id: "streak", terms: saved.terms(), outcomes: saved.outcomes })
  kept: List<List<Str>> = [["Pale", "No clear result", "Black"], ["White", "Faint"]]
  for labels in kept {
    expect check_details(db, "streak", details("Powder", "A scuff", labels)) succeeds
  }

  refused: List<List<Str>> = [
    ["White", "no clear result"],
    ["No clear result", "Faint"],
    ["White", "No clear result", "No clear result"],
  ]

  for labels in refused {
    expect check_details(db, "streak", details("Streak", "A worn corner", labels)) fails e
      and e.message == already_there
  }

  expect check_details(db, "new", TestDetails { ..saved, name: "Heat" }) fails e
    and e.message == already_there
}

// ## Renaming a result

test "a result is renamed everywhere but the history, and that ends no permission" with test_tabs {
  play(() => {
    cube = Visit(sample_museum())
    cube.enter("Luster", "Metallic")
    cube.allow("Streak")
    cube.museum.rename_result("Luster", "Metallic", "Shiny")
    cube.museum.rename_result("Streak", "Black", "Sooty")
    expect cube.page(cube.owner).texts(css(".funnel .step, .funnel .left"))
      == ["Before any test", "24 minerals", "Luster: Shiny", "7 left"]
    expect cube.told() == ["allowed Streak", "entered Luster: Metallic", "registered it"]
    cube.attempt("Streak", "Sooty")
  })
}
