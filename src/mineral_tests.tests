import test_tabs { css }
import server/scenarios
import ./account { joined, signed_in }
import ./main { play }

with scenarios

// The results get the ids 1, 2 and so on.
pub fn details(name: Str, mark: Str?, labels: [Str]) -> TestDetails {
  TestDetails {
    terms: Terms { name, mark },
    outcomes: List.filled_by(labels.size, i => Outcome { id: i + 1, label: labels[i] }),
  }
}

test "a member reads the tests that a curator has added" with test_tabs {
  play(() => {
    curator = signed_in("admin")
    _ = curator.send(Server.mineral_tests.add(details("Magnet", none, ["Pulls", "No pull"])))
    _ = curator.send(Server.mineral_tests.add(details("Acid", "A dull spot", ["Fizz", "None"])))
    tab = joined("ann").open_tab("/tests")
    expect tab.texts(css("article h2")) == ["Magnet", "Acid"]
    expect tab.texts(css("article .badge")) == ["Harmless", "Leaves a mark"]
    expect tab.texts(css("article li")) == ["Pulls", "No pull", "Fizz", "None"]
    expect tab.is_visible("A dull spot")
  })
}

test "a test needs a curator, a name of its own and two different results" {
  play(() => {
    (curator, acid) = (signed_in("admin"), details("Acid", none, ["Fizz", "None"]))
    expect joined("ann").send(Server.mineral_tests.add(acid)) fails e and e.kind is :forbidden
    _ = curator.send(Server.mineral_tests.add(acid))
    for (wrong, reason) in [
      (details(" ACID", none, ["A", "B"]), "There's already a test with that name."),
      (details("Heft", none, ["Heavy"]), "A test needs at least two possible results."),
      (details("Heft", none, ["Heavy", "heavy"]), "Two of those results are the same."),
    ] {
      expect curator.send(Server.mineral_tests.add(wrong)) fails e and e.message == reason
    }
  })
}
