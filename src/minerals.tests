import test_tabs { css }
import server/scenarios { wait }
import ./account { joined }
import ./main { play }
import ./mineral_tests { details }
import ./museum { small_museum }

with scenarios

test "a member reads every cell of the table, and can't change it" with test_tabs {
  play(() => {
    (_, ann) = (small_museum(), joined("ann"))
    tab = ann.open_tab("/minerals")
    expect tab.texts(css("thead th"))
      == ["Mineral", "Luster", "Magnet", "Streak (marks)", "Acid (marks)"]
    expect tab.texts(css(".mineral strong"))
      == ["Calcite", "Hematite", "Magnetite", "Pyrite", "Quartz"]
    expect tab.texts(css(".results")).chunks(4).map(row => row.join(", ")) == [
      "Glassy, No pull, White, Fizz",
      "Metallic / Dull, —, Red, No fizz",
      "Metallic, Pulls, Black, No fizz",
      "Metallic, No pull, Black, No fizz",
      "Glassy, No pull, —, No fizz",
    ]

    expect not tab.is_visible("Add a mineral") and not tab.is_visible("Edit Quartz")
    calcite = copy ann.send(Server.minerals.list())[0]
    expect ann.send(Server.minerals.remove(Seen.of(calcite))) fails e and e.kind is :forbidden
  })
}

test "a curator adds a mineral, edits its cells and removes it" with test_tabs {
  play(() => {
    tab = small_museum().curator.open_tab("/minerals")
    tab.click("Add a mineral")
    tab.type("Name", "quartz")
    for label in ["Glassy", "Dull", "Fizz", "Save"] { tab.click(label) }
    expect tab.is_visible("That mineral is already in the table.")
    tab.type("Name", "Azurite")
    tab.click("Save")
    expect tab.texts(css(".results"))[..4] == ["Glassy / Dull", "—", "—", "Fizz"]

    for label in ["Edit Azurite", "Fizz", "No pull", "Save"] { tab.click(label) }
    expect tab.texts(css(".results"))[..4] == ["Glassy / Dull", "No pull", "—", "—"]

    for label in ["Edit Azurite", "Remove", "Remove it"] { tab.click(label) }
    expect tab.count(css(".mineral")) == 5 and not tab.is_visible("Edit Azurite")
    expect tab.count(css("dialog")) == 0
  })
}

test "the table never has a result that its test doesn't list" {
  play(() => {
    museum = small_museum()
    cell = Cell { test_id: each(museum.id_of("Magnet"), "no such test"), outcome_ids: [3] }
    gold = MineralDetails { name: "Gold", caption: "", cells: [cell] }
    expect museum.curator.send(Server.minerals.add(gold)) fails e
      and e.message == "One of those results is no longer listed for its test."

    without_dull = Edit.of(
      details("Luster", none, ["Metallic", "Glassy", "Dull"]),
      details("Luster", none, ["Metallic", "Glassy"]),
    )
    expect museum.curator.send(
      Server.mineral_tests.update(museum.id_of("Luster"), without_dull)
    ) fails e and e.message == "“Dull” can't be removed, since the table has it for Hematite."
  })
}

test "reordering a test's results doesn't change what the table says" with test_tabs {
  play(() => {
    tab = small_museum().curator.open_tab("/tests")
    tab.click("Edit Luster")
    tab.click(css("dialog li:first-child [aria-label='Move result']"))
    for key in ["down", "down", "enter"] { tab.press(key) }
    tab.click("Save")
    expect tab.texts(css("article li"))[..3] == ["Glassy", "Dull", "Metallic"]
    tab.visit("/minerals")
    expect tab.texts(css(".results")).chunks(4).map(row => row[0])
      == ["Glassy", "Dull / Metallic", "Metallic", "Metallic", "Glassy"]
  })
}

test "two curators who edit different cells of a mineral both keep their change" with test_tabs {
  play(() => {
    curator = small_museum().curator
    (first, second) =
      (curator.open_tab("/minerals"), curator.open_tab("/minerals", browser: "laptop"))
    for label in ["Edit Hematite", "Pulls"] { second.click(label) }
    for label in ["Edit Hematite", "Black", "Save"] { first.click(label) }
    wait(15s)
    for _ in 0..2 { second.click("Save") }  // The first press only points out the other change.
    expect second.texts(css(".results"))[4..8]
      == ["Metallic / Dull", "Pulls", "Red / Black", "No fizz"]
  })
}
