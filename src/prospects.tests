// The figures here were worked out by hand from the table in museum.tests.
import test_tabs { css }
import server/scenarios
import ./account { joined }
import ./main { play }
import ./mineral_tests
import ./museum { registered, small_museum }

with scenarios

test "each untried test shows its worst case, in which blanks count" with test_tabs {
  play(() => {
    (_, ann) = (small_museum(), joined("ann"))
    tab = ann.open_tab("/specimens/{registered(ann, "Cube")}")
    expect tab.texts(css(".prospect h3")) == ["Luster", "Magnet", "Streak", "Acid"]
    expect tab.texts(css(".worst-case strong")) == ["3 of 5", "4 of 5", "3 of 5", "4 of 5"]
    expect tab.attribute(css("[aria-label=Streak] .bar rect"), "width") == "60%"

    tab.click(css("[aria-label=Streak] summary"))
    expect tab.texts(css("[aria-label=Streak] dt")) == ["White", "Red", "Black"]
    expect tab.texts(css("[aria-label=Streak] dd"))
      == ["Calcite, Quartz", "Hematite, Quartz", "Magnetite, Pyrite, Quartz"]
    expect tab.has_text(css("[aria-label=Streak]"), "Our table is blank here for Quartz,")
  })
}

test "a forecast counts only the candidates, and says when a test would be wasted" with test_tabs {
  play(() => {
    (museum, ann) = (small_museum(), joined("ann"))
    shard = registered(ann, "Shard")
    museum.enter(shard, museum.luster, 2)
    tab = ann.open_tab("/specimens/{shard}")
    expect tab.texts(css(".prospect h3")) == ["Magnet", "Acid", "Streak"]
    expect tab.texts(css(".worst-case strong")) == ["2 of 2", "1 of 2", "2 of 2"]
    expect tab.texts(css(".worst-case small"))
      == ["Can't tell them apart", "Tells them all apart", "May rule nothing out"]

    museum.enter(shard, museum.luster, 3)
    museum.curator.send(Server.mineral_tests.set_retired(museum.acid, true))
    tab.reload()
    expect tab.texts(css(".prospect h3")) == ["Magnet", "Streak"]
    expect tab.texts(css(".worst-case small")) == ["Can't rule anything out", "Only a double check"]
  })
}
