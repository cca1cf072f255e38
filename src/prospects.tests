// The figures here were worked out by hand from the table in museum.tests.
import test_tabs { css }
import server/scenarios
import ./account { joined }
import ./main { play }
import ./museum { at_streak, registered, small_museum }
import ./permissions

with scenarios

test "each untried test shows its worst case, in which blanks count" with test_tabs {
  play(() => {
    (_, ann) = (small_museum(), joined("ann"))
    tab = ann.open_tab("/specimens/{registered(ann, "Cube")}")
    expect tab.texts(css(".prospect h3")) == ["Luster", "Magnet", "Streak", "Acid"]
    expect tab.texts(css(".worst-case strong")) == ["3 of 5", "4 of 5", "3 of 5", "4 of 5"]
    expect tab.attribute(css("[aria-label=Streak] .bar rect"), "width") == "60%"

    tab.click(css("[aria-label=Streak] summary"))
    expect tab.texts(css("[aria-label=Streak] dt")) == ["White", "Red", "Black"]
    expect tab.texts(css("[aria-label=Streak] dd"))
      == ["Calcite, Quartz", "Hematite, Quartz", "Magnetite, Pyrite, Quartz"]
    expect tab.has_text(css("[aria-label=Streak]"), "Our table is blank here for Quartz,")
  })
}

test "a forecast counts only the candidates, and says when a test would be wasted" with test_tabs {
  play(() => {
    (museum, ann) = (small_museum(), joined("ann"))
    shard = registered(ann, "Shard")
    museum.enter(shard, museum.luster, 2)
    tab = ann.open_tab("/specimens/{shard}")
    expect tab.texts(css(".prospect h3")) == ["Magnet", "Acid", "Streak"]
    expect tab.texts(css(".worst-case strong")) == ["2 of 2", "1 of 2", "2 of 2"]
    expect tab.texts(css(".worst-case small"))
      == ["Can't tell them apart", "Tells them all apart", "May rule nothing out"]

    museum.enter(shard, museum.luster, 3)
    museum.set_retired("Acid", true)
    tab.reload()
    expect tab.texts(css(".prospect h3")) == ["Magnet", "Streak"]
    expect tab.texts(css(".worst-case small")) == ["Can't rule anything out", "Only a double check"]
  })
}

test "a test that's asked about comes first in its group" with test_tabs {
  play(() => {
    (museum, ann) = (small_museum(), joined("ann"))
    cube = registered(ann, "Cube")
    museum.curator.send(Server.permissions.ask(cube, museum.acid))
    for viewer in [ann, museum.curator] {
      expect viewer.open_tab("/specimens/{cube}").texts(css(".prospect h3"))
        == ["Luster", "Magnet", "Acid", "Streak"]
    }
  })
}

test "on a phone, the results and the plan come before the tests, with a link to the messages"
    with test_tabs {
  play(() => {
    visit = at_streak()
    home = visit.page(visit.owner)
    home.resize(390, 800)
    parts: List<Str> = ["#results", "#plan", ".suggestion", "#harmless", "#damaging", "#messages"]
    tops = parts.map(part => home.bounding_box(css(part)).y)
    expect every i in 1..tops.size { tops[i - 1] < tops[i] } and tops[1] < 800.0
    expect not home.overflows_horizontally(css("html"))

    home.click("Messages")
    expect 0.0 <= home.bounding_box(css("#messages textarea")).y < 700.0
  })
}
