// The figures here were worked out by hand from the table in museum.tests.
import test_tabs { css }
import server/scenarios
import ./account { joined }
import ./main { play }
import ./museum { Visit, at_streak, small_museum }

with scenarios

test "each untried test shows its worst case, in which blanks count" with test_tabs {
  play(() => {
    cube = Visit(small_museum())
    tab = cube.page(cube.owner)
    expect tab.texts(css(".prospect h3")) == ["Luster", "Magnet", "Streak", "Acid"]
    expect tab.texts(css(".worst-case strong")) == ["3 of 5", "4 of 5", "3 of 5", "4 of 5"]
    expect tab.attribute(css("[aria-label=Streak] .bar rect"), "width") == "60%"

    tab.click(css("[aria-label=Streak] summary"))
    expect tab.texts(css("[aria-label=Streak] dt")) == ["White", "Red", "Black"]
    expect tab.texts(css("[aria-label=Streak] dd"))
      == ["Calcite, Quartz", "Hematite, Quartz", "Magnetite, Pyrite, Quartz"]
    expect tab.has_text(css("[aria-label=Streak]"), "Our table is blank here for Quartz,")
  })
}

test "a forecast counts only the candidates, and says when a test would be wasted" with test_tabs {
  play(() => {
    (museum, ann) = (small_museum(), joined("ann"))
    shard = museum.visit(ann, "Shard")
    shard.enter("Luster", "Glassy")
    tab = shard.page(ann)
    expect tab.texts(css(".prospect h3")) == ["Magnet", "Acid", "Streak"]
    expect tab.texts(css(".worst-case strong")) == ["2 of 2", "1 of 2", "2 of 2"]
    expect tab.texts(css(".worst-case small"))
      == ["Can't tell them apart", "Tells them all apart", "May rule nothing out"]

    shard.enter("Luster", "Dull")
    museum.set_retired("Acid", true)
    tab.reload()
    expect tab.texts(css(".prospect h3")) == ["Magnet", "Streak"]
    expect tab.texts(css(".worst-case small")) == ["Can't rule anything out", "Only a double check"]
  })
}

test "a test that's asked about comes first in its group" with test_tabs {
  play(() => {
    (museum, ann) = (small_museum(), joined("ann"))
    cube = museum.visit(ann, "Cube")
    cube.ask("Acid")
    for viewer in [ann, museum.curator] {
      expect cube.page(viewer).texts(css(".prospect h3")) == ["Luster", "Magnet", "Acid", "Streak"]
    }
  })
}

test "on a phone, the results and the plan come before the tests, with a link to the messages"
    with test_tabs {
  play(() => {
    visit = at_streak()
    home = visit.page(visit.owner)
    home.resize(390, 800)
    parts: List<Str> = ["#results", "#plan", ".suggestion", "#harmless", "#damaging", "#messages"]
    tops = parts.map(part => home.bounding_box(css(part)).y)
    expect every i in 1..tops.size { tops[i - 1] < tops[i] } and tops[1] < 800.0
    expect not home.overflows_horizontally(css("html"))

    home.click("Messages")
    expect 0.0 <= home.bounding_box(css("#messages textarea")).y < 700.0
  })
}
