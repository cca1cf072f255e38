// The figures here were worked out by hand from the table in museum.tests.
import calls { Edit }
import test_tabs { css }
import server/scenarios { becomes_true }
import ./account { joined }
import ./main { play }
import ./museum { Visit, registered, small_museum }

with scenarios

test "an owner watches the candidates narrow as a curator enters results" with test_tabs {
  play(() => {
    [home, bench] = Visit(small_museum()).pages() else never
    expect home.is_visible("5 of 5 minerals are still possible")
    expect not home.is_visible("Enter result: Magnet")

    for label in ["Enter result: Magnet", "No pull", "Enter result: Luster", "Metallic"] {
      bench.click(label)
    }

    expect becomes_true(15s, () => home.is_visible("2 of 5 minerals are still possible"))
    expect home.texts(css(".tray strong")) == ["Hematite", "Pyrite"]
    expect home.texts(css(".tray .blanks")) == ["No data for Magnet"]
    expect home.texts(css(".funnel .step"))
      == ["Before any test", "Magnet: No pull", "Luster: Metallic"]
    expect home.texts(css(".funnel .left")) == ["5 minerals", "4 left", "2 left"]
    expect home.attribute(css(".funnel li:last-child rect"), "width") == "40%"

    expect home.is_visible("Possible (2)")
    home.click("Ruled out (3)")
    expect home.texts(css(".tray strong")) == ["Calcite", "Magnetite", "Quartz"]
    expect home.texts(css(".tray small")) == [
      "Luster: would be Glassy, but was Metallic",
      "Magnet: would be Pulls, but was No pull",
      "Luster: would be Glassy, but was Metallic",
    ]
  })
}

test "when nothing fits, a curator can correct a result or strike it out" with test_tabs {
  play(() => {
    cube = Visit(small_museum())
    cube.enter("Luster", "Glassy")
    cube.enter("Magnet", "Pulls")
    bench = cube.page(cube.museum.curator)
    expect bench.is_visible("Nothing in our table fits")
    for label in ["Change: Luster", "Dull"] { bench.click(label) }
    expect bench.is_visible("Only Hematite is still possible")
    for label in ["Change: Luster", "It wasn't carried out", "Strike it out"] { bench.click(label) }
    expect bench.texts(css(".tray strong")) == ["Hematite", "Magnetite"]
  })
}

test "blanking a cell brings back the mineral that it ruled out" {
  play(() => {
    (museum, ann) = (small_museum(), joined("ann"))
    cube = museum.visit(ann, "Cube")
    cube.enter("Luster", "Dull")
    calcite = copy ann.send(Server.minerals.list())[0]
    var blanked = copy calcite.details
    blanked.cells[0].outcome_ids.clear()
    _ = museum.curator.send(Server.minerals.update(calcite.id, Edit.of(calcite.details, blanked)))
    expect cube.possible() == "Calcite, Hematite"
  })
}

test "a specimen can be shown before the museum has a table" with test_tabs {
  play(() => {
    ann = joined("ann")
    tab = ann.open_tab("/specimens/{registered(ann, "Cube")}")
    expect tab.is_visible("The museum's table has no minerals yet")
  })
}
