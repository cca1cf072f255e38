import test_tabs { css }
import server/scenarios
import ./account { joined }
import ./main { play }
import ./museum { Visit, sample_museum, small_museum }

with scenarios

test "an owner is shown that a permission has lapsed, and can give it again" with test_tabs {
  play(() => {
    (museum, ann) = (small_museum(), joined("ann"))
    cube = museum.visit(ann, "Cube")
    cube.allow("Acid")
    museum.retire_and_bring_back("Acid")
    tab = cube.page(ann)
    expect tab.texts(css(".prospect .badge, .standing"))
      == ["Permission lapsed", "This test has been revised since it was allowed."]
    for label in ["Allow Acid", "Allow this test"] { tab.click(label) }
    cube.start("Acid")
  })
}

test "both pages say when a permission has run out, and offer to ask or allow again"
    with test_tabs {
  set_time_limit(2m)
  play(() => {
    var cube = Visit(sample_museum())
    cube.allow("Acid")
    cube.come_back_after(721h)
    [home, bench] = cube.pages() else never
    for tab in [home, bench] {
      expect tab.texts(css(".prospect .badge, .standing"))
        == ["Permission lapsed", "The permission wasn't used within 30 days."]
    }

    expect bench.texts(css("[aria-label=Acid] button")) == ["Ask the owner"]
    for label in ["Allow Acid", "Allow this test"] { home.click(label) }
    cube.start("Acid")
  })
}

test "a yes to a second attempt ends if the first one's result is corrected instead" {
  play(() => {
    cube = Visit(small_museum())
    cube.allow_and_attempt("Acid", "No clear result")
    cube.allow("Acid")
    cube.enter("Acid", "Fizz")
    cube.enter("Acid", "No clear result")
    expect cube.start("Acid") fails e and e.message.contains("hasn't allowed")
  })
}

expect json.encode(Standing.exempt) == `"not_needed"`
