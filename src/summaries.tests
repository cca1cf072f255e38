import test_tabs { BrowserTab, css }
import server/scenarios { becomes_true, wait }
import ./account { joined }
import ./history
import ./main { play }
import ./museum { Visit, sample_museum, small_museum }
import ./people { invited }
import ./records { Description }
import ./specimens

test "the first screen says how far each specimen has got" with scenarios, test_tabs {
  play(() => {
    (museum, ann, bo) = (small_museum(), joined("ann"), joined("bo"))
    curator = museum.curator
    [a, b, c, d] = ["A", "B", "C", "D"].map(name => museum.visit(ann, name)) else never
    [e, f, _, _] = ["E", "F", "G", "H"].map(name => museum.visit(bo, name)) else never
    a.enter("Luster", "Dull")
    a.report("Hematite")
    b.withdraw()
    c.enter("Luster", "Metallic")
    for visit in [d, e] { visit.ask("Streak") }
    d.allow("Acid")
    f.allow("Acid")
    f.start("Acid")

    bench = curator.open_tab("/")
    expect bench.texts(css(".stats dd")) == ["1", "1", "2", "1"]
    cells = bench.texts(css(".row-link, .owner, .badge, .latest, .answer"))
    expect cells.chunks(5).map(row => row.join(", ")) == [
      "F, bo, Test under way, Admin started Acid, 5 of 5 possible",
      "D, ann, Test allowed, ann allowed Acid, 5 of 5 possible",
      "G, bo, Not yet examined, bo registered it, 5 of 5 possible",
      "H, bo, Not yet examined, bo registered it, 5 of 5 possible",
      "C, ann, Being examined, Admin entered Luster: Metallic, 3 of 5 possible",
      "E, bo, Waiting for owner, Admin asked permission for Streak, 5 of 5 possible",
      "A, ann, Reported, Admin reported it as Hematite, Hematite",
      "B, ann, Withdrawn, ann withdrew it, 5 of 5 possible",
    ]

    home = ann.open_tab("/")
    expect home.attribute(css("article:nth-child(2) .bar rect"), "width") == "60%"
    expect home.texts(css("article h2, .badge, .answer")).chunks(3).map(card => card.join(", "))
      == [
        "D, Needs your answer, 5 of 5 possible",
        "C, Being examined, 3 of 5 possible",
        "B, Withdrawn, 5 of 5 possible",
        "A, Reported, Hematite",
      ]
  })
}

test "the first screen is sent none of the long texts that are saved with a specimen"
    with scenarios, test_tabs {
  play(() => {
    (museum, ann) = (small_museum(), joined("ann"))
    long = "Unshown"
    _ = ann.send(Server.specimens.register(Description { name: "A", found_at: long, notes: long }))
    [b, c, d] = ["B", "C", "D"].map(name => museum.visit(ann, name)) else never
    ann.send(Server.history.send_message(b.id, long))
    museum.set_mark("Acid", long)
    c.allow("Acid")
    museum.curator.send(d.reporting(none, long))
    for viewer in [museum.curator, ann] {
      received = viewer.open_tab("/").received_text()
      expect received.contains("registered it") and not received.contains(long)
    }
  })
}

test "the bench counts and finds a specimen that isn't on its first page"
    with scenarios, test_tabs {
  play(() => {
    (museum, ann, bo) = (small_museum(), joined("ann"), joined("bo"))
    notes = "💎".repeat(2_000)
    for _ in 0..30 {
      _ = bo.send(Server.specimens.register(Description { name: "Find", notes }))
    }

    cube_id = ann.send(Server.specimens.register(Description { name: "Cube", notes }))
    bench = museum.curator.open_tab("/")
    expect bench.texts(css(".stats dd")) == ["0", "0", "31", "0"] and not bench.is_visible("Cube")
    bench.type(css("input[type=search]"), ann.send(Server.specimens.one(cube_id)).label)
    expect becomes_true(5s, () => bench.texts(css(".row-link")) == ["Cube"])
    bench.click("Cube")
    expect bench.texts(css(".facts .prose")) == [notes]
  })
}

test "the lists only say that a planned test is allowed while it can be started"
    with scenarios, test_tabs {
  play(() => {
    visit = Visit(sample_museum())
    tabs = [visit.museum.curator, visit.owner].map(viewer => viewer.open_tab("/"))
    visit.allow_plan(["Streak", "Cleavage"])
    expect_stage(tabs, "Not yet examined")
    visit.enter("Luster", "Metallic")
    expect_stage(tabs, "Being examined")
    visit.enter("Heft", "Very heavy")
    expect_stage(tabs, "Test allowed")
    visit.start("Streak")
    expect_stage(tabs, "Test under way")
    visit.enter("Streak", "Yellow")
    expect_stage(tabs, "Being examined")
  })
}

fn expect_stage(tabs: [BrowserTab], label: Str) {
  wait(15s)
  for tab in tabs { expect tab.texts(css(".badge")) == [label] }
}

test "the bench doesn't say that a test is allowed while its owner is locked out"
    with scenarios, test_tabs {
  play(() => {
    (museum, (ann, ann_id)) = (small_museum(), invited("ann"))
    museum.visit(ann, "Cube").allow("Acid")
    bench = museum.curator.open_tab("/")
    for (is_disabled, label) in [(true, "Not yet examined"), (false, "Test allowed")] {
      museum.curator.send(Server.people.set_disabled(ann_id, is_disabled))
      expect_stage([bench], label)
    }
  })
}
