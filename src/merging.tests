import calls { Edit }
import tasks
import test_tabs { BrowserTab, css }
import server/scenarios { becomes_true, checkpoint, kill, start, wait }
import ./account { joined }
import ./main { play }
import ./minerals { MineralDetails }
import ./museum { Museum, Visit, sample_museum }
import ./summaries

with scenarios

const fools_gold =
  "FeS₂, yellow: Metallic, Heavy, No pull, Stays dark, Soft/Medium/Hard, Black, No fizz, None"

test "a merge changes the candidates and no other mineral, tells nobody, and lasts" {
  play(() => {
    visit = Visit(sample_museum())
    museum = visit.museum
    visit.observe([("Luster", "Metallic"), ("Heft", "Heavy")])
    expect visit.possible() == "Chalcopyrite, Hematite, Magnetite, Pyrite"
    others = museum.table().filter(it => not ["Chalcopyrite", "Pyrite"].has(it.details.name))
    (history, since) = (visit.told(), checkpoint())

    museum.merge("Chalcopyrite", "Pyrite", name: "Fool's gold")
    for _ in 0..2 {
      wait(20s)
      expect museum.row("Fool's gold") == fools_gold
      expect museum.table().filter(it => it.details.name != "Fool's gold") == others
      expect visit.possible() == "Fool's gold, Hematite, Magnetite"
      expect visit.told() == history and since.outgoing_calls("MAIL ann@example.com").is_empty()
      kill()
      start([])
    }
  })
}

test "the merged mineral keeps its name, and can fit a specimen that neither did" {
  play(() => {
    visit = Visit(sample_museum())
    museum = visit.museum
    electrum = MineralDetails { ..museum.mineral("Gold").details, name: "Electrum", color: :white }
    _ = museum.curator.send(Server.minerals.add(electrum))
    museum.set_cell("Electrum", "Scratch", ["Soft", "Medium"])
    museum.set_cell("Electrum", "Streak", ["White"])
    visit.observe([("Luster", "Metallic"), ("Heft", "Very heavy")])
    for (test, label) in [("Scratch", "Medium"), ("Streak", "Yellow")] {
      visit.allow_and_attempt(test, label)
    }

    expect visit.possible() == ""
    museum.merge("Electrum", "Gold")
    expect museum.row("Gold")
      == "Au, yellow: Metallic, Very heavy, No pull, Stays dark, Soft/Medium, White/Yellow, No fizz, None"
    expect visit.possible() == "Gold"
  })
}

test "a report stays as it was written" {
  play(() => {
    visit = Visit(sample_museum())
    museum = visit.museum
    visit.observe([("Luster", "Metallic"), ("Heft", "Heavy")])
    visit.allow_and_attempt("Scratch", "Soft")
    visit.report("Chalcopyrite")
    written = visit.overview().report

    museum.merge("Chalcopyrite", "Pyrite", name: "Fool's gold")
    expect visit.overview().report == written and written?.mineral == "Chalcopyrite"
    expect museum.curator.send(Server.summaries.list())[0].reported_as == "Chalcopyrite"
    visit.reopen()
    expect visit.possible() == "Fool's gold"
  })
}

test "a planned test that only told the two apart is no longer needed" with test_tabs {
  play(() => {
    visit = Visit(sample_museum())
    visit.observe([("Luster", "Metallic"), ("Heft", "Heavy"), ("Magnet", "No pull")])
    visit.allow_and_attempt("Streak", "Black")
    expect visit.possible() == "Chalcopyrite, Pyrite"
    visit.allow_plan(["Scratch"])
    (home, bench) = (visit.page(visit.owner), visit.page(visit.museum.curator))
    shown = css(".turn, .advice, .suggestion .status")
    expect home.texts(shown) == ["Next", "Scratch", "Your plan already allows this."]
    expect bench.texts(shown) == ["Next", "Scratch", "The owner's plan already allows this."]

    visit.museum.merge("Chalcopyrite", "Pyrite", name: "Fool's gold")
    wait(15s)
    for tab in [home, bench] {
      expect tab.texts(shown) == ["Not needed now", "No mark is sure to help."]
    }

    expect visit.why_not("Scratch") == "Don't start. That test isn't needed now."
  })
}

test "a retired test is merged too, and the name of the mineral that goes may be used" {
  play(() => {
    museum = sample_museum()
    museum.set_retired("Scratch", true)
    museum.merge("Chalcopyrite", "Pyrite", name: "Chalcopyrite")
    museum.set_retired("Scratch", false)
    expect museum.row("Chalcopyrite") == fools_gold
    expect museum.table().size == 23 and not museum.table().any(it => it.details.name == "Pyrite")
  })
}

test "a merge into itself, under another mineral's name or by a member is refused" {
  play(() => {
    (museum, ann) = (sample_museum(), joined("ann"))
    (table, seen) = (museum.table(), museum.preview("Chalcopyrite", "Pyrite"))
    pyrite = seen.value.stays
    itself = Seen.of(Merge { goes: pyrite, stays: pyrite, merged: pyrite })
    expect museum.curator.send(Server.merging.merge(itself, none)) fails e
      and e.message == "A mineral can't be merged into itself."
    expect museum.curator.send(Server.merging.merge(seen, "gold")) fails e
      and e.message == "That mineral is already in the table."
    expect ann.send(Server.merging.merge(seen, none)) fails e and e.kind is :forbidden
    expect museum.table() == table
  })
}

test "a merge is refused if either mineral has been edited or removed since it was seen" {
  (changed, is_removed) = (each("Chalcopyrite", "Pyrite"), each(false, true))
  play(() => {
    museum = sample_museum()
    late = Server.merging.merge(museum.preview("Chalcopyrite", "Pyrite"), "Fool's gold")
    if is_removed {
      museum.remove(changed)
    } else {
      museum.set_cell(changed, "Luster", ["Metallic", "Dull"])
    }

    table = museum.table()
    expect museum.curator.send(late) fails e
      and e.message.contains(if is_removed { "has been removed" } else { "has changed" })
    expect museum.table() == table
  })
}

// Hematite's Magnet is blank, and Magnetite's is Pulls.
test "a blank in either row stays blank, so a merge rules nothing out" {
  (goes, stays) = each(("Hematite", "Magnetite"), ("Magnetite", "Hematite"))
  play(() => {
    visit = Visit(sample_museum())
    visit.observe([("Luster", "Metallic"), ("Heft", "Heavy"), ("Magnet", "No pull")])
    expect visit.possible() == "Chalcopyrite, Hematite, Pyrite"
    visit.museum.merge(goes, stays, name: "Iron oxide")
    expect visit.museum.row("Iron oxide")
      .ends_with("Metallic/Dull, Heavy, -, Stays dark, Medium/Hard, Red-brown/Black, No fizz, None")
    expect visit.possible() == "Chalcopyrite, Iron oxide, Pyrite"
  })
}

test "of several merges at once that share a mineral, just one happens" {
  play(() => {
    museum = sample_museum()
    pairs = [("Chalcopyrite", "Pyrite"), ("Pyrite", "Chalcopyrite"), ("Gold", "Pyrite")]
    merges =
      pairs.map(((goes, stays)) => { Server.merging.merge(museum.preview(goes, stays), none) })

    before = museum.table().map(it => it.details.name)
    simulate(only: [], () => {
      statuses = tasks.map_index(3, i => museum.curator.post_call(merges[i]).status())
      expect statuses.count(it => it == 200) == 1
      (gone, _) = pairs[statuses.find(200) else never]
      expect museum.table().map(it => it.details.name) == before.filter(it => it != gone)
    })
  })
}

// ## Through the page

fn open_merge(museum: Museum, goes: Str, stays: Str) -> BrowserTab {
  tab = museum.curator.open_tab("/minerals")
  for label in ["Edit {goes}", "Merge into…"] { tab.click(label) }
  pick(tab, stays)
  tab
}

fn pick(tab: BrowserTab, stays: Str) {
  tab.type("Mineral that stays", stays)
  tab.click(css("[role=option]", text: stays))
}

// Each line has what goes, what stays and what's merged.
fn compared(tab: BrowserTab) -> List<Text> {
  tab.texts(css(".merge .mineral strong, .merge .results")).chunks(3).map(it => it.join(" | "))
}

test "a curator sees both rows and the merged one, and nothing is saved until she confirms"
    with test_tabs {
  play(() => {
    visit = Visit(sample_museum())
    visit.observe([("Luster", "Metallic"), ("Heft", "Heavy")])
    (museum, home) = (visit.museum, visit.page(visit.owner))
    (table, tab) = (museum.table(), open_merge(museum, "Chalcopyrite", "Pyrite"))
    expect compared(tab)[0] == "Chalcopyrite | Pyrite | Pyrite"
    tab.type("New name (optional)", "Fool's gold")
    tab.press("enter")
    expect compared(tab) == [
      "Chalcopyrite | Pyrite | Fool's gold",
      "Metallic | Metallic | Metallic",
      "Heavy | Heavy | Heavy",
      "No pull | No pull | No pull",
      "Stays dark | Stays dark | Stays dark",
      "Soft / Medium | Hard | Soft / Medium / Hard",
      "Black | Black | Black",
      "No fizz | No fizz | No fizz",
      "None | None | None",
    ]

    expect tab.texts(css(".merge .mineral small")) == ["CuFeS₂", "FeS₂", "FeS₂"]
    expect tab.count(css(".merge .alert")) == 0 and museum.table() == table

    tab.click("Merge them")
    expect tab.count(css("dialog")) == 0 and museum.row("Fool's gold") == fools_gold
    expect tab.is_visible("Edit Fool's gold") and not tab.is_visible("Edit Chalcopyrite")
    expect becomes_true(15s, () => home.is_visible("3 of 23 minerals are still possible"))
    expect home.texts(css(".tray strong")) == ["Fool's gold", "Hematite", "Magnetite"]
  })
}

test "a curator can change her pick, and is told which cells a blank will empty" with test_tabs {
  play(() => {
    museum = sample_museum()
    tab = open_merge(museum, "Hematite", "Pyrite")
    tab.type("Mineral that stays", "tite")
    expect tab.texts(css("[role=option]")) == ["Apatite", "Biotite", "Magnetite"]
    expect not tab.is_visible("Merge them")
    tab.type("Mineral that stays", "pyrite")
    tab.press("enter")
    expect compared(tab)[0] == "Hematite | Pyrite | Pyrite"
    pick(tab, "Magnetite")
    expect compared(tab)[3] == "— | Pulls | —"
    expect tab.texts(css(".merge .alert")) == [
      "Magnet will be blank, since one of these minerals is blank there and could give any result.",
    ]

    tab.click("Merge them")
    expect tab.is_visible("Edit Magnetite") and not tab.is_visible("Edit Hematite")
  })
}

test "a name that's taken or too long is refused, and Cancel goes back to the form" with test_tabs {
  play(() => {
    museum = sample_museum()
    (table, tab) = (museum.table(), museum.curator.open_tab("/minerals"))
    tab.click("Edit Chalcopyrite")
    tab.type("Formula or caption", "Not saved yet")
    tab.click("Merge into…")
    pick(tab, "Pyrite")
    for (name, why) in [("gold", "already in the table"), ("g".repeat(81), "up to 80 characters")] {
      tab.type("New name (optional)", name)
      tab.click("Merge them")
      expect tab.has_text(css(".merge"), why)
    }

    tab.click(css(".merge button", text: "Cancel"))
    expect tab.value("Formula or caption") == "Not saved yet" and museum.table() == table
  })
}

test "after a colleague's edit, she's stopped, looks again and confirms" with test_tabs {
  has_page_heard = each(false, true)
  play(() => {
    museum = sample_museum()
    tab = open_merge(museum, "Chalcopyrite", "Pyrite")
    tab.type("New name (optional)", "Fool's gold")
    museum.set_cell("Chalcopyrite", "Luster", ["Metallic", "Dull"])
    if has_page_heard { wait(15s) }
    tab.click("Merge them")
    expect tab.is_visible(rows_have_changed) and museum.table().size == 24

    wait(1s)
    expect compared(tab)[1] == "Metallic / Dull | Metallic | Metallic / Dull"
    tab.click("Merge them")
    expect museum.row("Fool's gold") == fools_gold.replace("Metallic", "Metallic/Dull")
  })
}

test "she's told if a colleague has removed either mineral, and the other stays" with test_tabs {
  removed = each("Chalcopyrite", "Pyrite")
  play(() => {
    museum = sample_museum()
    tab = open_merge(museum, "Chalcopyrite", "Pyrite")
    tab.type("New name (optional)", "Fool's gold")
    museum.remove(removed)
    table = museum.table()
    tab.click("Merge them")
    wait(15s)
    expect tab.texts(css(".merge .alert"))
      == ["One of these minerals has been removed, so they can't be merged."]
    expect not tab.is_visible("Merge them") and museum.table() == table
    expect tab.value("New name (optional)") == "Fool's gold"
  })
}

test "a merge whose reply is lost is still seen to have happened" with test_tabs {
  play(() => {
    museum = sample_museum()
    tab = open_merge(museum, "Chalcopyrite", "Pyrite")
    tab.set_network(:lost_reply(1))
    tab.click("Merge them")
    wait(1m)
    expect tab.count(css("dialog")) == 0 and museum.row("Pyrite") == fools_gold
  })
}
