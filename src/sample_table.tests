import test_tabs { css, open_tab }
import server/scenarios { wait }
import ./account { join_by_form, signed_in }
import ./main { play }
import ./mineral_tests

test "a curator loads the sample into an empty table, once" with scenarios, test_tabs {
  play(() => {
    curator = signed_in("admin")
    tab = curator.open_tab("/minerals")
    tab.click("Load the sample table")
    expect tab.count(css(".mineral")) == 24 and not tab.is_visible("Load the sample table")
    expect tab.texts(css(".results"))[..8]
      == ["Glassy / Greasy", "Medium", "No pull", "—", "Medium", "White", "No fizz", "None"]

    damaging = curator.send(Server.mineral_tests.list()).filter(test => test.leaves_mark())
    expect damaging.map(test => test.terms.name) == ["Scratch", "Streak", "Acid", "Cleavage"]
    expect curator.send(Server.sample_table.load()) fails e and e.message.contains("only be loaded")
  })
}

test "the example in README.md runs as it's shown" with scenarios, test_tabs {
  play(() => {
    bench = signed_in("admin").open_tab("/minerals")
    bench.click("Load the sample table")
    home = open_tab("/", browser: "private")
    join_by_form(home, "ann")
    home.click("Register a specimen")
    home.type("What do you call it?", "Nugget")
    home.click("Register")
    expect home.is_visible("24 of 24 minerals are still possible")

    for label in ["Specimens", "Nugget"] { bench.click(label) }
    for label in ["Enter result: Luster", "Metallic", "Enter result: Heft", "Very heavy"] {
      bench.click(label)
    }

    wait(15s)
    expect home.texts(css(".funnel .left")) == ["24 minerals", "7 left", "2 left"]
    expect home.texts(css(".tray strong")) == ["Galena", "Gold"]
    expect home.texts(css("[aria-label=Streak] .worst-case p")) == ["At worst, 1 of 2 left"]

    for label in ["Allow Streak", "Allow this test"] { home.click(label) }
    wait(15s)
    for label in ["Start Streak", "Enter result: Streak", "Yellow"] { bench.click(label) }
    wait(15s)
    for tab in [home, bench] { expect tab.is_visible("Only Gold is still possible") }

    for label in ["Write the report", "Send the report"] { bench.click(label) }
    wait(15s)
    expect home.texts(css(".report h2")) == ["Gold"]
    home.click("Specimens")
    expect home.texts(css(".badge, .answer")) == ["Reported", "Gold"]
  })
}
