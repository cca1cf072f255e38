import test_tabs { css }
import server/scenarios
import ./account { signed_in }
import ./main { play }
import ./mineral_tests

test "a curator loads the sample into an empty table, once" with scenarios, test_tabs {
  play(() => {
    curator = signed_in("admin")
    tab = curator.open_tab("/minerals")
    tab.click("Load the sample table")
    expect tab.count(css(".mineral")) == 24 and not tab.is_visible("Load the sample table")
    expect tab.texts(css(".results"))[..8]
      == ["Glassy / Greasy", "Medium", "No pull", "—", "Medium", "White", "No fizz", "None"]

    damaging = curator.send(Server.mineral_tests.list()).filter(test => test.leaves_mark())
    expect damaging.map(test => test.terms.name) == ["Scratch", "Streak", "Acid", "Cleavage"]
    expect curator.send(Server.sample_table.load()) fails e and e.message.contains("only be loaded")
  })
}
