import test_tabs { css, open_tab }
import server/scenarios { anonymous, wait }
import ./account { join_by_form, joined, signed_in }
import ./main { play }
import ./museum { registered }
import ./summaries

with scenarios

test "someone joins, registers a specimen and edits it" with test_tabs {
  play(() => {
    tab = open_tab("/")
    join_by_form(tab, "ann")
    expect tab.is_visible("Found something curious?")
    tab.click("Register a specimen")
    tab.type("What do you call it?", " ")
    tab.type("Where was it found?", "Lyme beach")
    tab.click("Register")
    expect tab.is_visible("Enter a name of up to 80 characters.")
    tab.type("What do you call it?", "Cube")
    tab.click("Register")
    expect tab.texts(css("h1")) == ["Cube"] and tab.is_visible("Lyme beach")

    tab.click("Edit details")
    tab.type("What do you call it?", "Brassy cube")
    tab.click("Save")
    tab.click("Specimens")
    expect tab.texts(css("article h2")) == ["Brassy cube"]
  })
}

test "a specimen is registered once, whatever the network does" with test_tabs {
  play(() => {
    ann = joined("ann")
    tab = ann.open_tab("/")
    tab.click("Register a specimen")
    tab.type("What do you call it?", "Cube")
    tab.set_network(each(:lost_request(1), :lost_reply(1), :repeat(5s)))
    tab.click("Register")
    wait(45s)
    expect ann.send(Server.summaries.list()).size == 1 and tab.texts(css("h1")) == ["Cube"]
  })
}

test "owners see only their own specimens, and curators see them all" {
  play(() => {
    (ann, bo, curator) = (joined("ann"), joined("bo"), signed_in("admin"))
    (cube, pebble, shard) =
      (registered(ann, "Cube"), registered(bo, "Pebble"), registered(ann, "Shard"))
    expect ann.send(Server.summaries.list()).map(it => it.id) == [shard, cube]
    expect curator.send(Server.summaries.list()).map(it => it.id) == [shard, pebble, cube]
    for id in [cube, "no such id"] {
      expect bo.send(Server.specimens.one(id)) fails e
        and e.message == "We can't find that specimen."
    }

    expect anonymous().send(Server.specimens.one(cube)) fails e and e.kind is :signed_out
    renaming = Edit.of(Description { name: "Cube" }, Description { name: "Mine" })
    expect curator.send(Server.specimens.describe(cube, renaming)) fails e and e.kind is :forbidden
  })
}
