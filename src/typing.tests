// Screens follow other people's changes, which mustn't cost anyone what they're typing.
import calls { Edit }
import test_tabs { css }
import server/scenarios { wait }
import ./account { signed_in }
import ./main { play }
import ./mineral_tests { details }
import ./museum { Visit, small_museum }

with scenarios, test_tabs

// The curator owns the specimen, so she has every form.
table Form    | screen: Str | opener: Str        | field: Str {
  report      | "specimen"  | "Write the report" | "Remarks"
  description | "specimen"  | "Edit details"     | "Anything we should know?"
  message     | "specimen"  | "Message"          | "Message"
  mineral     | "/minerals" | "Edit Calcite"     | "Formula or caption"
  test        | "/tests"    | "Edit Acid"        | "How it's done"
}

type Change = withdraw | report | enter_result | remove_mineral | merge_minerals | retire_test

fn Change.make(self, visit: Visit) {
  museum = visit.museum
  match self {
    :withdraw => visit.withdraw()
    :report => visit.report(none)
    :enter_result => visit.enter("Luster", "Metallic")
    :remove_mineral => museum.remove("Calcite")
    :merge_minerals => museum.merge("Quartz", "Calcite", name: "Glassy ones")
    :retire_test => museum.set_retired("Acid", true)
  }
}

test "what's typed in a form stays, whatever is changed elsewhere" {
  (opened, change) = (each(Form.all), each(Change.all))
  play(() => {
    museum = small_museum()
    cube = museum.visit(museum.curator, "Cube")
    address: Text = if opened.screen == "specimen" { "/specimens/{cube.id}" } else { opened.screen }
    tab = museum.curator.open_tab(address)
    tab.click(opened.opener)
    tab.type(opened.field, "Hard to write twice")
    change.make(cube)
    wait(15s)
    expect tab.value(opened.field) == "Hard to write twice"
  })
}

test "a mineral can still be saved after a result that was ticked for it is removed" {
  play(() => {
    curator = signed_in("admin")
    smell = details("Smell", none, ["None", "Clay", "Eggs"])
    id = curator.send(Server.mineral_tests.add(smell))
    tab = curator.open_tab("/minerals")
    tab.click("Add a mineral")
    tab.type("Name", "Kaolinite")
    for label in ["Clay", "Eggs"] { tab.click(label) }
    without_eggs = Edit.of(smell, details("Smell", none, ["None", "Clay"]))
    _ = curator.send(Server.mineral_tests.update(id, without_eggs))
    wait(15s)
    tab.click("Save")
    expect tab.texts(css(".mineral button, .results")) == ["Kaolinite", "Clay"]
  })
}
