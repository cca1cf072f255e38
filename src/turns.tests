import server/scenarios
import ./main { play }
import ./museum { agree, possible, results, told }
import ./plans { Visit }

with scenarios

test "a planned test waits for the free tests, the earlier ones and any that's under way" {
  play(() => {
    visit = Visit()
    visit.allow(["Streak", "Cleavage"])
    for name in ["Streak", "Cleavage"] {
      expect visit.why_not(name)
        == "Don't start. The harmless tests come first: Luster, Heft, Magnet, UV light."
    }

    visit.observe([("Luster", "Metallic"), ("Heft", "Very heavy")])
    expect possible(visit.ann, visit.id) == "Galena, Gold"
    expect visit.why_not("Cleavage") == "Don't start. Streak comes first in the owner's plan."
    visit.start("Streak")
    expect visit.why_not("Cleavage") == "Don't start. Streak is under way."
    visit.observe([("Streak", "Yellow")])
    expect possible(visit.ann, visit.id) == "Gold"
    expect visit.why_not("Cleavage") == "Don't start. That test isn't needed now."
  })
}

test "a test that isn't needed is passed over, and so is a free one that gave no clear result" {
  play(() => {
    visit = Visit()
    Visit { museum, ann, id } = visit
    expect museum.proposal(ann, id, ["Acid", "Scratch", "Streak"]).figures.planned == 3
    visit.allow(["Acid", "Scratch", "Streak"])
    visit.observe([("Luster", "Metallic"), ("Heft", "Heavy")])
    expect results(ann, id).1 == 4
    expect visit.why_not("Scratch") == "Don't start. The harmless tests come first: Magnet."
    museum.enter(id, museum.magnet, none)
    expect visit.why_not("Acid") == "Don't start. That test isn't needed now."
    visit.start("Scratch")
    visit.observe([("Scratch", "Hard")])
    expect possible(ann, id) == "Hematite, Magnetite, Pyrite"
    visit.start("Streak")
    visit.observe([("Streak", "Red-brown")])
    expect possible(ann, id) == "Hematite" and not told(ann, id).has("started Acid")
  })
}

test "a test that isn't sure to help can still be planned, and started" {
  play(() => {
    visit = Visit()
    Visit { museum, ann, id } = visit
    visit.observe([("Luster", "Pearly"), ("Heft", "Medium")])
    agree(ann, id, museum.id_of("Cleavage"))
    visit.start("Cleavage")
    visit.observe([("Cleavage", "Rhombs")])
    expect possible(ann, id) == "Calcite, Dolomite"
    expect museum.proposal(ann, id, ["Acid"]).figures.planned == 2
    visit.allow(["Acid"])
    visit.start("Acid")
    visit.observe([("Acid", "No fizz")])
    expect possible(ann, id) == "Dolomite"
  })
}
