// The figures for the sample table are those that the museum gave when it asked for plans.
import server/scenarios { TestClient }
import ./account { joined }
import ./main { play }
import ./museum { Museum, prospect, registered, sample_museum, told }

with scenarios

// A new specimen of Ann's, with the sample table.
pub data Visit { museum: Museum, ann: TestClient, id: Text }

pub fn Visit.new() -> Visit {
  (museum, ann) = (sample_museum(), joined("ann"))
  Visit { museum, id: registered(ann, "Cube"), ann }
}

pub fn Visit.allow(self, names: [Str]) { @museum.allow_plan(@ann, @id, names) }
pub fn Visit.observe(self, observed: [(Str, Str)]) { @museum.observe(@id, observed) }
pub fn Visit.start(self, name: Str) { @museum.start(@id, @museum.id_of(name)) }

pub fn Visit.refuse(self, name: Str) {
  @ann.send(Server.permissions.refuse(@id, @museum.id_of(name)))
}

pub fn Visit.standing(self, name: Str) -> Standing {
  prospect(@ann, @id, @museum.id_of(name)).standing
}

// Why Start is refused.
pub fn Visit.why_not(self, name: Str) -> Text {
  @start(name) catch calls.CallError(refusal) { return refusal.message }
  "It was started."
}

test "an owner sees each plan's figure, beside that of the free tests alone" {
  play(() => {
    Visit { museum, ann, id } = Visit()
    plans: List<List<Str>> = [["Streak"], ["Cleavage"], ["Cleavage", "Acid", "Streak", "Scratch"]]
    expect plans.map(names => museum.proposal(ann, id, names).figures)
      == [8, 4, 3].map(planned => Figures { possible: 24, free: 8, planned })
  })
}

test "a plan takes the place of its own tests' answers and requests, and no others" {
  play(() => {
    visit = Visit()
    asked = ["Scratch", "Acid", "Streak"].map(name => visit.museum.id_of(name))
    visit.museum.curator.send(Server.permissions.ask_together(visit.id, asked))
    for name in ["Scratch", "Cleavage"] { visit.refuse(name) }
    visit.allow(["Streak", "Cleavage"])
    expect ["Streak", "Cleavage"].all(name => visit.standing(name) is :planned(_))
    expect visit.standing("Acid") == :asked and visit.standing("Scratch") == :refused

    line = copy visit.ann.send(Server.history.list(visit.id))[0]
    expect line.summary == "allowed a plan: Streak, then Cleavage"
    expect line.quote == """
      The marks agreed to, if they're needed:
      Streak: One corner is worn flat, by about the width of a pinhead.
      Cleavage: A chip the size of a grain of rice is broken off.
      At worst, 3 left.
      """
  })
}

test "a plan is refused whole if an answer, a mark or its figure has changed since it was seen" {
  meanwhile = each("refusal", "rewording", "result")
  play(() => {
    visit = Visit()
    late_yes = Seen.of(visit.museum.proposal(visit.ann, visit.id, ["Streak", "Cleavage"]))
    match meanwhile {
      "refusal" => visit.refuse("Cleavage")
      "rewording" => visit.museum.set_mark(visit.museum.id_of("Cleavage"), "It's split in two.")
      else => visit.observe([("Heft", "Very heavy")])
    }

    expect visit.ann.send(Server.plans.allow(late_yes)) fails e and e.code == "changed_elsewhere"
    expect visit.standing("Streak") == :not_asked
    expect not told(visit.ann, visit.id).any(line => line.contains("plan"))
  })
}

test "nobody else can allow a plan, and a stranger can't get a figure" {
  play(() => {
    (Visit { museum, ann, id }, bo) = (Visit(), joined("bo"))
    yes = Server.plans.allow(Seen.of(museum.proposal(ann, id, ["Streak"])))
    expect museum.curator.send(yes) fails e and e.kind is :forbidden
    expect bo.send(yes) fails e and e.kind is :not_found
    for unseen in [id, "missing"] {
      expect museum.proposal(bo, unseen, ["Streak"]) fails e
        and e.kind is :not_found
        and e.message == "We can't find that specimen."
    }
  })
}

test "a plan has one to four different tests that leave a mark and could be tried" {
  play(() => {
    Visit { museum, ann, id } = Visit()
    valid = museum.proposal(ann, id, ["Streak"])
    museum.set_mark(museum.luster, "A scuff")
    museum.set_mark(museum.magnet, "A scuff")
    museum.curator.send(Server.mineral_tests.set_retired(museum.magnet, true))
    cases: List<(List<Str>, Str)> = [
      ([], "A plan has from 1 to 4 tests."),
      (["Luster", "Scratch", "Streak", "Acid", "Cleavage"], "A plan has from 1 to 4 tests."),
      (["Streak", "Acid", "Streak"], "A plan can't have a test twice."),
      (["Streak", "Heft"], "Heft leaves no mark, so it can't be in a plan."),
      (["Streak", "Magnet"], "The museum no longer offers that test."),
    ]

    for (names, reason) in cases {
      expect museum.proposal(ann, id, names) fails e and e.message == reason
      tests = names
        .map(name => museum.named(name))
        .map(test => ProposedTest { id: test.id, terms: test.terms, consent_id: none })
      expect ann.send(Server.plans.allow(Seen.of(Proposal { ..valid, tests }))) fails e
        and e.message == reason
    }
  })
}
