import test_tabs { css }
import server/scenarios { becomes_true }
import ./account { joined, signed_in }
import ./main { play }
import ./museum { registered, small_museum }
import ./trials

with scenarios

test "the history has every answer, start, result and correction" with test_tabs {
  play(() => {
    (museum, ann) = (small_museum(), joined("ann"))
    (cube, _) = (museum.visit(ann, "Cube"), museum.visit(ann, "Other"))
    for _ in 0..2 { cube.ask("Acid") }

    cube.refuse("Streak")
    cube.allow("Acid")
    cube.start("Acid")
    for result in ["Fizz", "Fizz", "No fizz"] { cube.enter("Acid", result) }
    cube.strike_out("Acid")

    tab = cube.page(ann)
    tab.click("Show all 8")
    expect tab.texts(css(".history p")) == [
      "Admin noted that Acid wasn't carried out",
      "Admin changed Acid from Fizz to No fizz",
      "Admin entered Acid: Fizz",
      "Admin started Acid",
      "ann allowed Acid",
      "ann refused Streak",
      "Admin asked permission for Acid",
      "ann registered it",
    ]
    expect tab.texts(css(".history blockquote")) == ["The mark agreed to: A dull spot"]
  })
}

test "a curator reads an owner's message, and a stranger can't join in" with test_tabs {
  play(() => {
    (ann, bo) = (joined("ann"), joined("bo"))
    cube = registered(ann, "Cube")
    (home, bench) =
      (ann.open_tab("/specimens/{cube}"), signed_in("admin").open_tab("/specimens/{cube}"))
    home.type("Message", "Underside only, please.")
    home.click("Send")
    expect home.value("Message") == ""
    expect becomes_true(15s, () => bench.is_visible("Underside only, please."))
    expect bo.send(Server.history.send_message(cube, "Hi")) fails e and e.kind is :not_found
    expect bo.send(Server.history.list(cube)) fails e and e.kind is :not_found
  })
}

test "a start is saved once, even if the server crashes or its disk fails" {
  play(() => {
    (museum, ann) = (small_museum(), joined("ann"))
    cube = museum.visit(ann, "Cube")
    cube.allow("Acid")
    starting = Server.trials.start(cube.slot("Acid"))
    same_call = museum.curator.with_header("idempotency-key", "start-acid")
    _ = simulate(() => same_call.post_call(starting))
    same_call.send(starting)
    expect cube.told() == ["started Acid", "allowed Acid", "registered it"]
  })
}
