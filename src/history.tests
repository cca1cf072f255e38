import test_tabs { css }
import server/scenarios { becomes_true }
import ./account { joined, signed_in }
import ./main { play }
import ./museum { agree, registered, small_museum }
import ./permissions
import ./trials

with scenarios

test "the history has every answer, start, result and correction" with test_tabs {
  play(() => {
    (museum, ann) = (small_museum(), joined("ann"))
    (cube, _) = (registered(ann, "Cube"), registered(ann, "Other"))
    for _ in 0..2 {
      museum.curator.send(Server.permissions.ask(cube, museum.acid))
    }

    _ = ann.send(Server.permissions.refuse(cube, museum.streak))
    agree(ann, cube, museum.acid)
    museum.start(cube, museum.acid)
    for outcome_id in [1, 1, 2] { museum.enter(cube, museum.acid, outcome_id) }
    museum.curator.send(Server.trials.strike_out(museum.slot(cube, museum.acid)))

    tab = ann.open_tab("/specimens/{cube}")
    tab.click("Show all 8")
    expect tab.texts(css(".history p")) == [
      "Admin noted that Acid wasn't carried out",
      "Admin changed Acid from Fizz to No fizz",
      "Admin entered Acid: Fizz",
      "Admin started Acid",
      "ann allowed Acid",
      "ann refused Streak",
      "Admin asked permission for Acid",
      "ann registered it",
    ]
    expect tab.texts(css(".history blockquote")) == ["The mark agreed to: A dull spot"]
  })
}

test "a curator reads an owner's message, and a stranger can't join in" with test_tabs {
  play(() => {
    (ann, bo) = (joined("ann"), joined("bo"))
    cube = registered(ann, "Cube")
    (home, bench) =
      (ann.open_tab("/specimens/{cube}"), signed_in("admin").open_tab("/specimens/{cube}"))
    home.type("Message", "Underside only, please.")
    home.click("Send")
    expect home.value("Message") == ""
    expect becomes_true(15s, () => bench.is_visible("Underside only, please."))
    expect bo.send(Server.history.send_message(cube, "Hi")) fails e and e.kind is :not_found
    expect bo.send(Server.history.list(cube)) fails e and e.kind is :not_found
  })
}

test "a start is saved once, even if the server crashes or its disk fails" {
  play(() => {
    (museum, ann) = (small_museum(), joined("ann"))
    cube = registered(ann, "Cube")
    agree(ann, cube, museum.acid)
    starting = Server.trials.start(museum.slot(cube, museum.acid))
    same_call = museum.curator.with_header("idempotency-key", "start-acid")
    _ = simulate(() => same_call.post_call(starting))
    same_call.send(starting)
    expect ann.send(Server.history.list(cube)).map(line => line.summary)
      == ["started Acid", "allowed Acid", "registered it"]
  })
}
