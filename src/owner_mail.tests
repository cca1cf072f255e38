import server/scenarios { checkpoint, last_as_reply, wait }
import ./account { joined }
import ./history
import ./main { play }
import ./museum { small_museum }
import ./permissions

test "an owner is mailed about a request, a message and a report, and nothing else" with scenarios {
  play(() => {
    (museum, ann) = (small_museum(), joined("ann"))
    (cube, since) = (museum.visit(ann, "Cube"), checkpoint())
    cube.enter("Luster", "Dull")
    ann.send(Server.history.send_message(cube.id, "Any news?"))
    for (call, subject) in [
      (Server.permissions.ask(cube.id, museum.id_of("Acid")), "May we mark your specimen?"),
      (Server.history.send_message(cube.id, "Soon."), "A curator has written about your specimen"),
      (cube.reporting(none), "Your specimen's report is ready"),
    ] {
      museum.curator.send(call)
      wait(20s)
      body = copy last_as_reply(since.outgoing_calls("MAIL ann@example.com")).body
      expect body.starts_with(subject) and body.contains("https://app.example/specimens/{cube.id}")
    }

    expect since.outgoing_calls("MAIL ann@example.com").size == 3
  })
}
