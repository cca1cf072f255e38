import calls { Seen }
import server/scenarios { checkpoint, last_as_reply, wait }
import ./account { joined }
import ./closing
import ./history
import ./main { play }
import ./museum { registered, shortlist, small_museum }
import ./permissions

test "an owner is mailed about a request, a message and a report, and nothing else" with scenarios {
  play(() => {
    (museum, ann) = (small_museum(), joined("ann"))
    (cube, since) = (registered(ann, "Cube"), checkpoint())
    museum.enter(cube, museum.luster, 3)
    ann.send(Server.history.send_message(cube, "Any news?"))
    seen = shortlist(ann, cube)
    for (call, subject) in [
      (Server.permissions.ask(cube, museum.acid), "May we mark your specimen?"),
      (Server.history.send_message(cube, "Soon."), "A curator has written about your specimen"),
      (Server.closing.report(seen, none, ""), "Your specimen's report is ready"),
    ] {
      museum.curator.send(call)
      wait(20s)
      body = copy last_as_reply(since.outgoing_calls("MAIL ann@example.com")).body
      expect body.starts_with(subject) and body.contains("https://app.example/specimens/{cube}")
    }

    expect since.outgoing_calls("MAIL ann@example.com").size == 3
  })
}
