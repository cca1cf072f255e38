import test_tabs { css }
import server/scenarios
import ./account { joined }
import ./main { play }
import ./museum { Visit, small_museum }
import ./permissions

with scenarios

type Move = ask | allow | refuse | revise | withdraw_and_resubmit | attempt

// The model is one flag: the owner's last word was yes, and nothing has ended that since.
test "an attempt works exactly when there's an unused yes" (moves: [Move; 10]) {
  set_time_limit(5m)
  play(() => {
    (museum, ann) = (small_museum(), joined("ann"))
    cube = museum.visit(ann, "Cube")
    var has_yes = false
    for move in moves {
      match move {
        :ask => _ = museum.curator.post_call(Server.permissions.ask(cube.id, museum.id_of("Acid")))
        :allow => cube.allow("Acid")
        :refuse => cube.refuse("Acid")
        :revise => museum.retire_and_bring_back("Acid")
        :withdraw_and_resubmit => {
          cube.withdraw()
          cube.submit_again()
        }
        :attempt if has_yes => { cube.attempt("Acid", "No clear result") }
        :attempt => expect cube.start("Acid") fails e and e.message.starts_with("Don't start.")
      }

      if move != :ask { has_yes = move == :allow }
    }
  })
}

test "an owner is shown that a permission has lapsed, and can give it again" with test_tabs {
  play(() => {
    (museum, ann) = (small_museum(), joined("ann"))
    cube = museum.visit(ann, "Cube")
    cube.allow("Acid")
    museum.retire_and_bring_back("Acid")
    tab = cube.page(ann)
    expect tab.texts(css(".prospect .badge, .standing"))
      == ["Permission lapsed", "This test has been revised since it was allowed."]
    for label in ["Allow Acid", "Allow this test"] { tab.click(label) }
    cube.start("Acid")
  })
}

test "a yes to a second attempt ends if the first one's result is corrected instead" {
  play(() => {
    cube = Visit(small_museum())
    cube.allow_and_attempt("Acid", "No clear result")
    cube.allow("Acid")
    cube.enter("Acid", "Fizz")
    cube.enter("Acid", "No clear result")
    expect cube.start("Acid") fails e and e.message.contains("hasn't allowed")
  })
}
