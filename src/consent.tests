import test_tabs { css }
import server/scenarios
import ./account { joined }
import ./closing
import ./main { play }
import ./museum { Museum, agree, registered, small_museum, submit_again }
import ./permissions

with scenarios

type Move = ask | allow | refuse | revise | withdraw_and_resubmit | attempt

// The model is one flag: the owner's last word was yes, and nothing has ended that since.
test "an attempt works exactly when there's an unused yes" (moves: [Move; 10]) {
  set_time_limit(5m)
  play(() => {
    (museum, ann) = (small_museum(), joined("ann"))
    cube = registered(ann, "Cube")
    var has_yes = false
    for move in moves {
      match move {
        :ask => _ = museum.curator.post_call(Server.permissions.ask(cube, museum.acid))
        :allow => agree(ann, cube, museum.acid)
        :refuse => _ = ann.send(Server.permissions.refuse(cube, museum.acid))
        :revise => museum.retire_and_bring_back("Acid")
        :withdraw_and_resubmit => {
          _ = ann.send(Server.closing.withdraw(cube))
          submit_again(ann, cube)
        }
        :attempt if has_yes => {
          museum.start(cube, museum.acid)
          museum.enter(cube, museum.acid, none)
        }
        :attempt =>
          expect museum.start(cube, museum.acid) fails e and e.message.starts_with("Don't start.")
      }

      if move != :ask { has_yes = move == :allow }
    }
  })
}

test "an owner is shown that a permission has lapsed, and can give it again" with test_tabs {
  play(() => {
    (museum, ann) = (small_museum(), joined("ann"))
    cube = registered(ann, "Cube")
    agree(ann, cube, museum.acid)
    museum.retire_and_bring_back("Acid")
    tab = ann.open_tab("/specimens/{cube}")
    expect tab.texts(css(".prospect .badge, .standing"))
      == ["Permission lapsed", "This test has been revised since it was allowed."]
    for label in ["Allow Acid", "Allow this test"] { tab.click(label) }
    museum.start(cube, museum.acid)
  })
}

test "a yes to a second attempt ends if the first one's result is corrected instead" {
  play(() => {
    (museum, ann) = (small_museum(), joined("ann"))
    cube = registered(ann, "Cube")
    agree(ann, cube, museum.acid)
    museum.start(cube, museum.acid)
    museum.enter(cube, museum.acid, none)
    agree(ann, cube, museum.acid)
    museum.enter(cube, museum.acid, 1)
    museum.enter(cube, museum.acid, none)
    expect museum.start(cube, museum.acid) fails e and e.message.contains("hasn't allowed")
  })
}
