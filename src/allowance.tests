import server/scenarios { TestClient, kill, start, wait }
import ./account { joined, signed_in }
import ./closing
import ./history
import ./main { play }
import ./museum { Museum, agree, registered, small_museum, submit_again }
import ./permissions
import ./plans

with scenarios

test "one member can't go on registering specimens, and doesn't stop another" {
  set_time_limit(5m)
  play(() => {
    (ann, bo) = (joined("ann"), joined("bo"))
    for _ in 0..1_000 { _ = registered(ann, "Cube") }
    expect registered(ann, "Cube") fails e and e.message.contains("try again tomorrow")
    expect registered(bo, "Pebble") succeeds
  })
}

// Each thing that an owner can repeat to add rows, apart from registering.
type Habit = write | allow | refuse | change_mind | withdraw_and_resubmit | plan | take_back_plan

fn Habit.act(self, museum: Museum, owner: TestClient, id: Str) {
  match self {
    :write => owner.send(Server.history.send_message(id, "Any news?"))
    :allow => agree(owner, id, museum.acid)
    :refuse => _ = owner.send(Server.permissions.refuse(id, museum.acid))
    :plan => museum.allow_plan(owner, id, ["Streak", "Acid"])
    :take_back_plan => _ = owner.send(Server.plans.take_back(id, [museum.streak, museum.acid]))
    :change_mind => for habit in [Habit.refuse, Habit.allow] { habit.act(museum, owner, id) }
    :withdraw_and_resubmit => {
      _ = owner.send(Server.closing.withdraw(id))
      submit_again(owner, id)
    }
  }
}

test "whatever a member repeats, it stops after a thousand times in a day" {
  set_time_limit(5m)
  habit = each(Habit.all)
  play(() => {
    (museum, ann) = (small_museum(), joined("ann"))
    cube = registered(ann, "Cube")
    if habit is :refuse | :take_back_plan { habit.act(museum, ann, cube) }  // The first no is free.
    for _ in 1..1_000 { habit.act(museum, ann, cube) }
    expect habit.act(museum, ann, cube) fails e and e.message.contains("try again tomorrow")
  })
}

test "a member who has reached the limit can still say no, and starts afresh a day later" {
  set_time_limit(5m)
  play(() => {
    museum = small_museum()
    ann = joined("ann")
    (cube, shard) = (registered(ann, "Cube"), registered(ann, "Shard"))
    for id in [cube, shard] { agree(ann, id, museum.acid) }
    for _ in 4..1_000 { ann.send(Server.history.send_message(cube, "Any news?")) }

    _ = ann.send(Server.permissions.refuse(cube, museum.acid))
    _ = ann.send(Server.permissions.refuse(cube, museum.streak))
    _ = ann.send(Server.closing.withdraw(shard))
    museum.curator.send(Server.history.send_message(cube, "Not yet."))

    kill()
    wait(23h)
    start([])
    expect registered(signed_in("ann"), "Nugget") fails e and e.kind is :invalid
    wait(1h)
    expect registered(signed_in("ann"), "Nugget") succeeds
  })
}

test "a member who has reached the limit can still take a plan back, though part of it is refused" {
  set_time_limit(5m)
  play(() => {
    (museum, ann) = (small_museum(), joined("ann"))
    cube = registered(ann, "Cube")
    museum.allow_plan(ann, cube, ["Streak", "Acid"])
    for _ in 2..1_000 { ann.send(Server.history.send_message(cube, "Any news?")) }
    _ = ann.send(Server.permissions.refuse(cube, museum.streak))
    expect ann.send(Server.plans.take_back(cube, [museum.streak, museum.acid])) succeeds
  })
}

test "a collector can bring in 100 specimens in a day, with three messages and two answers each" {
  set_time_limit(5m)
  play(() => {
    (museum, ann) = (small_museum(), joined("ann"))
    for _ in 0..100 {
      id = registered(ann, "Cube")
      for _ in 0..3 {
        ann.send(Server.history.send_message(id, "Underside only, please."))
      }

      for test_id in [museum.streak, museum.acid] { agree(ann, id, test_id) }
    }

    expect registered(ann, "One more") succeeds
  })
}
