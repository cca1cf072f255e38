import server/scenarios { kill, start, wait }
import ./account { joined, signed_in }
import ./history
import ./main { play }
import ./museum { Visit, registered, small_museum }

with scenarios

test "one member can't go on registering specimens, and doesn't stop another" {
  set_time_limit(5m)
  play(() => {
    (ann, bo) = (joined("ann"), joined("bo"))
    for _ in 0..1_000 { _ = registered(ann, "Cube") }
    expect registered(ann, "Cube") fails e and e.message.contains("try again tomorrow")
    expect registered(bo, "Pebble") succeeds
  })
}

// Each thing that an owner can repeat to add rows, apart from registering.
type Habit = write | allow | refuse | change_mind | withdraw_and_resubmit | plan | take_back_plan

fn Habit.act(self, visit: Visit) {
  Visit { owner, id, .. } = visit
  match self {
    :write => owner.send(Server.history.send_message(id, "Any news?"))
    :allow => visit.allow("Acid")
    :refuse => visit.refuse("Acid")
    :plan => visit.allow_plan(["Streak", "Acid"])
    :take_back_plan => _ = visit.take_plan_back(["Streak", "Acid"])
    :change_mind => for habit in [Habit.refuse, Habit.allow] { habit.act(visit) }
    :withdraw_and_resubmit => {
      visit.withdraw()
      visit.submit_again()
    }
  }
}

test "whatever a member repeats, it stops after a thousand times in a day" {
  set_time_limit(5m)
  habit = each(Habit.all)
  play(() => {
    cube = Visit(small_museum())
    if habit is :refuse | :take_back_plan { habit.act(cube) }  // The first no is free.
    for _ in 1..1_000 { habit.act(cube) }
    expect habit.act(cube) fails e and e.message.contains("try again tomorrow")
  })
}

test "a member who has reached the limit can still say no, and starts afresh a day later" {
  set_time_limit(5m)
  play(() => {
    museum = small_museum()
    ann = joined("ann")
    (cube, shard) = (museum.visit(ann, "Cube"), museum.visit(ann, "Shard"))
    for visit in [cube, shard] { visit.allow("Acid") }
    for _ in 4..1_000 { ann.send(Server.history.send_message(cube.id, "Any news?")) }

    cube.refuse("Acid")
    cube.refuse("Streak")
    shard.withdraw()
    museum.curator.send(Server.history.send_message(cube.id, "Not yet."))

    kill()
    wait(23h)
    start([])
    expect registered(signed_in("ann"), "Nugget") fails e and e.kind is :invalid
    wait(1h)
    expect registered(signed_in("ann"), "Nugget") succeeds
  })
}

test "a member who has reached the limit can still take a plan back, though part of it is refused" {
  set_time_limit(5m)
  play(() => {
    (museum, ann) = (small_museum(), joined("ann"))
    cube = museum.visit(ann, "Cube")
    cube.allow_plan(["Streak", "Acid"])
    for _ in 2..1_000 { ann.send(Server.history.send_message(cube.id, "Any news?")) }
    cube.refuse("Streak")
    expect cube.take_plan_back(["Streak", "Acid"]) succeeds
  })
}

test "a collector can bring in 100 specimens in a day, with three messages and two answers each" {
  set_time_limit(5m)
  play(() => {
    (museum, ann) = (small_museum(), joined("ann"))
    for _ in 0..100 {
      cube = museum.visit(ann, "Cube")
      for _ in 0..3 {
        ann.send(Server.history.send_message(cube.id, "Underside only, please."))
      }

      for test in ["Streak", "Acid"] { cube.allow(test) }
    }

    expect museum.visit(ann, "One more") succeeds
  })
}
