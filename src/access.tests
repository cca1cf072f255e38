import calls { Edit, Seen }
import server/access_test { Customer }
import server/request_search
import server/scenarios { TestClient, anonymous }
import server/two_worlds
import ./account { joined, signed_in }
import ./closing
import ./history
import ./main { play }
import ./merging
import ./minerals { ListedMineral, MineralDetails }
import ./museum { Museum, Visit, small_museum }
import ./people { invited }
import ./permissions
import ./photos { tiny_photo }
import ./records { Description }
import ./roles { Role }
import ./specimens
import ./plans

// This fails if a user can see or change what's another's, or use what's only for staff. It finds
// each export by itself. What the app is meant to share is listed here.
test "each route keeps users apart" with scenarios {
  set_time_limit(5m)
  access_test.run(play_in_museum, set_up_users, [
    :shared("/_calls/account/join"),
    :shared("/_calls/reset/*"),
    :shared("/_calls/mineral_tests/list"),
    :shared("/_calls/minerals/list"),
    // Every owner chooses among the same tests.
    :shared_input("/_calls/permissions/*", "test_id"),
  ])
}

// The test above lets a `:shared` route send anything. This one plays a scene twice, changing only
// a secret, and fails if any route then sends an outsider something different.
test "only staff can tell what a member's email address is" with scenarios {
  set_time_limit(5m)
  two_worlds.run(play, worlds => {
    (admin, (bo, _)) = (signed_in("admin"), invited("bo"))
    _ = worlds.secretly_either(
      owner: admin,
      outsiders: [bo, anonymous()],
      () => admin.post_call(Server.people.invite("Ann", "ann@example.com", :member)),
      () => admin.post_call(Server.people.invite("Ann", "amy@example.com", :member)),
    )
  })
}

test "nobody else can tell what an owner has allowed, or what their specimen gave" with scenarios {
  set_time_limit(10m)
  two_worlds.run(play, worlds => {
    (museum, ann, bo) = (small_museum(), joined("ann"), joined("bo"))
    (cube, _) = (museum.visit(ann, "Cube"), museum.visit(bo, "Pebble"))
    yes = Server.permissions.allow(Seen.of(cube.prospect("Acid").offer))
    _ = worlds.secretly(owner: ann, outsiders: [copy bo], () => {
      reply = ann.post_call(yes)
      cube.attempt("Acid", "Fizz")
      reply
    })

    expect bo.send(yes) fails e and e.kind is :not_found
    expect bo.send(Server.permissions.ask(cube.id, museum.id_of("Acid"))) fails e
      and e.kind is :forbidden
    expect bo.send(Server.photos.set(cube.id, tiny_photo())) fails e and e.kind is :not_found
  })
}

type Secret = specimen | refusal | plan | message | photo | withdrawal | report

test "nobody else can tell that a specimen exists, or what's been done with it" with scenarios {
  set_time_limit(10m)
  secret = each(Secret.all)
  two_worlds.run(play, worlds => {
    (museum, ann, bo) = (small_museum(), joined("ann"), joined("bo"))
    (cube, pebble) = (museum.visit(ann, "Cube"), museum.visit(bo, "Pebble"))

    // A server's first upload takes a few milliseconds longer, whatever is in it, and that would
    // shift every later time in one world. So both begin with a different picture from Ann's.
    var earlier = tiny_photo()
    earlier.bytes.push(0)
    bo.send(Server.photos.set(pebble.id, earlier))

    _ = worlds.secretly(owner: ann, outsiders: [copy bo, anonymous()], () => match secret {
      :specimen => ann.post_call(Server.specimens.register(Description { name: "Nugget" }))
      :refusal => ann.post_call(Server.permissions.refuse(cube.id, museum.id_of("Acid")))
      :plan => ann.post_call(Server.plans.allow(Seen.of(cube.proposal(["Acid"]))))
      :message => {
        museum.curator.send(Server.history.send_message(cube.id, "It may be gold."))
        ann.post_call(Server.history.send_message(cube.id, "Keep that quiet."))
      }
      :photo => ann.post_call(Server.photos.set(cube.id, tiny_photo()))
      :withdrawal => ann.post_call(Server.closing.withdraw(cube.id))
      :report => museum.curator.post_call(cube.reporting("Pyrite", "Fool's gold."))
    })

    // Bo does the same things, which would show a shared counter, name, answer or file.
    _ = museum.visit(bo, "Nugget")
    bo.send(Server.photos.set(pebble.id, tiny_photo()))
    pebble.allow("Acid")
    expect bo.send(Server.photos.set(cube.id, tiny_photo())) fails e and e.kind is :not_found
    expect bo.send(Server.permissions.ask(cube.id, museum.id_of("Acid"))) fails e
      and e.kind is :forbidden
    worlds.also_get(["/photos/{cube.id}", "/photos/{pebble.id}"])
  })
}

// A seed takes most of a minute, so this tries just three.
test "no request breaks a rule or crashes the server" with scenarios {
  set_time_limit(10m)
  request_search.run(play_in_museum, each(1, 2, 3), set_up_for_search)
}

// List what a lower role may use after `except`, so that a route that's added later is refused too.
const only_for_admins = """
  /_calls/people/* except /_calls/people/list /_calls/people/invite /_calls/people/withdraw
  /_calls/people/set_disabled
  """

// This is called for each of two users, on one server. If the test can't make an export work, it
// prints a line to add here, and a release waits for that.
fn set_up_users(name: Str) -> Customer {
  (user, signed_out, admin) = (joined(name), joined("old-{name}"), signed_in("admin"))
  expect signed_out.post("/_calls/sign_out", "").status() == 204
  ((clerk, _), (leaver, leaver_id)) =
    (invited("clerk-{name}", :curator), invited("left-{name}", :curator))
  museum = Museum { curator: admin }
  start_on_specimen(museum.visit(user, "{name}'s cube"))
  plan_for_specimen(museum.visit(user, "{name}'s slab"))
  Customer {
    people: [user],
    staff: [copy admin, copy clerk],  // They may see every user's data.
    staff_only: [
      "/_calls/people/*",
      "/_calls/closing/report",
      "/_calls/closing/reopen",
      "/_calls/merging/*",
      "/_calls/permissions/ask",
      "/_calls/permissions/ask_together",
      "/_calls/sample_table/*",
      "/_calls/trials/*",
      "/_calls/mineral_tests/* except /_calls/mineral_tests/list",
      "/_calls/minerals/* except /_calls/minerals/list",
    ],
    refused: [(signed_out, "/_calls/account/my_name"), (clerk, only_for_admins)],
    leavers: [(leaver, admin.new_call(Server.people.set_disabled(leaver_id, true)))],
  }
}

// The specimen gets one test that's under way and one that's untried, so that each route has
// something to work on.
fn start_on_specimen(visit: Visit) {
  Visit { owner, id, .. } = visit
  owner.send(Server.photos.set(id, tiny_photo()))
  owner.send(Server.photos.remove(id, visit.overview().photo_id else never))
  owner.send(Server.photos.set(id, tiny_photo()))
  visit.allow("Acid")
  visit.start("Acid")
}

fn plan_for_specimen(visit: Visit) {
  visit.ask_together(["Streak", "Acid"])
  visit.allow_plan(["Streak", "Acid"])
}

// The search seldom makes up a working `Seen` or `Edit`, so this sends each route one to replay.
fn set_up_for_search(name: Str) -> Customer {
  customer = set_up_users(name)
  museum = Museum { curator: signed_in("admin") }
  examine_to_the_end(museum.visit(customer.people[0], "{name}'s shard"))
  edit_table(museum, name)
  edit_people(museum.curator, name)
  customer
}

fn examine_to_the_end(visit: Visit) {
  Visit { owner, id, .. } = visit
  described = visit.overview().description
  _ = owner.send(Server.specimens.describe(id, Edit.of(described, Description { name: "Chip" })))
  owner.send(Server.history.send_message(id, "Please be gentle."))
  owner.send(Server.photos.set(id, tiny_photo()))
  owner.send(Server.photos.remove(id, visit.overview().photo_id else never))
  visit.enter("Magnet", "Pulls")
  visit.strike_out("Magnet")
  visit.enter("Luster", "No clear result")
  visit.ask("Streak")
  visit.ask_together(["Streak", "Acid"])
  visit.refuse("Streak")
  visit.allow("Acid")
  visit.allow_plan(["Streak", "Acid"])
  _ = visit.take_plan_back(["Streak", "Acid"])
  visit.allow_plan(["Acid"])
  visit.report("Quartz")
  visit.reopen()
  visit.withdraw()
  visit.submit_again()
}

// This puts everything back as it was, so that its requests still fit when they're replayed.
fn edit_table(museum: Museum, name: Str) {
  curator = museum.curator
  museum.set_mark("Magnet", "A scuff")
  museum.set_mark("Magnet", none)
  museum.retire_and_bring_back("Streak")

  first = copy curator.send(Server.minerals.list())[0]
  captioned = MineralDetails { ..first.details, caption: "Common" }
  _ = curator.send(Server.minerals.update(first.id, Edit.of(first.details, captioned)))
  _ = curator.send(Server.minerals.update(first.id, Edit.of(captioned, first.details)))

  added = MineralDetails { ..first.details, name: "{name}ite" }
  id = curator.send(Server.minerals.add(added))
  curator.send(Server.minerals.remove(Seen.of(ListedMineral { id, details: added })))

  twin_id = curator.send(Server.minerals.add(added))
  merge = curator.send(Server.merging.preview(twin_id, first.id))
  curator.send(Server.merging.merge(Seen.of(merge), none))
}

fn edit_people(admin: TestClient, name: Str) {
  admin.send(Server.people.invite("Guest", "guest-{name}@example.com", :member))
  guest = admin.send(Server.people.list()).first_where(it => it.is_invited) else never
  admin.send(Server.people.withdraw(guest.id))
  (_, helper_id) = invited("helper-{name}")
  for role in [Role.curator, Role.member] { admin.send(Server.people.set_role(helper_id, role)) }
  for is_disabled in [true, false] {
    admin.send(Server.people.set_disabled(helper_id, is_disabled))
  }
}

fn play_in_museum(scene: fn()) {
  play(() => {
    _ = small_museum()
    scene()
  })
}
