import calls { Edit, Seen }
import server/access_test { Customer }
import server/request_search
import server/scenarios { TestClient, anonymous }
import server/two_worlds
import ./account { joined, signed_in }
import ./closing
import ./history
import ./main { play }
import ./merging
import ./mineral_tests
import ./minerals { ListedMineral, MineralDetails }
import ./museum {
  Museum, agree, prospect, registered, shortlist, shown_report, small_museum, submit_again,
}
import ./people { invited }
import ./permissions
import ./photos { tiny_photo }
import ./records { Description }
import ./roles { Role }
import ./specimens
import ./trials
import ./plans

// This fails if a user can see or change what's another's, or use what's only for staff. It finds
// each export by itself. What the app is meant to share is listed here.
test "each route keeps users apart" with scenarios {
  set_time_limit(5m)
  access_test.run(play_in_museum, set_up_users, [
    :shared("/_calls/account/join"),
    :shared("/_calls/reset/*"),
    :shared("/_calls/mineral_tests/list"),
    :shared("/_calls/minerals/list"),
    // Every owner chooses among the same tests.
    :shared_input("/_calls/permissions/*", "test_id"),
  ])
}

// The test above lets a `:shared` route send anything. This one plays a scene twice, changing only
// a secret, and fails if any route then sends an outsider something different.
test "only staff can tell what a member's email address is" with scenarios {
  set_time_limit(5m)
  two_worlds.run(play, worlds => {
    (admin, (bo, _)) = (signed_in("admin"), invited("bo"))
    _ = worlds.secretly_either(
      owner: admin,
      outsiders: [bo, anonymous()],
      () => admin.post_call(Server.people.invite("Ann", "ann@example.com", :member)),
      () => admin.post_call(Server.people.invite("Ann", "amy@example.com", :member)),
    )
  })
}

test "nobody else can tell what an owner has allowed, or what their specimen gave" with scenarios {
  set_time_limit(10m)
  two_worlds.run(play, worlds => {
    (museum, ann, bo) = (small_museum(), joined("ann"), joined("bo"))
    (cube, _) = (registered(ann, "Cube"), registered(bo, "Pebble"))
    yes = Server.permissions.allow(Seen.of(prospect(ann, cube, museum.acid).offer))
    _ = worlds.secretly(owner: ann, outsiders: [copy bo], () => {
      reply = ann.post_call(yes)
      museum.start(cube, museum.acid)
      museum.enter(cube, museum.acid, 1)
      reply
    })

    expect bo.send(yes) fails e and e.kind is :not_found
    expect bo.send(Server.permissions.ask(cube, museum.acid)) fails e and e.kind is :forbidden
    expect bo.send(Server.photos.set(cube, tiny_photo())) fails e and e.kind is :not_found
  })
}

type Secret = specimen | refusal | plan | message | photo | withdrawal | report

test "nobody else can tell that a specimen exists, or what's been done with it" with scenarios {
  set_time_limit(10m)
  secret = each(Secret.all)
  two_worlds.run(play, worlds => {
    (museum, ann, bo) = (small_museum(), joined("ann"), joined("bo"))
    (cube, pebble) = (registered(ann, "Cube"), registered(bo, "Pebble"))

    // A server's first upload takes a few milliseconds longer, whatever is in it, and that would
    // shift every later time in one world. So both begin with a different picture from Ann's.
    var earlier = tiny_photo()
    earlier.bytes.push(0)
    bo.send(Server.photos.set(pebble, earlier))

    _ = worlds.secretly(owner: ann, outsiders: [copy bo, anonymous()], () => match secret {
      :specimen => ann.post_call(Server.specimens.register(Description { name: "Nugget" }))
      :refusal => ann.post_call(Server.permissions.refuse(cube, museum.acid))
      :plan => ann.post_call(Server.plans.allow(Seen.of(museum.proposal(ann, cube, ["Acid"]))))
      :message => {
        museum.curator.send(Server.history.send_message(cube, "It may be gold."))
        ann.post_call(Server.history.send_message(cube, "Keep that quiet."))
      }
      :photo => ann.post_call(Server.photos.set(cube, tiny_photo()))
      :withdrawal => ann.post_call(Server.closing.withdraw(cube))
      :report => museum.curator.post_call(
        Server.closing.report(shortlist(ann, cube), "Pyrite", "Fool's gold.")
      )
    })

    // Bo does the same things, which would show a shared counter, name, answer or file.
    _ = registered(bo, "Nugget")
    bo.send(Server.photos.set(pebble, tiny_photo()))
    agree(bo, pebble, museum.acid)
    expect bo.send(Server.photos.set(cube, tiny_photo())) fails e and e.kind is :not_found
    expect bo.send(Server.permissions.ask(cube, museum.acid)) fails e and e.kind is :forbidden
    worlds.also_get(["/photos/{cube}", "/photos/{pebble}"])
  })
}

// A seed takes most of a minute, so this tries just three.
test "no request breaks a rule or crashes the server" with scenarios {
  set_time_limit(10m)
  request_search.run(play_in_museum, each(1, 2, 3), set_up_for_search)
}

// List what a lower role may use after `except`, so that a route that's added later is refused too.
const only_for_admins = """
  /_calls/people/* except /_calls/people/list /_calls/people/invite /_calls/people/withdraw
  /_calls/people/set_disabled
  """

// This is called for each of two users, on one server. If the test can't make an export work, it
// prints a line to add here, and a release waits for that.
fn set_up_users(name: Str) -> Customer {
  (user, signed_out, admin) = (joined(name), joined("old-{name}"), signed_in("admin"))
  expect signed_out.post("/_calls/sign_out", "").status() == 204
  ((clerk, _), (leaver, leaver_id)) =
    (invited("clerk-{name}", :curator), invited("left-{name}", :curator))
  bring_in_specimen(user, admin, name)
  bring_in_planned_specimen(user, admin, name)
  Customer {
    people: [user],
    staff: [copy admin, copy clerk],  // They may see every user's data.
    staff_only: [
      "/_calls/people/*",
      "/_calls/closing/report",
      "/_calls/closing/reopen",
      "/_calls/merging/*",
      "/_calls/permissions/ask",
      "/_calls/permissions/ask_together",
      "/_calls/sample_table/*",
      "/_calls/trials/*",
      "/_calls/mineral_tests/* except /_calls/mineral_tests/list",
      "/_calls/minerals/* except /_calls/minerals/list",
    ],
    refused: [(signed_out, "/_calls/account/my_name"), (clerk, only_for_admins)],
    leavers: [(leaver, admin.new_call(Server.people.set_disabled(leaver_id, true)))],
  }
}

// The specimen gets one test that's under way and one that's untried, so that each route has
// something to work on.
fn bring_in_specimen(owner: TestClient, curator: TestClient, name: Str) {
  acid = copy curator.send(Server.mineral_tests.list())[3].id
  id = registered(owner, "{name}'s cube")
  owner.send(Server.photos.set(id, tiny_photo()))
  owner.send(Server.photos.remove(id, owner.send(Server.specimens.one(id)).photo_id else never))
  owner.send(Server.photos.set(id, tiny_photo()))
  agree(owner, id, acid)
  curator.send(Server.trials.start(Seen.of(prospect(curator, id, acid).slot)))
}

fn bring_in_planned_specimen(owner: TestClient, curator: TestClient, name: Str) {
  test_ids = curator.send(Server.mineral_tests.list())[2..4].map(test => copy test.id)
  id = registered(owner, "{name}'s slab")
  curator.send(Server.permissions.ask_together(id, test_ids))
  owner.send(Server.plans.allow(Seen.of(owner.send(Server.plans.propose(id, test_ids)))))
}

// The search seldom makes up a working `Seen` or `Edit`, so this sends each route one to replay.
fn set_up_for_search(name: Str) -> Customer {
  customer = set_up_users(name)
  (owner, curator) = (customer.people[0], signed_in("admin"))
  ids = curator.send(Server.mineral_tests.list()).map(it => it.id)
  museum = Museum { curator, luster: ids[0], magnet: ids[1], streak: ids[2], acid: ids[3] }
  examine_to_the_end(museum, owner, registered(owner, "{name}'s shard"))
  edit_table(museum, name)
  edit_people(museum.curator, name)
  customer
}

fn examine_to_the_end(museum: Museum, owner: TestClient, id: Str) {
  described = owner.send(Server.specimens.one(id)).description
  _ = owner.send(Server.specimens.describe(id, Edit.of(described, Description { name: "Chip" })))
  owner.send(Server.history.send_message(id, "Please be gentle."))
  owner.send(Server.photos.set(id, tiny_photo()))
  owner.send(Server.photos.remove(id, owner.send(Server.specimens.one(id)).photo_id else never))
  museum.enter(id, museum.magnet, 1)
  museum.curator.send(Server.trials.strike_out(museum.slot(id, museum.magnet)))
  museum.enter(id, museum.luster, none)
  museum.curator.send(Server.permissions.ask(id, museum.streak))
  museum.curator.send(Server.permissions.ask_together(id, [museum.streak, museum.acid]))
  _ = owner.send(Server.permissions.refuse(id, museum.streak))
  agree(owner, id, museum.acid)
  museum.allow_plan(owner, id, ["Streak", "Acid"])
  _ = owner.send(Server.plans.take_back(id, [museum.streak, museum.acid]))
  museum.allow_plan(owner, id, ["Acid"])
  museum.curator.send(Server.closing.report(shortlist(owner, id), "Quartz", ""))
  museum.curator.send(Server.closing.reopen(shown_report(owner, id)))
  _ = owner.send(Server.closing.withdraw(id))
  submit_again(owner, id)
}

// This puts everything back as it was, so that its requests still fit when they're replayed.
fn edit_table(museum: Museum, name: Str) {
  curator = museum.curator
  museum.set_mark("Magnet", "A scuff")
  museum.set_mark("Magnet", none)
  museum.retire_and_bring_back("Streak")

  first = copy curator.send(Server.minerals.list())[0]
  captioned = MineralDetails { ..first.details, caption: "Common" }
  _ = curator.send(Server.minerals.update(first.id, Edit.of(first.details, captioned)))
  _ = curator.send(Server.minerals.update(first.id, Edit.of(captioned, first.details)))

  added = MineralDetails { ..first.details, name: "{name}ite" }
  id = curator.send(Server.minerals.add(added))
  curator.send(Server.minerals.remove(Seen.of(ListedMineral { id, details: added })))

  twin_id = curator.send(Server.minerals.add(added))
  merge = curator.send(Server.merging.preview(twin_id, first.id))
  curator.send(Server.merging.merge(Seen.of(merge), none))
}

fn edit_people(admin: TestClient, name: Str) {
  admin.send(Server.people.invite("Guest", "guest-{name}@example.com", :member))
  guest = admin.send(Server.people.list()).first_where(it => it.is_invited) else never
  admin.send(Server.people.withdraw(guest.id))
  (_, helper_id) = invited("helper-{name}")
  for role in [Role.curator, Role.member] { admin.send(Server.people.set_role(helper_id, role)) }
  for is_disabled in [true, false] {
    admin.send(Server.people.set_disabled(helper_id, is_disabled))
  }
}

fn play_in_museum(scene: fn()) {
  play(() => {
    _ = small_museum()
    scene()
  })
}
