import codec
import test_tabs { BrowserTab, css }
import server/scenarios { anonymous, becomes_true, wait }
import ./account { joined, signed_in }
import ./main { play }
import ./museum { Visit, registered, sample_museum }
import ./specimens
import ./trials

with scenarios

const one_pixel =
  "iVBORw0KGgoAAAANSUhEUgAAAAEAAAABCAYAAAAfFcSJAAAADUlEQVR42mNk+M9QDwADhgGAWjR9awAAAABJRU5ErkJggg=="

pub fn tiny_photo() -> calls.Upload<10_000_000> {
  bytes = codec.from_base64(one_pixel) else never
  calls.Upload { client_file_name: "cube.png", client_content_type: "image/png", bytes }
}

test "an owner adds a photo that only they and the curators see, and removes it" with test_tabs {
  play(() => {
    (ann, bo, curator) = (joined("ann"), joined("bo"), signed_in("admin"))
    cube = registered(ann, "Cube")
    tab = ann.open_tab("/specimens/{cube}")
    tab.add_file("cube.png", "image/png", tiny_photo().bytes)
    tab.type(css("input[type=file]"), "cube.png")
    address = tab.attribute(css("img"), "src") else never
    expect [copy ann, curator, bo, anonymous()].map(it => it.get(address).status())
      == [200, 200, 404, 401]

    expect ann.open_tab("/").attribute(css(".thumbnail img"), "src") == address
    tab.click("Remove photo")
    expect tab.count(css("img")) == 0 and ann.get(address).status() == 404
  })
}

test "an owner is told what a photo gives away before they add or replace one" with test_tabs {
  play(() => {
    ann = joined("ann")
    cube = registered(ann, "Cube")
    if each(false, true) { ann.send(Server.photos.set(cube, tiny_photo())) }
    warning = "Curators can read anything that's saved in a photo, including where it was taken."
    expect ann.open_tab("/specimens/{cube}").is_visible(warning)
  })
}

test "a photo has to be a picture, from the owner" {
  play(() => {
    ann = joined("ann")
    cube = registered(ann, "Cube")
    page = calls.Upload { ..tiny_photo(), bytes: "<html>".bytes }
    expect ann.send(Server.photos.set(cube, page)) fails e and e.message.contains("Choose a JPEG")
    expect signed_in("admin").send(Server.photos.set(cube, tiny_photo())) fails e
      and e.kind is :forbidden
  })
}

// ## On a slow line

// Chooses a photo that takes as long to arrive as 5 MB does at 1 Mbit/s.
fn add_slow_photo(home: BrowserTab) {
  home.add_file("cube.png", "image/png", tiny_photo().bytes)
  home.set_network(:late_request(40s), only: "photos/set")
  home.type(css("input[type=file]"), "cube.png")
  wait(2s)
}

const shown_photo = "img[src^='/photos/']"

test "an owner takes a permission back while her photo uploads, and goes on seeing results"
    with test_tabs {
  play(() => {
    visit = Visit(sample_museum())
    visit.allow("Streak")
    home = visit.page(visit.owner)
    add_slow_photo(home)
    home.click("Take back Streak")
    wait(5s)
    expect visit.told()[0] == "refused Streak"
    expect visit.why_not("Streak") == "Don't start. The owner has refused that test."

    visit.enter("Luster", "Metallic")
    expect becomes_true(5s, () => home.texts(css(".funnel .left")) == ["24 minerals", "7 left"])
    expect home.count(css(shown_photo)) == 0
    expect becomes_true(40s, () => home.count(css(shown_photo)) == 1)
  })
}

// Each button that stops a test, and what the history then says.
table No    | button: Str          | entry: Str {
  refuse    | "Refuse Streak"      | "refused Streak"
  take_back | "Take back Streak"   | "refused Streak"
  plan      | "Take the plan back" | "took back the plan, and so refused Streak"
  withdraw  | "Withdraw"           | "withdrew it"
}

type Upload = first_photo | replacement | for_another_specimen

test "whatever an owner is uploading, each no is saved in two seconds, unasked, and the photo arrives"
    with test_tabs {
  set_time_limit(2m)
  (no, upload) = (each(No.all), each(Upload.all))
  play(() => {
    visit = Visit(sample_museum())
    Visit { museum, owner, id } = visit
    visit.observe([
      ("Luster", "Metallic"),
      ("Heft", "Very heavy"),
      ("Magnet", "No pull"),
      ("UV light", "Stays dark"),
    ])

    match no {
      :refuse => visit.ask("Streak")
      :take_back | :withdraw => visit.allow("Streak")
      :plan => visit.allow_plan(["Streak"])
    }

    start = Server.trials.start(visit.slot("Streak"))
    pictured = if upload == :for_another_specimen { registered(owner, "Slab") } else { copy id }
    if upload == :replacement { owner.send(Server.photos.set(pictured, tiny_photo())) }
    old_photo = owner.send(Server.specimens.one(pictured)).photo_id
    home = owner.open_tab("/specimens/{pictured}")
    add_slow_photo(home)
    if pictured != id {
      for link in [css("a.brand"), css("a[href='/specimens/{id}']")] { home.click(link) }
    }

    home.click(no.button)
    if no == :withdraw { home.click("Withdraw it") }
    wait(2s)
    expect visit.told()[0] == no.entry and home.browser_messages().is_empty()
    expect museum.curator.send(start) fails e
      and e.message.contains(if no == :withdraw { "has been withdrawn" } else { "has refused" })

    expect owner.send(Server.specimens.one(pictured)).photo_id == old_photo
    wait(40s)
    expect owner.send(Server.specimens.one(pictured)).photo_id != old_photo
    expect visit.told()[0] == no.entry
  })
}

test "the photo that's chosen last stays, even if the owner left the screen in between"
    with test_tabs {
  play(() => {
    ann = joined("ann")
    cube = registered(ann, "Cube")
    home = ann.open_tab("/specimens/{cube}")
    add_slow_photo(home)
    for link in [css("a.brand"), css("a[href='/specimens/{cube}']")] { home.click(link) }
    better = concat([tiny_photo().bytes, "better"])
    home.add_file("better.png", "image/png", better)
    home.type(css("input[type=file]"), "better.png")
    wait(45s)
    expect ann.get("/photos/{cube}").contains("better")
  })
}
