import codec
import test_tabs { css }
import server/scenarios { anonymous }
import ./account { joined, signed_in }
import ./main { play }
import ./museum { registered }

with scenarios

const one_pixel =
  "iVBORw0KGgoAAAANSUhEUgAAAAEAAAABCAYAAAAfFcSJAAAADUlEQVR42mNk+M9QDwADhgGAWjR9awAAAABJRU5ErkJggg=="

pub fn tiny_photo() -> calls.Upload<10_000_000> {
  bytes = codec.from_base64(one_pixel) else never
  calls.Upload { client_file_name: "cube.png", client_content_type: "image/png", bytes }
}

test "an owner adds a photo that only they and the curators see, and removes it" with test_tabs {
  play(() => {
    (ann, bo, curator) = (joined("ann"), joined("bo"), signed_in("admin"))
    cube = registered(ann, "Cube")
    tab = ann.open_tab("/specimens/{cube}")
    tab.add_file("cube.png", "image/png", tiny_photo().bytes)
    tab.type(css("input[type=file]"), "cube.png")
    address = tab.attribute(css("img"), "src") else never
    expect [copy ann, curator, bo, anonymous()].map(it => it.get(address).status())
      == [200, 200, 404, 401]

    expect ann.open_tab("/").attribute(css(".thumbnail img"), "src") == address
    tab.click("Remove photo")
    expect tab.count(css("img")) == 0 and ann.get(address).status() == 404
  })
}

test "an owner is told what a photo gives away before they add or replace one" with test_tabs {
  play(() => {
    ann = joined("ann")
    cube = registered(ann, "Cube")
    if each(false, true) { ann.send(Server.photos.set(cube, tiny_photo())) }
    warning = "Curators can read anything that's saved in a photo, including where it was taken."
    expect ann.open_tab("/specimens/{cube}").is_visible(warning)
  })
}

test "a photo has to be a picture, from the owner" {
  play(() => {
    ann = joined("ann")
    cube = registered(ann, "Cube")
    page = calls.Upload { ..tiny_photo(), bytes: "<html>".bytes }
    expect ann.send(Server.photos.set(cube, page)) fails e and e.message.contains("Choose a JPEG")
    expect signed_in("admin").send(Server.photos.set(cube, tiny_photo())) fails e
      and e.kind is :forbidden
  })
}
