import calls { Seen, Upload }
import codec
import test_tabs { css }
import server/scenarios { anonymous, becomes_true }
import ./account { joined }
import ./family { preparing }
import ./main { play }

with scenarios

// A PNG of one pixel.
pub fn sample_photo() -> Upload<3_000_000> {
  encoded = "iVBORw0KGgoAAAANSUhEUgAAAAEAAAABCAYAAAAfFcSJAAAADUlEQVR42mNkYPhfDwAChwGA60e6kgAAAABJRU5ErkJggg=="
  Upload {
    client_file_name: "a.png",
    client_content_type: "image/png",
    bytes: codec.from_base64(encoded) else never,
  }
}

test "only the executor sets a photo, before wishes open, and only the family can fetch it" {
  play(() => {
    family = preparing()
    (id, piano) = (family.estate_id, family.item("Piano").id)
    setting = Server.photos.set(id, piano, sample_photo())
    expect family.ann.send(setting) fails e and e.kind is :forbidden
    family.erin.send(setting)
    expect family.ann.get("/photos/{id}/{piano}").status() == 200
    expect joined("mal").get("/photos/{id}/{piano}").status() == 404
    expect anonymous().get("/photos/{id}/{piano}").status() == 401

    removing = Server.photos.remove(id, piano, Seen.of(family.item("Piano").photo_id))
    expect family.ann.send(removing) fails e and e.kind is :forbidden
    family.open_wishes()
    expect family.erin.send(setting) fails e and e.kind is :forbidden
    expect family.erin.send(removing) fails e and e.kind is :forbidden
  })
}

test "a photo lasts through an edit, and what isn't a picture is refused" {
  play(() => {
    family = preparing()
    (id, piano) = (family.estate_id, family.item("Piano").id)
    script = Upload { ..sample_photo(), bytes: "<script></script>".bytes }
    expect family.erin.send(Server.photos.set(id, piano, script)) fails e and e.kind is :invalid
    var largest = sample_photo()
    largest.bytes.grow_by(3_000_000 - largest.bytes.size, 0)
    family.erin.send(Server.photos.set(id, piano, largest))
    family.leave_in_will("Piano", "Bo")
    expect family.item("Piano").photo_id is not none
  })
}

test "the executor chooses a photo from the computer" with test_tabs {
  play(() => {
    family = preparing()
    tab = family.open(family.erin, "belongings")
    tab.add_file("clock.png", "image/png", sample_photo().bytes)
    tab.type("Choose a photo of Clock", "clock.png")
    expect becomes_true(10s, () => tab.is_visible("Enlarge the photo of Clock"))
  })
}

test "the executor adds a photo through the page, enlarges it, and removes it" with test_tabs {
  play(() => {
    family = preparing()
    tab = family.open(family.erin, "belongings")
    tab.add_file("piano.png", "image/png", sample_photo().bytes)
    tab.add_file("broken.png", "image/png", "not a picture")
    tab.drop_files(css("h3", text: "Clock"), ["broken.png"])
    expect becomes_true(10s, () => tab.has_text(css("main"), "can't be read as a picture"))
    tab.drop_files(css("h3", text: "Piano"), ["piano.png"])
    expect becomes_true(10s, () => tab.is_visible("Enlarge the photo of Piano"))

    // A test's tab doesn't load pictures from the server, so this fetches it as a browser would.
    fetched = family.ann.get(tab.attribute(css(".picture img"), "src") else "")
    expect fetched.status() == 200 and fetched.header("content-type") == "image/jpeg"

    tab.click("Enlarge the photo of Piano")
    expect tab.count(css("dialog img")) == 1
    tab.click("Close")
    tab.click("Edit Piano")
    tab.click("Remove its photo")
    expect family.item("Piano").photo_id is none
  })
}
