#!/usr/bin/env python3
# Drags photos about in a real Chromium, which offers a dragged picture as a file. A scene's tab
# doesn't load the photos, so it can't.
import random, struct, time, zlib
import served
from chromium import Chromium
from served import Person

UPLOADS = "document.querySelectorAll('.uploads li').length"


def write_picture(path):
    rows = b"".join(b"\0" + random.Random(f"{path} {row}").randbytes(3 * 64) for row in range(64))
    chunks = [b"IHDR" + struct.pack(">IIBBBBB", 64, 64, 8, 2, 0, 0, 0), b"IDAT" + zlib.compress(rows), b"IEND"]
    framed = [struct.pack(">I", len(chunk) - 4) + chunk + struct.pack(">I", zlib.crc32(chunk)) for chunk in chunks]
    with open(path, "wb") as file:
        file.write(b"\x89PNG\r\n\x1a\n" + b"".join(framed))


def photo_ids():
    return [item.get("photo_id") for item in erin.call("belongings/list", estate_id=estate)]


def card(name):
    return browser.point("h3", text=name)


# Drops a new file on a card, and waits until the page shows it.
def give_photo(name, path):
    shown = "[...document.querySelectorAll('.picture img')].map(it => it.naturalWidth && it.src).join()"
    before = browser.value(shown)
    write_picture(path)
    browser.drop(path, card(name))
    browser.wait_for(f"{shown} !== '{before}' && [...document.images].every(it => it.complete) && !{UPLOADS}")


def reopen():
    erin.call("stages/open", estate_id=estate, due=served.in_a_week())
    browser.wait_for("!document.querySelector('.drop-zone')")
    return ann.call("corrections/record", estate_id=estate)


def pause():
    erin.call("stages/pause", estate_id=estate, round=erin.call("estates/overview", estate_id=estate)["round"])
    browser.point(".drop-zone")


# Drags a picture to a belonging's card, or else by 15 pixels. Returns whether that sent a photo.
def drag_uploads(pictures, at, name):
    before = (photo_ids(), browser.value(UPLOADS))
    start = browser.point(pictures, at=at)
    browser.drag(start, card(name) if name else dict(start, x=start["x"] + 15))
    time.sleep(0.5)
    uploads = browser.value(UPLOADS)
    if browser.value("!!document.querySelector('dialog[open]')"):
        browser.press("Close")
    return (photo_ids(), uploads) != before


# Drags each picture a little, and then onto every card. `prepare` comes before each drag.
def drag_all(what, pictures, count, prepare=lambda: None):
    for at in range(count):
        for name in [None, "Piano", "Clock", "Quilt"]:
            prepare()
            if drag_uploads(pictures, at, name):
                faults.append(f"Dragging {what} {at + 1} to {name or 'the side'} uploaded it.")


def select_all():
    browser.value("getSelection().selectAllChildren(document.body)")


def enlarge():
    browser.value("getSelection().empty()")
    if not browser.value("!!document.querySelector('dialog[open]')"):
        browser.click(browser.point("[aria-label='Enlarge the photo of Piano']"))
    browser.wait_for("document.querySelector('dialog img').complete")


# An upload has a preview for as long as it takes.
def hold_upload():
    browser.send("Fetch.enable", patterns=[dict(urlPattern="*/photos/set*")])
    write_picture("quilt.png")
    browser.drop("quilt.png", card("Quilt"))
    browser.wait_for("document.querySelector('.uploads img').complete")


with served.server(), Chromium("profile") as browser:
    erin, ann, faults = Person("erin"), Person("ann"), []
    estate, item_ids = served.small_estate(erin, [ann, Person("bo")])
    browser.sign_in(erin, f"/estates/{estate}/belongings")
    give_photo("Piano", "piano.png")
    give_photo("Clock", "clock.png")
    reopen()
    photos = photo_ids()
    assert photos[0] and photos[1]

    pause()
    drag_all("photo", "img", 2)
    drag_all("selected photo", "img", 1, select_all)
    drag_all("enlarged photo", "dialog img", 1, enlarge)
    if reopen() != [] or photo_ids() != photos:
        faults.append("The record or the photos changed.")

    # A file from the computer still replaces a photo, and the record says so.
    pause()
    photos = photo_ids()
    give_photo("Clock", "another clock.png")
    assert [was == now for was, now in zip(photos, photo_ids())] == [True, False, True]
    [correction] = reopen()[0]["items"]
    assert correction["id"] == item_ids[1] and correction["change"]["edited"][-1] == ["photo"], correction

    pause()
    hold_upload()
    drag_all("preview", ".uploads img", 1)
    assert not faults, "\n".join(faults)
