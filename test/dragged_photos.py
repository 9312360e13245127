#!/usr/bin/env python3
# Drags photos about in a real Chromium, which offers a dragged picture as a file. A scene's tab
# doesn't load the photos, so it can't.
import random, struct, time, zlib
import served
from chromium import Chromium
from served import Person


def write_picture(path):
    rows = b"".join(b"\0" + random.Random(f"{path} {row}").randbytes(3 * 64) for row in range(64))
    chunks = [b"IHDR" + struct.pack(">IIBBBBB", 64, 64, 8, 2, 0, 0, 0), b"IDAT" + zlib.compress(rows), b"IEND"]
    framed = [struct.pack(">I", len(chunk) - 4) + chunk + struct.pack(">I", zlib.crc32(chunk)) for chunk in chunks]
    with open(path, "wb") as file:
        file.write(b"\x89PNG\r\n\x1a\n" + b"".join(framed))


def photo_ids():
    return [item.get("photo_id") for item in erin.call("belongings/list", estate_id=estate)]


def card(name):
    return browser.point("h3", text=name)


# Drops a new file on a card, and waits until the page shows it.
def give_photo(name, path):
    shown = "[...document.querySelectorAll('.picture img')].map(it => it.naturalWidth && it.src).join()"
    before = browser.value(shown)
    write_picture(path)
    browser.drop(path, card(name))
    browser.wait_for(f"{shown} !== '{before}' && [...document.images].every(it => it.complete) && !document.querySelector('.uploads li')")


def reopen():
    erin.call("stages/open", estate_id=estate, due=served.in_a_week())
    browser.wait_for("!document.querySelector('.drop-zone')")
    return ann.call("corrections/record", estate_id=estate)


def pause():
    erin.call("stages/pause", estate_id=estate, round=erin.call("estates/overview", estate_id=estate)["round"])
    browser.point(".drop-zone")


def drag_and_wait(start, end):
    browser.drag(start, end)
    time.sleep(1)
    browser.wait_for("!document.querySelector('.uploads li')")
    if browser.value("!!document.querySelector('dialog[open]')"):
        browser.press("Close")


with served.server(), Chromium("profile") as browser:
    erin, ann = Person("erin"), Person("ann")
    estate, item_ids = served.small_estate(erin, [ann, Person("bo")])
    browser.sign_in(erin, f"/estates/{estate}/belongings")
    give_photo("Piano", "piano.png")
    give_photo("Clock", "clock.png")
    reopen()
    photos = photo_ids()
    assert photos[0] and photos[1]

    pause()
    piano = browser.point("[aria-label='Enlarge the photo of Piano']")
    drag_and_wait(piano, dict(piano, x=piano["x"] + 15))
    drag_and_wait(piano, card("Clock"))
    assert photo_ids() == photos, "A drag changed a photo."
    assert reopen() == []

    pause()
    give_photo("Clock", "another clock.png")
    assert [was == now for was, now in zip(photos, photo_ids())] == [True, False, True]
    [reopening] = reopen()
    [correction] = reopening["items"]
    assert correction["id"] == item_ids[1] and correction["change"]["edited"]["details"] == ["photo"], correction
