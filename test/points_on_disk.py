#!/usr/bin/env python3
# Looks for an heir's points in the files of a real Chromium's profile, which a scene doesn't have.
# Each way of handling points gets a fresh profile, and an estate and an heir of its own.
import concurrent.futures, contextlib, pathlib, re, sqlite3, struct, time, zlib
import served
from chromium import Chromium
from served import Person

POINTS = {"Piano": 73, "Clock": 27}


# A file's bytes, and then whatever is gzipped in them, as a cached reply would be.
def contents_of(path):
    parts = [path.read_bytes()]
    for start in re.finditer(b"\x1f\x8b\x08", parts[0]):
        with contextlib.suppress(zlib.error):
            parts.append(zlib.decompressobj(31).decompress(parts[0][start.start():]))
    return b"".join(parts)


# The browser keeps a field's text in UTF-16 after its length, or in a table of what to suggest.
# A reply, a draft or an unsent save that was kept would say which belongings its points are on.
def files_with_points(profile, item_ids):
    words = item_ids + [f"Points for {name}" for name in POINTS]
    signs = [word.encode(encoding) for word in words for encoding in ["utf-8", "utf-16-le"]]
    signs += [struct.pack("<I", 2) + str(points).encode("utf-16-le") for points in POINTS.values()]
    files = {str(path): contents_of(path) for path in pathlib.Path(profile).rglob("*") if path.is_file()}
    found = [name for name, contents in files.items() if any(sign in contents for sign in signs)]
    with contextlib.closing(sqlite3.connect(f"{profile}/Default/Web Data")) as suggestions:
        if any(text in map(str, POINTS.values()) for (text,) in suggestions.execute("select value from autofill")):
            found.append("Web Data")
    return found


def field(name):
    return f"[aria-label='Points for {name}']"


def expect_points(browser):
    for name, points in POINTS.items():
        browser.wait_for(f'document.querySelector("{field(name)}").value === "{points}"')


# ## What an heir does

def types(browser):
    for name, points in POINTS.items():
        browser.type(field(name), str(points))


def slides(browser):
    for name, points in POINTS.items():
        browser.click(browser.point(f"[aria-label='Slider for {name}']"))
        gap = points - int(browser.wait_for(f'document.querySelector("{field(name)}").value'))
        for _ in range(abs(gap)):
            browser.send("Input.dispatchKeyEvent", type="keyDown", key="ArrowRight" if gap > 0 else "ArrowLeft")
    expect_points(browser)


def saves(browser):
    browser.press("Save my wishes")
    browser.wait_for_text("Saved. Your list is finished")


def saves_offline(browser):
    browser.send("Network.enable")
    browser.send("Network.emulateNetworkConditions", offline=True, latency=0, downloadThroughput=-1, uploadThroughput=-1)
    browser.press("Save my wishes")


def looks_again(browser):
    browser.press("Overview")
    browser.wait_for_text("1 of 2 heirs finished")
    browser.send("Page.navigate", url=browser.value("location.href"))
    browser.press("My wishes")
    expect_points(browser)


# This shows that the search can find a field's text, where the browser is left to keep it.
def types_elsewhere(browser):
    browser.press("Heirs' Wish Lists")
    browser.type("[name=name]", "73")


# The browser writes its session file some seconds after a change.
def waits(browser):
    time.sleep(10)


def signs_out(browser):
    browser.press("Sign out")
    browser.wait_for_text("Forgot your password?")


WAYS = [
    [types, saves, waits, signs_out],
    [types, waits, signs_out],
    [types, saves_offline, waits],
    [slides, saves, looks_again, waits, signs_out],
    [slides, waits],
    [types_elsewhere, waits, signs_out],
]


def faults_of(steps, heir, estate, item_ids):
    with Chromium(heir.name) as browser:
        browser.sign_in(heir, f"/estates/{estate}/wishes")
        for step in steps:
            step(browser)
    found = files_with_points(heir.name, item_ids)

    if saves in steps:
        with Chromium(heir.name) as browser:
            browser.sign_in(heir, f"/estates/{estate}/wishes")
            expect_points(browser)
    if bool(found) != (types_elsewhere in steps):
        return f"After an heir {', '.join(step.__name__ for step in steps)}, the search found {found}."


with served.server():
    erin, bo, trials = Person("erin"), Person("bo"), []
    for number, steps in enumerate(WAYS):
        heir = Person(f"heir{number}")
        estate, item_ids = served.small_estate(erin, [heir, bo])
        erin.call("stages/open", estate_id=estate, due=served.in_a_week())
        trials.append((steps, heir, estate, item_ids))
    with concurrent.futures.ThreadPoolExecutor(3) as pool:
        faults = [fault for fault in pool.map(lambda trial: faults_of(*trial), trials) if fault]
    assert not faults, "\n".join(faults)
