#!/usr/bin/env python3
# Looks for an heir's points in the files of a real Chromium's profile, which a scene doesn't have.
import pathlib, struct, time
import served
from chromium import Chromium
from served import Person

POINTS = {"Piano": 73, "Clock": 27}


# The browser keeps a field's text in UTF-16, after its length.
def files_with_points(profile):
    signs = [struct.pack("<I", 2) + str(points).encode("utf-16-le") for points in POINTS.values()]
    files = [path for path in pathlib.Path(profile).rglob("*") if path.is_file()]
    return [str(path) for path in files if any(sign in path.read_bytes() for sign in signs)]


def field(name):
    return f"[aria-label='Points for {name}']"


with served.server():
    erin, ann = Person("erin"), Person("ann")
    estate, _ = served.small_estate(erin, [ann, Person("bo")])
    erin.call("stages/open", estate_id=estate, due=served.in_a_week())
    with Chromium("profile") as browser:
        browser.sign_in(ann, f"/estates/{estate}/wishes")
        for name, points in POINTS.items():
            browser.type(field(name), str(points))
        browser.press("Save my wishes")
        browser.wait_for_text("Saved. Your list is finished")
        time.sleep(10)
        browser.press("Sign out")
        browser.wait_for_text("Forgot your password?")
    assert not files_with_points("profile"), files_with_points("profile")

    with Chromium("profile") as browser:
        browser.sign_in(ann, f"/estates/{estate}/wishes")
        for name, points in POINTS.items():
            browser.wait_for(f'document.querySelector("{field(name)}").value === "{points}"')
