# Drives a real Chromium, with a profile of its own on the disk, through the DevTools protocol.
import contextlib, json, os, pathlib, shutil, subprocess, time
from served import PASSWORD

NAMES = [os.environ.get("CHROME"), os.environ.get("CHROME_PATH"), "chromium", "chromium-browser", "google-chrome"]


def is_play_running():
    for command in pathlib.Path("/proc").glob("[0-9]*/cmdline"):
        with contextlib.suppress(OSError):
            if b"tmp/frames.png" in command.read_bytes().split(b"\0"):
                return True
    return False


# play.sh runs beside the other scripts, and deletes its browser's profile while that may still be
# closing. It fails if other browsers slow that down, so these wait for it, for a minute at most.
def wait_for_play():
    for _ in range(60):
        time.sleep(1)
        if not is_play_running():
            return


class Chromium:
    def __init__(self, profile):
        wait_for_play()
        program = next((name for name in NAMES if name and shutil.which(name)), None)
        if not program:
            raise SystemExit("This needs Chromium, on the PATH or in CHROME_PATH.")
        # It reads commands from file 3 and replies on file 4. Its sandbox doesn't start for root.
        flags = ["--headless", "--remote-debugging-pipe", "--no-first-run", "--window-size=1280,900"]
        flags += [f"--user-data-dir={os.path.abspath(profile)}"] + ["--no-sandbox"] * (os.geteuid() == 0)
        self.process = subprocess.Popen(
            ["sh", "-c", 'exec "$@" 3<&0 4>&1 </dev/null >>chromium.log 2>&1', "sh", program, *flags, "about:blank"],
            stdin=subprocess.PIPE,
            stdout=subprocess.PIPE,
        )
        self.count, self.unread, self.session = 0, b"", {}

    def __enter__(self):
        tab = self.send("Target.createTarget", url="about:blank")
        self.session = self.send("Target.attachToTarget", **tab, flatten=True)
        self.send("Page.enable")
        return self

    # Quits as a person would, which writes out what the browser keeps.
    def __exit__(self, *_):
        try:
            self.session = {}
            self.send("Browser.close")
            self.process.wait(60)
        finally:
            self.process.kill()

    def post(self, method, **params):
        self.count += 1
        command = dict(id=self.count, method=method, params=params, **self.session)
        self.process.stdin.write(json.dumps(command).encode() + b"\0")
        self.process.stdin.flush()
        return self.count

    # Waits for the reply, and meanwhile says yes to whatever the browser asks.
    def send(self, method, **params):
        number = self.post(method, **params)
        while True:
            while b"\0" not in self.unread:
                more = self.process.stdout.read1()
                assert more, f"Chromium ended during {method}. See chromium.log."
                self.unread += more
            message, self.unread = self.unread.split(b"\0", 1)
            reply = json.loads(message)
            if reply.get("method") == "Page.javascriptDialogOpening":
                self.post("Page.handleJavaScriptDialog", accept=True)
            if reply.get("id") == number:
                assert "error" not in reply, f"{method}: {reply['error']}"
                return reply["result"]

    # An expression that throws gives None.
    def value(self, expression):
        return self.send("Runtime.evaluate", expression=expression, returnByValue=True)["result"].get("value")

    def wait_for(self, expression):
        for _ in range(600):
            if found := self.value(expression):
                return found
            time.sleep(0.1)
        raise SystemExit(f"This never held: {expression}\nThe page says: {self.value('document.body.innerText')}")

    def wait_for_text(self, text):
        self.wait_for(f"document.body.innerText.includes({json.dumps(text)})")

    # The middle of an element, once the page's script has taken over from what the server drew.
    def point(self, selector, text=None, at=0):
        return self.wait_for(f"""(() => {{
            if (document.readyState !== "complete" || document.querySelector("[data-stet-presses]")) return null
            const matches = [...document.querySelectorAll({json.dumps(selector)})], text = {json.dumps(text)}
            const element = matches.filter(it => !it.disabled && (text === null || it.innerText === text))[{at}]
            element.scrollIntoView({{ block: "nearest", behavior: "instant" }})
            const box = element.getBoundingClientRect()
            return {{ x: box.x + box.width / 2, y: box.y + box.height / 2 }}
        }})()""")

    def mouse(self, event, point):
        self.send("Input.dispatchMouseEvent", type=event, **point, button="left", buttons=int(event != "mouseReleased"), clickCount=1)

    def click(self, point):
        self.mouse("mousePressed", point)
        self.mouse("mouseReleased", point)

    def drag(self, start, end):
        self.mouse("mousePressed", start)
        for step in range(1, 11):
            self.mouse("mouseMoved", {axis: start[axis] + (end[axis] - start[axis]) * step / 10 for axis in "xy"})
            time.sleep(0.05)
        self.mouse("mouseReleased", end)

    # Drops a file from the computer.
    def drop(self, path, point):
        data = dict(items=[], files=[os.path.abspath(path)], dragOperationsMask=1)
        for event in ["dragEnter", "dragOver", "drop"]:
            self.send("Input.dispatchDragEvent", type=event, **point, data=data)

    def press(self, label):
        self.click(self.point("button, a", text=label))

    def type(self, selector, text):
        self.click(self.point(selector))
        self.send("Input.insertText", text=text)

    def sign_in(self, person, path):
        self.send("Page.navigate", url=os.environ["URL"] + path)
        self.type("[name=email]", person.email)
        self.type("[name=password]", PASSWORD)
        self.press("Sign in")
        self.point("button", text="Sign out")
