# What the scripts share: the built server, and people who call it.
import contextlib, datetime, json, os, re, subprocess, time, urllib.error, urllib.request, uuid

PASSWORD = "a long enough password"


@contextlib.contextmanager
def server():
    with open("server.log", "w") as log:
        process = subprocess.Popen([os.environ["PROGRAM"]], env={**os.environ, "SMTP": "log"}, stdout=log, stderr=log)
        try:
            wait_for(lambda log: "listening on" in log)
            yield
        finally:
            process.terminate()
            process.wait()


def wait_for(find):
    for _ in range(600):
        if found := find(open("server.log").read()):
            return found
        time.sleep(0.05)
    raise SystemExit("The server's log never had what was expected.")


def in_a_week():
    due = datetime.datetime.now(datetime.timezone.utc) + datetime.timedelta(days=7)
    return due.strftime("%Y-%m-%dT%H:%M:%SZ")


class Person:
    def __init__(self, name):
        self.name, self.email, self.cookie = name, f"{name}@example.com", ""
        details = dict(name=name, email=self.email, password=PASSWORD)
        self.call("account/join", **details, code=None)
        code = wait_for(lambda log: re.search(rf'to "{self.email}".*\n.* mail: +(\S+)\n', log))[1]
        self.call("account/join", **details, code=code)

    def call(self, export, **arguments):
        request = urllib.request.Request(
            f"{os.environ['URL']}/_calls/{export}",
            json.dumps(arguments).encode(),
            {"content-type": "application/json", "cookie": self.cookie, "idempotency-key": str(uuid.uuid4())},
        )
        try:
            with urllib.request.urlopen(request, timeout=60) as reply:
                if cookies := reply.headers.get_all("set-cookie"):
                    self.cookie = "; ".join(cookie.split(";")[0] for cookie in cookies)
                return json.loads(reply.read() or "null")
        except urllib.error.HTTPError as refusal:
            raise SystemExit(f"{export} got {refusal.code}: {refusal.read().decode()}")


# Rose's estate, with a piano, a clock and a quilt. Returns its id, and theirs.
def small_estate(executor, heirs):
    estate = executor.call("estates/start", name="Rose's estate")
    for heir in heirs:
        executor.call("heirs/add", estate_id=estate, name=heir.name, email=heir.email)
    for name in ["Piano", "Clock", "Quilt"]:
        executor.call("belongings/add", estate_id=estate, description=dict(name=name))
    return estate, [item["id"] for item in executor.call("belongings/list", estate_id=estate)]
