# What the scripts here use to start the built server and call it.
import contextlib, fcntl, json, os, pathlib, re, subprocess, time, urllib.request, uuid

URL = os.environ["URL"]
PASSWORD = "a-long-password"
LOG = pathlib.Path("server.log")
SETTINGS = {
    "ADMIN_EMAIL": "admin@example.com",
    "ADMIN_PASSWORD": PASSWORD,
    "SMTP": "log",
    "MAIL_FROM": "app@example.com",
}


class Client:
    def __init__(self):
        self.browser = urllib.request.build_opener(
            urllib.request.ProxyHandler({}), urllib.request.HTTPCookieProcessor()
        )

    def call(self, route, **arguments):
        headers = {"content-type": "application/json", "origin": URL, "idempotency-key": uuid.uuid4().hex}
        request = urllib.request.Request(f"{URL}/_calls/{route}", json.dumps(arguments).encode(), headers)
        return json.load(self.browser.open(request, timeout=60))


def wait_for(what, attempt):
    for _ in range(300):
        with contextlib.suppress(OSError):
            if found := attempt():
                return found
        time.sleep(0.1)
    raise SystemExit(f"{what} never came.")


@contextlib.contextmanager
def running(**settings):
    turn = open(__file__)
    fcntl.flock(turn, fcntl.LOCK_SH)  # These scripts run beside each other, but not beside play.sh.
    with LOG.open("w") as log:
        server = subprocess.Popen(os.environ["PROGRAM"], env=os.environ | SETTINGS | settings, stderr=log)
    try:
        wait_for("The server", lambda: Client().browser.open(f"{URL}/healthz", timeout=5))
        yield
    finally:
        server.terminate()
        server.wait()
        turn.close()


def admin():
    client = Client()
    client.call("account/sign_in", email="admin@example.com", password=PASSWORD)
    return client


def joined(name):
    client = Client()
    account = {"name": name, "email": f"{name}@example.com", "password": PASSWORD}
    client.call("account/join", code=None, **account)
    mail = re.compile(rf'to "{name}@example.com".*?mail: +(\w+-\w+-\w+)', re.DOTALL)
    client.call("account/join", code=wait_for("The code", lambda: mail.search(LOG.read_text()))[1], **account)
    return client
