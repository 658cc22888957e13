"""What the scripts share: a server for the built site, and Chromium to open it in."""
import contextlib
import http.server
import json
import os
import shutil
import signal
import subprocess
import sys
import tempfile
import threading
import time

CHROMIUM = os.environ.get("CHROME_PATH") or shutil.which("chromium")


class Site(http.server.SimpleHTTPRequestHandler):
    is_down = False

    def __init__(self, *args):
        super().__init__(*args, directory=os.environ["SITE"])

    def do_GET(self):
        self.send_error(503) if Site.is_down else super().do_GET()

    def end_headers(self):
        self.send_header("Cache-Control", "no-cache")
        super().end_headers()

    def log_message(self, *_):
        pass


class Tab:
    """Speaks the DevTools protocol, over the browser's standard input and output."""

    def __init__(self, browser, url):
        self.browser, self.session = browser, {}
        target = self.call("Target.createTarget", url=url)
        self.session = self.call("Target.attachToTarget", flatten=True, **target)

    def call(self, method, **params):
        request = {"id": 1, "method": method, "params": params, **self.session}
        self.browser.stdin.write(json.dumps(request).encode() + b"\0")
        self.browser.stdin.flush()
        while True:
            message = bytearray()
            while (byte := self.browser.stdout.read(1)) != b"\0":
                message += byte or sys.exit("The browser has gone.")
            reply = json.loads(message)
            if "id" in reply:
                return reply.get("result", {})

    def run(self, script):
        reply = self.call("Runtime.evaluate", expression=script, returnByValue=True)
        return reply.get("result", {}).get("value")

    def text(self):
        return self.run("document.body.innerText") or ""

    def wait_for(self, *texts):
        deadline = time.monotonic() + 60
        while not all(text in self.text() for text in texts):
            assert time.monotonic() < deadline, f"The page never showed {texts}."
            time.sleep(0.1)


def click(tab, label):
    assert tab.run(f"""{{
      const button = [...document.querySelectorAll('button')]
        .find(it => (it.ariaLabel ?? it.innerText.trim()) == '{label}');
      button.click();
      true
    }}"""), f"There's no button for {label}."


def save_corner(tab, measure, answer):
    """Saves the route at a corner of the triangle, and waits for the page to show the answer."""
    tab.call("Page.bringToFront")
    tab.wait_for("Best at this balance")
    click(tab, f"All for {measure}")
    tab.wait_for("Best at this balance", "Save this route")
    click(tab, "Save this route")
    tab.wait_for(answer)


def begin():
    """Serves the site, and returns its address. The script is skipped if there's no Chromium."""
    if not CHROMIUM:
        with open(os.environ["SKIP_FILE"], "w") as file:
            file.write("Chromium wasn't found.")
        sys.exit()

    signal.signal(signal.SIGALRM, lambda *_: sys.exit("It took too long."))
    signal.alarm(180)
    server = http.server.ThreadingHTTPServer(("127.0.0.1", 0), Site)
    threading.Thread(target=server.serve_forever, daemon=True).start()
    return f"http://127.0.0.1:{server.server_port}/"


def new_profile():
    return tempfile.TemporaryDirectory(ignore_cleanup_errors=True)


@contextlib.contextmanager
def open_until_killed(profile, url):
    """Gives a tab in a new browser, all of whose processes are killed when the block ends."""
    flags = ["--headless", "--remote-debugging-pipe", f"--user-data-dir={profile}"]
    if os.geteuid() == 0:
        flags.append("--no-sandbox")  # Chromium won't start as root without it.
    command = ["sh", "-c", 'exec "$@" 3<&0 4>&1 >/dev/null 2>&1', "sh", CHROMIUM, *flags]
    pipe = subprocess.PIPE
    with subprocess.Popen(command, stdin=pipe, stdout=pipe, start_new_session=True) as browser:
        try:
            yield Tab(browser, url)
        finally:
            os.killpg(browser.pid, signal.SIGKILL)
