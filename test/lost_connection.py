#!/usr/bin/env python3
"""Runs the built site in Chromium, and takes its server away.

Each change of conditions loads a new worker. A page test has no real one, so it can't see that fail.
"""
import http.server
import json
import os
import shutil
import signal
import subprocess
import sys
import tempfile
import threading
import time

NOTICE = "The search couldn't be loaded."


class Site(http.server.SimpleHTTPRequestHandler):
    is_down = False

    def __init__(self, *args):
        super().__init__(*args, directory=os.environ["SITE"])

    def do_GET(self):
        self.send_error(503) if Site.is_down else super().do_GET()

    def end_headers(self):
        self.send_header("Cache-Control", "no-cache")
        super().end_headers()

    def log_message(self, *_):
        pass


class Tab:
    """Speaks the DevTools protocol, over the browser's standard input and output."""

    def __init__(self, browser, url):
        self.browser, self.session = browser, {}
        target = self.call("Target.createTarget", url=url)
        self.session = self.call("Target.attachToTarget", flatten=True, **target)

    def call(self, method, **params):
        request = {"id": 1, "method": method, "params": params, **self.session}
        self.browser.stdin.write(json.dumps(request).encode() + b"\0")
        self.browser.stdin.flush()
        while True:
            message = bytearray()
            while (byte := self.browser.stdout.read(1)) != b"\0":
                message += byte or sys.exit("The browser has gone.")
            reply = json.loads(message)
            if "id" in reply:
                return reply.get("result", {})

    def run(self, script):
        return self.call("Runtime.evaluate", expression=script).get("result", {}).get("value")

    def text(self):
        return self.run("document.body.innerText") or ""

    def wait_for(self, *texts):
        deadline = time.monotonic() + 60
        while not all(text in self.text() for text in texts):
            assert time.monotonic() < deadline, f"The page never showed {texts}."
            time.sleep(0.1)

    def set_limit(self, meters):
        self.run(f"""{{
          const field = document.querySelector('.settings label:last-child select');
          field.value = '{meters}';
          field.dispatchEvent(new Event('change', {{ bubbles: true }}));
        }}""")
        self.wait_for(f"Over the {meters} m limit")

    def press_in_triangle(self, key):
        event = f"new KeyboardEvent('keydown', {{ key: '{key}', bubbles: true }})"
        self.run(f"document.querySelector('.balances').dispatchEvent({event})")


def check(tab):
    tab.wait_for("Best at this balance", "338.6 t")
    tab.run("document.querySelector('.choice .primary').click()")
    tab.wait_for("Saved as A")
    Site.is_down = True

    # Nothing has been found for the first limit, and the second has its routes from before.
    for meters in [8, 7]:
        tab.set_limit(meters)
        tab.wait_for(NOTICE)

        # Wherever the point goes, nothing says that a search is at work, or offers one.
        for key in ["ArrowDown", "ArrowLeft", "ArrowUp", "ArrowRight"]:
            for _ in range(10):
                tab.press_in_triangle(key)
            tab.wait_for(NOTICE)
            for words in ["Searching…", "Looking…", "Reading the forecast…"]:
                assert words not in tab.text(), f"The page still says {words}"
            assert tab.run("document.querySelectorAll('.searching, .progress :enabled').length") == 0


def main():
    chromium = os.environ.get("CHROME_PATH") or shutil.which("chromium")
    if not chromium:
        with open(os.environ["SKIP_FILE"], "w") as file:
            file.write("Chromium wasn't found.")
        return

    signal.signal(signal.SIGALRM, lambda *_: sys.exit("It took too long."))
    signal.alarm(180)
    server = http.server.ThreadingHTTPServer(("127.0.0.1", 0), Site)
    threading.Thread(target=server.serve_forever, daemon=True).start()
    with tempfile.TemporaryDirectory(ignore_cleanup_errors=True) as profile:
        flags = ["--headless", "--remote-debugging-pipe", f"--user-data-dir={profile}"]
        if os.geteuid() == 0:
            flags.append("--no-sandbox")  # Chromium won't start as root without it.
        command = ["sh", "-c", 'exec "$@" 3<&0 4>&1 >/dev/null 2>&1', "sh", chromium, *flags]
        with subprocess.Popen(command, stdin=subprocess.PIPE, stdout=subprocess.PIPE) as browser:
            try:
                check(Tab(browser, f"http://127.0.0.1:{server.server_port}/"))
            finally:
                browser.terminate()


main()
