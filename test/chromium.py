"""Serves the built page, and drives Chromium for the scripts in this folder. With no #! line, it
isn't run as one of them."""
import contextlib
import functools
import http.server
import json
import os
import shutil
import signal
import subprocess
import sys
import tempfile
import threading
import time

CHROMIUM = os.environ.get("CHROME_PATH") or shutil.which("chromium")


class QuietHandler(http.server.SimpleHTTPRequestHandler):
    def log_message(self, *_):
        pass


class Tab:
    def __init__(self, browser, url):
        self.browser, self.calls, self.session = browser, 0, {}
        target = self.call("Target.createTarget", url=url)
        self.session = self.call("Target.attachToTarget", flatten=True, **target)

    def call(self, method, **params):
        self.calls += 1
        request = {"id": self.calls, "method": method, "params": params, **self.session}
        self.browser.stdin.write(json.dumps(request).encode() + b"\0")
        self.browser.stdin.flush()
        while True:
            text = bytearray()
            while (byte := self.browser.stdout.read(1)) != b"\0":
                assert byte, "Chromium has gone"
                text += byte
            reply = json.loads(text)
            if reply.get("id") == self.calls:
                return reply.get("result", {})

    def value(self, expression):
        reply = self.call("Runtime.evaluate", expression=expression, returnByValue=True, awaitPromise=True)
        return reply.get("result", {}).get("value")

    def wait_for(self, expression):
        deadline = time.monotonic() + 60
        while not self.value(expression):
            assert time.monotonic() < deadline, f"this never came true: {expression}"
            time.sleep(0.1)

    def click(self, selector):
        self.wait_for(f"document.querySelector({selector!r}).click(), true")

    def press(self, label):
        self.click(f'[aria-label="{label}"]')

    def choose_room(self, number):
        self.press("Rooms")
        self.click(f".rooms button:nth-child({number})")
        self.expect(".brief hgroup p", f"Room {number} of 18")

    def copy_room(self, number):
        """Opens a copy of one of the 18 in the maker."""
        self.press("Rooms")
        self.click(".heading button")
        self.wait_for(f"""[...document.querySelectorAll('.rooms button')]
          .find(button => button.textContent.startsWith('Copy {number}. ')).click(), true""")
        self.wait_for("!document.querySelector('.picker') && !!document.querySelector('.squares')")

    def expect(self, selector, text):
        self.wait_for(f"document.querySelector({selector!r}).textContent == {text!r}")


@contextlib.contextmanager
def doomed_tab(profile, url):
    """Opens a tab in a new browser, which is killed at the end, and never closed properly."""
    flags = ["--headless", "--no-sandbox", "--remote-debugging-pipe",
             "--force-prefers-reduced-motion", f"--user-data-dir={profile}"]

    # Chromium takes its orders on descriptor 3, and answers on 4.
    browser = subprocess.Popen(
        ["sh", "-c", 'exec "$@" 3<&0 4>&1 >/dev/null 2>&1', "sh", CHROMIUM, *flags],
        stdin=subprocess.PIPE, stdout=subprocess.PIPE, start_new_session=True)
    try:
        yield Tab(browser, url)

        # A save is on disk a moment later. This is too soon for plain localStorage.
        time.sleep(2)
    finally:
        os.killpg(browser.pid, signal.SIGKILL)
        browser.wait()


def with_site(check):
    """Calls check with a new profile's folder and the built site's address."""
    if not CHROMIUM:
        with open(os.environ["SKIP_FILE"], "w") as skip:
            skip.write("Chromium wasn't found")
        sys.exit()

    handler = functools.partial(QuietHandler, directory=os.environ["SITE"])
    server = http.server.ThreadingHTTPServer(("127.0.0.1", 0), handler)
    threading.Thread(target=server.serve_forever, daemon=True).start()
    with tempfile.TemporaryDirectory(ignore_cleanup_errors=True) as profile:
        check(profile, f"http://127.0.0.1:{server.server_port}")
