"""Drives the built site through Chromium's debugging pipe, for the scripts beside this file."""
import contextlib
import functools
import http.server
import json
import os
import shutil
import signal
import subprocess
import sys
import tempfile
import threading
import time


class Tab:
    def __init__(self, chromium, address):
        self.chromium, self.calls, self.session = chromium, 0, {}
        target = self.call("Target.createTarget", url=address)["targetId"]
        attached = self.call("Target.attachToTarget", targetId=target, flatten=True)
        self.session = {"sessionId": attached["sessionId"]}

    def call(self, method, **params):
        self.calls += 1
        request = {"id": self.calls, "method": method, "params": params, **self.session}
        self.chromium.stdin.write(json.dumps(request).encode() + b"\0")
        self.chromium.stdin.flush()
        while True:
            reply = self.read_message()
            if reply.get("id") == self.calls:
                return reply.get("result", {})

    def read_message(self):
        message = bytearray()
        while (byte := self.chromium.stdout.read(1)) != b"\0":
            if not byte:
                sys.exit("Chromium stopped")
            message += byte
        return json.loads(message)

    def wait_for(self, script):
        while True:
            reply = self.call("Runtime.evaluate", expression=script, returnByValue=True)
            if value := reply.get("result", {}).get("value"):
                return value
            time.sleep(0.1)

    def heading(self):
        return self.wait_for("document.querySelector('#orders h2')?.textContent")

    def click(self, label, count=1):
        """Clicks a button or a heading, as the count-th click in a row."""
        x, y = self.wait_for(f"""(() => {{
            const target = [...document.querySelectorAll('button, h2')].find(
                it => (it.ariaLabel ?? it.textContent.trim()) == {json.dumps(label)});
            if (!target) return null;
            target.scrollIntoView({{ block: 'nearest' }});
            const box = target.getBoundingClientRect();
            return [box.x + box.width / 2, box.y + box.height / 2];
        }})()""")
        for kind in ("mousePressed", "mouseReleased"):
            self.call("Input.dispatchMouseEvent", type=kind, x=x, y=y, button="left", clickCount=count)
        time.sleep(0.6)  # This outlasts the half second in which Stet drops a press.


def expect(tab, heading):
    if tab.heading() != heading:
        sys.exit(f"expected {heading!r}, but the page says {tab.heading()!r}")


def serve_site(seconds=120):
    """Gives the site's address, and leaves the script that long in which to finish."""
    signal.signal(signal.SIGALRM, lambda *_: sys.exit("the page never got that far"))
    signal.alarm(seconds)

    files = functools.partial(http.server.SimpleHTTPRequestHandler, directory=os.environ["SITE"])
    server = http.server.ThreadingHTTPServer(("127.0.0.1", 0), files)
    threading.Thread(target=server.serve_forever, daemon=True).start()
    return f"http://127.0.0.1:{server.server_port}/"


def new_profile():
    return tempfile.TemporaryDirectory(ignore_cleanup_errors=True)


@contextlib.contextmanager
def open_tab(profile, address, more_flags=()):
    """Starts a Chromium, and afterward kills it, with no chance to tidy up."""
    program = os.environ.get("CHROME_PATH") or shutil.which("chromium") or "google-chrome"
    flags = ["--headless", "--remote-debugging-pipe", "--window-size=1280,900"]
    flags += ["--force-prefers-reduced-motion", f"--user-data-dir={profile}", *more_flags]
    if os.geteuid() == 0:
        flags.append("--no-sandbox")  # Chromium won't start as root without this.

    # The debugging pipe is Chromium's descriptors 3 and 4.
    command = ["sh", "-c", 'exec "$@" 3<&0 4>&1 >/dev/null 2>&1', "sh", program, *flags]
    pipes = {"stdin": subprocess.PIPE, "stdout": subprocess.PIPE}
    with subprocess.Popen(command, start_new_session=True, **pipes) as chromium:
        try:
            yield Tab(chromium, address)
        finally:
            os.killpg(chromium.pid, signal.SIGKILL)
