#!/usr/bin/env python3
"""The second half of a double click neither skips an evening nor files a report.

Stet itself drops that click if the first half was on another control, so a page test passes with or
without the page's own guards. Here the first half lands on a heading, and only those guards can stop
the second. A page test can't do that, so this drives the built site through Chromium's debugging pipe.
"""
import functools
import http.server
import json
import os
import shutil
import signal
import subprocess
import sys
import tempfile
import threading
import time


class Tab:
    def __init__(self, chromium, address):
        self.chromium, self.calls, self.session = chromium, 0, {}
        target = self.call("Target.createTarget", url=address)["targetId"]
        attached = self.call("Target.attachToTarget", targetId=target, flatten=True)
        self.session = {"sessionId": attached["sessionId"]}

    def call(self, method, **params):
        self.calls += 1
        request = {"id": self.calls, "method": method, "params": params, **self.session}
        self.chromium.stdin.write(json.dumps(request).encode() + b"\0")
        self.chromium.stdin.flush()
        while True:
            reply = self.read_message()
            if reply.get("id") == self.calls:
                return reply.get("result", {})

    def read_message(self):
        message = bytearray()
        while (byte := self.chromium.stdout.read(1)) != b"\0":
            if not byte:
                sys.exit("Chromium stopped")
            message += byte
        return json.loads(message)

    def wait_for(self, script):
        while True:
            reply = self.call("Runtime.evaluate", expression=script, returnByValue=True)
            if value := reply.get("result", {}).get("value"):
                return value
            time.sleep(0.1)

    def heading(self):
        return self.wait_for("document.querySelector('#orders h2')?.textContent")

    def click(self, label, count=1):
        """Clicks a button or a heading, as the count-th click in a row."""
        x, y = self.wait_for(f"""(() => {{
            const target = [...document.querySelectorAll('button, h2')].find(
                it => (it.ariaLabel ?? it.textContent.trim()) == {json.dumps(label)});
            if (!target) return null;
            target.scrollIntoView({{ block: 'nearest' }});
            const box = target.getBoundingClientRect();
            return [box.x + box.width / 2, box.y + box.height / 2];
        }})()""")
        for kind in ("mousePressed", "mouseReleased"):
            self.call("Input.dispatchMouseEvent", type=kind, x=x, y=y, button="left", clickCount=count)
        time.sleep(0.6)  # This outlasts the half second in which Stet drops a press.


def expect(tab, heading):
    if tab.heading() != heading:
        sys.exit(f"expected {heading!r}, but the page says {tab.heading()!r}")


def play(tab):
    tab.click("Market")
    tab.click("Spring the traps")
    tab.click("Monday evening")
    tab.click("On to Tuesday", count=2)
    expect(tab, "Monday evening")

    tab.click("On to Tuesday")
    tab.click("Market")
    tab.click("Spring the traps")
    tab.click("Report early")
    tab.click("Your report to the council")
    tab.click("File the report", count=2)
    expect(tab, "Your report to the council")
    tab.click("File the report")
    tab.wait_for("document.querySelector('#verdict')")


def main():
    signal.signal(signal.SIGALRM, lambda *_: sys.exit("the page never got that far"))
    signal.alarm(120)

    files = functools.partial(http.server.SimpleHTTPRequestHandler, directory=os.environ["SITE"])
    server = http.server.ThreadingHTTPServer(("127.0.0.1", 0), files)
    threading.Thread(target=server.serve_forever, daemon=True).start()

    program = os.environ.get("CHROME_PATH") or shutil.which("chromium") or "google-chrome"
    flags = ["--headless", "--remote-debugging-pipe", "--window-size=1280,900"]
    flags.append("--force-prefers-reduced-motion")
    if os.geteuid() == 0:
        flags.append("--no-sandbox")  # Chromium won't start as root without this.

    with tempfile.TemporaryDirectory(ignore_cleanup_errors=True) as profile:
        # The debugging pipe is Chromium's descriptors 3 and 4.
        command = ["sh", "-c", 'exec "$@" 3<&0 4>&1 >/dev/null 2>&1', "sh", program, *flags]
        command.append(f"--user-data-dir={profile}")
        with subprocess.Popen(command, stdin=subprocess.PIPE, stdout=subprocess.PIPE) as chromium:
            try:
                play(Tab(chromium, f"http://127.0.0.1:{server.server_port}/?town=7"))
            finally:
                chromium.terminate()


main()
