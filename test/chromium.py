"""Drives the built site in a real Chromium, to do what a page test can't do to a browser."""

import contextlib
import functools
import http.server
import json
import os
import socket
import subprocess
import tempfile
import threading
import time

PATIENCE_SECONDS = 60

FLAGS = ["--headless", "--no-sandbox", "--remote-debugging-pipe", "--window-size=1280,900"]


class QuietFiles(http.server.SimpleHTTPRequestHandler):
    def log_message(self, *_):
        pass


@contextlib.contextmanager
def new_browser(*flags):
    files = functools.partial(QuietFiles, directory=os.environ["SITE"])
    server = http.server.ThreadingHTTPServer(("127.0.0.1", 0), files)
    threading.Thread(target=server.serve_forever, daemon=True).start()
    ours, theirs = socket.socketpair()
    ours.settimeout(PATIENCE_SECONDS)
    with tempfile.TemporaryDirectory(ignore_cleanup_errors=True) as profile:
        command = [os.environ.get("CHROME_PATH", "chromium"), *FLAGS, *flags]

        # Chromium takes its orders on descriptor 3, and answers on 4.
        process = subprocess.Popen(
            ["sh", "-c", 'exec "$@" 3<&0 4>&0', "sh", *command, f"--user-data-dir={profile}"],
            stdin=theirs,
            stdout=subprocess.DEVNULL,
            stderr=subprocess.DEVNULL,
        )
        theirs.close()
        try:
            yield Browser(ours, f"http://127.0.0.1:{server.server_port}")
        finally:
            process.terminate()
            process.wait()


def expect(look, expected):
    """Waits until `look` gives what's expected."""
    deadline = time.monotonic() + PATIENCE_SECONDS
    while (seen := look()) != expected:
        assert time.monotonic() < deadline, f"expected {expected!r}, but saw {seen!r}"
        time.sleep(0.02)


class Browser:
    def __init__(self, pipe, origin):
        self.pipe, self.origin, self.unread, self.calls = pipe, origin, b"", 0

    def call(self, method, session=None, **params):
        self.calls += 1
        message = {"id": self.calls, "method": method, "params": params}
        if session:
            message["sessionId"] = session
        self.pipe.sendall(json.dumps(message).encode() + b"\0")
        while True:
            while b"\0" not in self.unread:
                more = self.pipe.recv(1 << 20)
                assert more, "Chromium has gone"
                self.unread += more
            text, self.unread = self.unread.split(b"\0", 1)
            reply = json.loads(text)
            if reply.get("id") == self.calls:
                assert "error" not in reply, reply
                return reply["result"]

    def open(self, address):
        """Each tab has a window of its own. It asks for less motion, so a match starts paused."""
        target = self.call("Target.createTarget", url="about:blank", newWindow=True)
        tab = Tab(self, self.call("Target.attachToTarget", flatten=True, **target)["sessionId"])
        less_motion = {"name": "prefers-reduced-motion", "value": "reduce"}
        tab.call("Emulation.setEmulatedMedia", features=[less_motion])
        tab.visit(address)
        return tab


class Tab:
    def __init__(self, browser, session):
        self.browser, self.session = browser, session

    def call(self, method, **params):
        return self.browser.call(method, self.session, **params)

    def run(self, script):
        answer = self.call(
            "Runtime.evaluate", expression=script, awaitPromise=True, returnByValue=True
        )
        assert "exceptionDetails" not in answer, answer
        return answer["result"].get("value")

    def visit(self, address):
        self.call("Page.navigate", url=self.browser.origin + address)
        expect(lambda: self.run("document.readyState"), "complete")

    def texts(self, selector):
        return self.run(f"[...document.querySelectorAll({selector!r})].map(it => it.textContent)")

    def expect_texts(self, selector, *expected):
        expect(lambda: self.texts(selector), list(expected))

    def click(self, label):
        button = f"""[...document.querySelectorAll("button")]
            .findLast(it => (it.ariaLabel ?? it.textContent) == {label!r} && !it.disabled)"""
        expect(lambda: self.run(f"!!{button}"), True)
        self.run(f"{button}.click()")

    def set_field(self, label, value):
        field = f"""document.querySelector('[aria-label="{label}"]')"""
        expect(lambda: self.run(f"!!{field}"), True)
        self.run(f"""{field}.value = {value}
            for (const name of ["input", "change"])
                {field}.dispatchEvent(new Event(name, {{ bubbles: true }}))""")

    def play_until(self, headline):
        """This doesn't wait. The page pauses itself, so a busy machine can't miss the moment."""
        self.run(f"""new MutationObserver((_, observer) => {{
            if (document.querySelector(".headline").textContent != {headline!r}) return
            observer.disconnect()
            document.querySelector("[aria-label=Pause]").click()
        }}).observe(document.querySelector(".headline"), {{ subtree: true, characterData: true }})""")
        self.click("Play")

    def fly_until(self, headline):
        """Plays on to a headline that comes after the next rebuilding."""
        self.click("10×")
        for stop in ["Where were we?", headline]:
            self.play_until(stop)
            self.expect_texts(".headline", stop)
