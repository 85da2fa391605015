"""Opens the built site in Chromium, for the scripts that check what a page test can't see or hear."""
import contextlib
import copy
import fcntl
import functools
import http.server
import itertools
import json
import os
import select
import subprocess
import tempfile
import threading
import time


def button(label):
    """JavaScript for the button that has this label."""
    return f"[...document.querySelectorAll('button')].find(one => (one.ariaLabel ?? one.textContent) == {json.dumps(label)})"


class Tab:
    def __init__(self, url, commands, replies):
        self.url, self.commands, self.replies = url, commands, replies
        self.unread, self.ids, self.session = bytearray(), itertools.count(1), {}
        self.attach(self.call("Target.createTarget", url="about:blank")["targetId"])

    def attach(self, target):
        self.session = {}
        self.session = self.call("Target.attachToTarget", flatten=True, targetId=target)
        self.call("Page.enable")
        self.call("Emulation.setFocusEmulationEnabled", enabled=True)

    def call(self, method, **params):
        """Sends a command of the DevTools protocol, and returns its result."""
        command = {"id": next(self.ids), "method": method, "params": params, **self.session}
        os.write(self.commands, json.dumps(command).encode() + b"\0")
        while True:
            while b"\0" not in self.unread:
                assert select.select([self.replies], [], [], 120)[0], f"Chromium never answered {method}"
                received = os.read(self.replies, 1 << 20)
                assert received, "Chromium has gone"
                self.unread += received
            text, self.unread[:] = self.unread.split(b"\0", 1)
            reply = json.loads(text)
            if reply.get("id") == command["id"]:
                assert "error" not in reply, reply
                return reply["result"]

    def run(self, script):
        """Runs JavaScript, and returns its value once the page has had two frames to show the effect."""
        drawn = "value => new Promise(done => requestAnimationFrame(() => requestAnimationFrame(() => done(value))))"
        reply = self.call(
            "Runtime.evaluate",
            expression=f"Promise.resolve({script}).then({drawn})",
            awaitPromise=True,
            returnByValue=True,
        )
        assert "exceptionDetails" not in reply, reply
        return reply["result"].get("value")

    def read(self, script):
        """Unlike `run`, this awaits nothing. DevTools can lose a promise when visits or tabs share a process."""
        reply = self.call("Runtime.evaluate", expression=script, returnByValue=True)
        assert "exceptionDetails" not in reply, reply
        return reply["result"].get("value")

    def wait_for(self, selector):
        deadline = time.monotonic() + 60
        while not self.read(f"!!document.querySelector({json.dumps(selector)})"):
            assert time.monotonic() < deadline, f"{selector} never appeared"
            time.sleep(0.01)
        self.run("0")

    def click(self, *labels):
        for label in labels:
            self.run(f"{button(label)}.click()")

    def resize(self, width, height, is_phone=False):
        """A phone's scroll bars take no room."""
        self.call("Emulation.setDeviceMetricsOverride", width=width, height=height, deviceScaleFactor=1, mobile=is_phone)

    def visit(self):
        """Loads the page afresh, without the night that this tab has saved."""
        self.run("(location.origin == 'null' || sessionStorage.clear(), document.body.replaceChildren())")
        self.call("Page.navigate", url=self.url)
        self.wait_for("main")

    def duplicate(self):
        """Opens the page in a new tab, with a copy of this one's session storage."""
        known = [target["targetId"] for target in self.call("Target.getTargets")["targetInfos"]]
        self.call("Runtime.evaluate", expression=f"void window.open({self.url!r})", userGesture=True)
        targets = self.call("Target.getTargets")["targetInfos"]
        [opened] = [one["targetId"] for one in targets if one["type"] == "page" and one["targetId"] not in known]
        twin = copy.copy(self)
        twin.attach(opened)
        twin.wait_for("main")
        return twin

    def hurry(self):
        """From the next visit on, the page's timers run twenty times as fast, so the light comes almost at once."""
        source = "{ const plain = setTimeout; setTimeout = (act, ms, ...rest) => plain(act, ms / 20, ...rest) }"
        self.call("Page.addScriptToEvaluateOnNewDocument", source=source)


class QuietFiles(http.server.SimpleHTTPRequestHandler):
    def log_message(self, *_):
        pass


@contextlib.contextmanager
def open_tab():
    """Gives a blank tab that asks for less motion, so that the picture holds still."""
    files = functools.partial(QuietFiles, directory=os.environ["SITE"])
    server = http.server.ThreadingHTTPServer(("127.0.0.1", 0), files)
    threading.Thread(target=server.serve_forever, daemon=True).start()
    (their_commands, commands), (replies, their_replies) = os.pipe(), os.pipe()

    def pass_pipes():  # Chromium reads from descriptor 3, and writes to 4.
        ends = [fcntl.fcntl(end, fcntl.F_DUPFD, 5) for end in (their_commands, their_replies)]
        os.dup2(ends[0], 3)
        os.dup2(ends[1], 4)

    program = os.environ.get("CHROME_PATH", "chromium")
    flags = "--headless --no-sandbox --disable-background-networking --remote-debugging-pipe --force-prefers-reduced-motion"
    with tempfile.TemporaryDirectory(ignore_cleanup_errors=True) as profile:
        browser = subprocess.Popen(
            [program, *flags.split(), f"--user-data-dir={profile}"],
            preexec_fn=pass_pipes,
            close_fds=False,
            stderr=subprocess.DEVNULL,
        )
        os.close(their_replies)
        try:
            yield Tab(f"http://127.0.0.1:{server.server_port}/", commands, replies)
        finally:
            browser.terminate()
            browser.wait()
