"""A tab in Chromium, for screens that are too large to set up in a scene."""
import contextlib
import json
import os
import subprocess
import tempfile
import time

from office import PORT

SITE = f"http://127.0.0.1:{PORT}"


class Tab:
    def __init__(self, chromium, person):
        self.chromium, self.session, self.unread, self.last_id = chromium, {}, b"", 0
        target = self.ask("Target.createTarget", url="about:blank")
        self.session = self.ask("Target.attachToTarget", **target, flatten=True)
        for cookie in person.cookie.split("; "):
            name, value = cookie.split("=")
            self.ask("Network.setCookie", name=name, value=value, url=SITE)

    def ask(self, method, **params):
        self.last_id += 1
        message = {"id": self.last_id, "method": method, "params": params, **self.session}
        self.chromium.stdin.write(json.dumps(message).encode() + b"\0")
        while True:
            while b"\0" not in self.unread:
                more = self.chromium.stdout.read(65536)
                assert more, "Chromium has ended"
                self.unread += more
            text, self.unread = self.unread.split(b"\0", 1)
            if (reply := json.loads(text)).get("id") == self.last_id:
                return reply["result"]

    def expect(self, path, words):
        """Opens that screen, and waits for it to show those words."""
        self.ask("Page.navigate", url=SITE + path)
        deadline = time.monotonic() + 60
        while True:
            reply = self.ask("Runtime.evaluate", expression="document.body?.innerText ?? ''")
            screen = " ".join(reply["result"]["value"].split())
            if words in screen:
                return
            assert time.monotonic() < deadline, f"{path} doesn't show {words!r}: {screen[:500]}"
            time.sleep(0.1)


@contextlib.contextmanager
def open_tab(person):
    with tempfile.TemporaryDirectory(ignore_cleanup_errors=True) as profile:
        # Chromium takes its orders on descriptor 3, and answers on 4.
        chromium = subprocess.Popen(
            ["sh", "-c", 'exec "$@" 3<&0 4>&1 >/dev/null 2>&1', "sh",
             os.environ.get("CHROME", "chromium"), "--headless", "--no-sandbox",
             "--remote-debugging-pipe", "--window-size=1280,800", f"--user-data-dir={profile}"],
            stdin=subprocess.PIPE, stdout=subprocess.PIPE, bufsize=0,
        )
        try:
            yield Tab(chromium, person)
        finally:
            chromium.terminate()
            chromium.wait()
