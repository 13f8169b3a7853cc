"""Drives Chromium in real time, through its debugging pipe."""
import itertools
import json
import os
import subprocess
import time

# Chromium takes its commands on descriptor 3, and answers on 4.
START = """exec "${CHROME:-chromium}" --headless --no-sandbox --no-proxy-server --lang=en-US
    --enable-features=NetworkServiceInProcess2 --user-data-dir=profile --remote-debugging-pipe
    3<&0 4>&1 >/dev/null 2>&1""".replace("\n", "")


class Chromium:
    def __enter__(self):
        self.process = subprocess.Popen(
            START, shell=True, stdin=subprocess.PIPE, stdout=subprocess.PIPE, env=os.environ | {"TZ": "UTC"}
        )
        self.numbers, self.unread = itertools.count(), b""
        return self

    def __exit__(self, *_):
        self.send("Browser.close")
        self.process.wait()

    def send(self, method, session=None, **params):
        command = {"id": next(self.numbers), "method": method, "params": params}
        self.process.stdin.write(json.dumps(command | ({"sessionId": session} if session else {})).encode() + b"\0")
        self.process.stdin.flush()
        while (message := self.next_message()).get("id") != command["id"]:
            pass
        assert "error" not in message, message
        return message["result"]

    def next_message(self):
        while b"\0" not in self.unread:
            more = self.process.stdout.read1()
            assert more, "Chromium has stopped."
            self.unread += more
        message, self.unread = self.unread.split(b"\0", 1)
        return json.loads(message)


class Tab:
    """A screen on a device of its own, which is signed in with these cookies."""

    def __init__(self, chromium, url, cookies):
        device = chromium.send("Target.createBrowserContext")
        target = chromium.send("Target.createTarget", url="about:blank", **device)
        self.chromium = chromium
        self.session = chromium.send("Target.attachToTarget", flatten=True, **target)["sessionId"]
        self.send("Emulation.setFocusEmulationEnabled", enabled=True)
        for cookie in cookies:
            self.send("Network.setCookie", url=url, name=cookie.name, value=cookie.value)
        self.send("Page.navigate", url=url)

    def send(self, method, **params):
        return self.chromium.send(method, self.session, **params)

    def run(self, script):
        return self.send("Runtime.evaluate", expression=script, returnByValue=True)["result"].get("value")

    def block(self, *urls):
        self.send("Network.enable")
        self.send("Network.setBlockedURLs", urls=urls)

    def screen(self):
        return self.run("document.body?.innerText") or ""

    def paper(self):
        self.send("Emulation.setEmulatedMedia", media="print")
        self.run("dispatchEvent(new Event('beforeprint'))")
        text = self.run("document.querySelector('main').innerText")
        self.run("dispatchEvent(new Event('afterprint'))")
        self.send("Emulation.setEmulatedMedia", media="")
        return text


def wait_until(seconds, is_done):
    deadline = time.monotonic() + seconds
    while not is_done():
        assert time.monotonic() < deadline, f"It didn't happen within {seconds} s."
        time.sleep(0.5)
