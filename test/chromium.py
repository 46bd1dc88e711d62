"""Drives the built site in Chromium, for the scripts that need what a page test can't do."""
import contextlib
import functools
import http.server
import json
import os
import shutil
import subprocess
import tempfile
import threading
import time


class QuietHandler(http.server.SimpleHTTPRequestHandler):
    def log_message(self, *_):
        pass


class Browser:
    def __init__(self, process, address):
        self.process, self.address, self.last_id = process, address, 0

    def send(self, method, session=None, **params):
        """Sends a DevTools command, and returns its result."""
        self.last_id += 1
        message = {"id": self.last_id, "method": method, "params": params}
        if session:
            message["sessionId"] = session
        self.process.stdin.write(json.dumps(message).encode() + b"\0")
        self.process.stdin.flush()
        while (reply := self.receive()).get("id") != self.last_id:
            pass
        if "error" in reply:
            raise RuntimeError(f"{method}: {reply['error']}")
        return reply["result"]

    def receive(self):
        message = bytearray()
        while (byte := self.process.stdout.read(1)) != b"\0":
            if not byte:
                raise RuntimeError("Chromium has stopped")
            message += byte
        return json.loads(message)


class Tab:
    def __init__(self, browser, game=None, width=1280, height=900):
        """Opens the page, with this game saved if there is one. The beetles are kept still."""
        self.browser = browser
        self.target = browser.send("Target.createTarget", url="about:blank")["targetId"]
        self.session = browser.send("Target.attachToTarget", targetId=self.target, flatten=True)["sessionId"]
        self.send("Emulation.setDeviceMetricsOverride", width=width, height=height, deviceScaleFactor=1, mobile=False)
        self.set_media({})
        self.send("Page.enable")
        if game:
            save = f"localStorage.setItem('beetle-serials', {json.dumps(json.dumps(game))})"
            self.send("Page.addScriptToEvaluateOnNewDocument", source=save)
        self.send("Page.navigate", url=browser.address)
        self.wait_for("document.querySelector('.cabinet') != null")

    def send(self, method, **params):
        return self.browser.send(method, self.session, **params)

    def set_media(self, features):
        features = {"prefers-reduced-motion": "reduce", **features}
        self.send("Emulation.setEmulatedMedia", features=[{"name": n, "value": v} for n, v in features.items()])

    def run(self, script):
        reply = self.send("Runtime.evaluate", expression=script, returnByValue=True, awaitPromise=True)
        if "exceptionDetails" in reply:
            raise RuntimeError(f"{script}: {reply['result'].get('description')}")
        return reply["result"].get("value")

    def becomes_true(self, condition, seconds):
        deadline = time.monotonic() + seconds
        while time.monotonic() < deadline:
            if self.run(condition):
                return True
            time.sleep(0.2)
        return self.run(condition)

    def wait_for(self, condition):
        if not self.becomes_true(condition, seconds=60):
            raise RuntimeError(f"it never became true that {condition}")

    def click(self, label):
        button = f"""[...document.querySelectorAll('button')]
            .find(button => (button.ariaLabel ?? button.textContent) == {json.dumps(label)})"""
        self.wait_for(f"{button} != null")
        self.run(f"{button}.click()")
        self.wait_for_frames()

    def press(self, key):
        for event in ["keyDown", "keyUp"]:
            self.send("Input.dispatchKeyEvent", type=event, key=key, code=key)

    def take_screenshot(self):
        """Leaves a picture of the window in the page's `screenshot`, which is a canvas's context."""
        self.wait_for_frames()
        self.wait_for("document.getAnimations().every(animation => animation.playState != 'running')")
        png = self.send("Page.captureScreenshot")["data"]
        self.run(f"""(async () => {{
            const picture = await createImageBitmap(new Blob([Uint8Array.from(atob('{png}'), c => c.charCodeAt(0))]))
            window.screenshot = new OffscreenCanvas(picture.width, picture.height).getContext('2d', {{willReadFrequently: true}})
            screenshot.drawImage(picture, 0, 0)
        }})()""")

    def wait_for_frames(self):
        self.run("new Promise(done => requestAnimationFrame(() => requestAnimationFrame(done)))")


@contextlib.contextmanager
def open_browser(*flags):
    program = os.environ.get("CHROME_PATH") or os.environ.get("CHROME") or shutil.which("chromium")
    handler = functools.partial(QuietHandler, directory=os.environ["SITE"])
    with (
        http.server.ThreadingHTTPServer(("127.0.0.1", 0), handler) as server,
        tempfile.TemporaryDirectory(ignore_cleanup_errors=True) as profile,
    ):
        threading.Thread(target=server.serve_forever, daemon=True).start()
        command = [program, "--headless", "--no-sandbox", "--remote-debugging-pipe", f"--user-data-dir={profile}"]

        # Chromium reads its commands from descriptor 3, and answers on 4.
        process = subprocess.Popen(
            ["sh", "-c", 'exec "$@" 3<&0 4>&1 </dev/null >/dev/null 2>&1', "sh", *command, *flags],
            stdin=subprocess.PIPE,
            stdout=subprocess.PIPE,
        )
        try:
            yield Browser(process, f"http://127.0.0.1:{server.server_port}/")
        finally:
            process.terminate()
            process.wait()
            server.shutdown()


def record(outer, inner):
    return {
        "outer": {"count": outer[0], "thickness": outer[1]},
        "inner": {"count": inner[0], "thickness": inner[1]},
    }


FOUNDERS = [
    record((10, 172), (7, 208)),
    record((9, 157), (5, 150)),
    record((5, 200), (9, 194)),
    record((9, 141), (6, 175)),
]

BROOD = [
    record((9, 164), (9, 188)),
    record((10, 156), (10, 232)),
    record((10, 200), (10, 200)),
    record((9, 170), (9, 202)),
    record((3, 140), (3, 140)),
    record((10, 172), (7, 208)),
]

# A game that's new but for its six larvae.
WITH_LARVAE = {
    "stet_version": 2,
    "cabinet": [{"id": at, "record": founder} for at, founder in enumerate(FOUNDERS)],
    "larvae": {"mother": 0, "father": 1, "records": BROOD},
    "next_id": 4,
}
