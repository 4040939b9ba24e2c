"""Drives the built site in Chromium, for what Stet's page tests can't set up."""
import contextlib
import functools
import http.server
import json
import os
import shutil
import subprocess
import tempfile
import threading
import time


class QuietFiles(http.server.SimpleHTTPRequestHandler):
    def log_message(self, *_):
        pass


@contextlib.contextmanager
def open_browser():
    """Serves $SITE on the loopback address, and gives a browser with nothing saved."""
    files = functools.partial(QuietFiles, directory=os.environ["SITE"])
    with (
        http.server.ThreadingHTTPServer(("127.0.0.1", 0), files) as server,
        tempfile.TemporaryDirectory(ignore_cleanup_errors=True) as profile,
    ):
        threading.Thread(target=server.serve_forever, daemon=True).start()
        command = [os.environ.get("CHROME_PATH") or shutil.which("chromium"), "--headless"]
        command += ["--remote-debugging-pipe", f"--user-data-dir={profile}"]
        if os.getuid() == 0:
            command.append("--no-sandbox")  # Chromium has none for root.

        # Chromium reads its commands from descriptor 3, and answers on 4.
        with subprocess.Popen(
            ["sh", "-c", 'exec "$@" 3<&0 4>&1 >/dev/null 2>&1', "sh", *command],
            stdin=subprocess.PIPE,
            stdout=subprocess.PIPE,
        ) as process:
            try:
                yield Browser(process, f"http://127.0.0.1:{server.server_port}")
            finally:
                process.terminate()
                server.shutdown()


class Browser:
    def __init__(self, process, origin):
        self.process, self.origin = process, origin
        self.calls, self.unread = 0, b""

    def call(self, method, session=None, **params):
        self.calls += 1
        request = {"id": self.calls, "method": method, "params": params}
        if session:
            request["sessionId"] = session
        self.process.stdin.write(json.dumps(request).encode() + b"\0")
        self.process.stdin.flush()
        while (reply := self.next_message()).get("id") != self.calls:
            pass
        if "error" in reply:
            raise RuntimeError(f"{method}: {reply['error']}")
        return reply["result"]

    def next_message(self):
        while b"\0" not in self.unread:
            more = self.process.stdout.read1()
            assert more, "Chromium has stopped"
            self.unread += more
        message, self.unread = self.unread.split(b"\0", 1)
        return json.loads(message)

    def open_tab(self, address):
        target = self.call("Target.createTarget", url="about:blank")["targetId"]
        tab = Tab(self, self.call("Target.attachToTarget", targetId=target, flatten=True)["sessionId"])
        tab.resize(1280, 800)
        tab.visit(address)
        return tab


class Tab:
    def __init__(self, browser, session):
        self.browser, self.session = browser, session

    def call(self, method, **params):
        return self.browser.call(method, self.session, **params)

    def run(self, script):
        reply = self.call("Runtime.evaluate", expression=script, returnByValue=True, awaitPromise=True)
        assert "exceptionDetails" not in reply, reply
        return reply["result"].get("value")

    def wait_for(self, condition):
        deadline = time.monotonic() + 20
        while time.monotonic() < deadline:
            # The page may be between two documents.
            with contextlib.suppress(RuntimeError):
                if self.run(f"!!({condition})"):
                    return
            time.sleep(0.05)
        raise AssertionError(f"never came true: {condition}")

    def resize(self, width, height):
        self.call("Emulation.setDeviceMetricsOverride", width=width, height=height, deviceScaleFactor=1, mobile=False)

    def visit(self, address):
        self.call("Page.navigate", url=self.browser.origin + address)
        self.wait_for("document.querySelector('#cup-title, :root:is(svg)')")

    def click(self, *labels):
        for label in labels:
            button = f"""[...document.querySelectorAll('button')]
                .find(it => (it.ariaLabel ?? it.innerText.trim()) == {json.dumps(label)})"""
            self.wait_for(button)
            self.run(f"{button}.click()")

    def texts(self, selector):
        return self.run(f"[...document.querySelectorAll({json.dumps(selector)})].map(it => it.innerText)")
