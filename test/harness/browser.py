"""Serves the built site, and drives a headless Chromium by its DevTools protocol."""
import contextlib
import http.server
import json
import os
import pathlib
import shutil
import signal
import subprocess
import tempfile
import threading

SITE = os.environ["SITE"]
CHROMIUM = os.environ.get("CHROME_PATH") or shutil.which("chromium")
TESTS = pathlib.Path(__file__).parent.parent


class Handler(http.server.SimpleHTTPRequestHandler):
    def __init__(self, *args):
        super().__init__(*args, directory=SITE)

    def log_message(self, *args):
        pass

    def do_GET(self):
        if not os.path.isfile(self.translate_path(self.path)):
            self.path = "/index.html"
        super().do_GET()


class Tab:
    def __init__(self, browser, origin):
        self.browser, self.origin, self.session = browser, origin, {}
        self.last_id, self.unread = 0, b""
        target = self.call("Target.createTarget", url="about:blank")
        self.session = self.call("Target.attachToTarget", flatten=True, **target)

    def call(self, method, **params):
        self.last_id += 1
        request = {"id": self.last_id, "method": method, "params": params, **self.session}
        self.browser.stdin.write(json.dumps(request).encode() + b"\0")
        self.browser.stdin.flush()
        while (reply := self.receive()).get("id") != self.last_id:
            pass
        assert "error" not in reply, reply
        return reply["result"]

    def receive(self):
        while b"\0" not in self.unread:
            more = self.browser.stdout.read1()
            assert more, "Chromium has ended"
            self.unread += more
        message, self.unread = self.unread.split(b"\0", 1)
        return json.loads(message)

    def visit(self, address):
        self.call("Page.navigate", url=self.origin + address)

    def run(self, function, *args):
        """Calls one of the page's functions, waits for it to finish, and returns its result."""
        call = f"{function}(...{json.dumps(args)})"
        reply = self.call("Runtime.evaluate", expression=call, awaitPromise=True)
        assert "exceptionDetails" not in reply, reply
        return reply["result"].get("value")


@contextlib.contextmanager
def open_tab(script):
    """Gives a tab in a new browser, which is ended after five minutes at most.

    page.js and then `script`, which is a path in test/, run before each page.
    """
    server = http.server.ThreadingHTTPServer(("127.0.0.1", 0), Handler)
    threading.Thread(target=server.serve_forever, daemon=True).start()
    with tempfile.TemporaryDirectory(ignore_cleanup_errors=True) as profile:
        # Chromium reads its requests from descriptor 3, and replies on 4.
        browser = subprocess.Popen(
            ["sh", "-c", 'exec "$@" 3<&0 4>&1 </dev/null >/dev/null 2>&1', "sh", CHROMIUM,
             "--headless", "--no-sandbox", f"--user-data-dir={profile}", "--lang=en-US",
             "--autoplay-policy=no-user-gesture-required", "--mute-audio",
             "--remote-debugging-pipe"],
            stdin=subprocess.PIPE, stdout=subprocess.PIPE, start_new_session=True,
            env={**os.environ, "TZ": "UTC"},
        )
        deadline = threading.Timer(300, os.killpg, [browser.pid, signal.SIGKILL])
        deadline.start()
        try:
            tab = Tab(browser, f"http://127.0.0.1:{server.server_port}")
            tab.call("Page.enable")
            for path in ["harness/page.js", script]:
                source = (TESTS / path).read_text(encoding="utf-8")
                tab.call("Page.addScriptToEvaluateOnNewDocument", source=source)
            yield tab
        finally:
            deadline.cancel()
            os.killpg(browser.pid, signal.SIGKILL)
            browser.wait()
