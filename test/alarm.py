#!/usr/bin/env python3
"""Runs alarm/listen.js in the built site, since a page test can't hear it or see its wake lock."""
import http.server
import os
import pathlib
import queue
import shutil
import signal
import subprocess
import tempfile
import threading

SITE = os.environ["SITE"]
CHROMIUM = os.environ.get("CHROME_PATH") or shutil.which("chromium")
SCRIPT = (pathlib.Path(__file__).parent / "alarm" / "listen.js").read_text(encoding="utf-8")
verdicts = queue.Queue()


class Handler(http.server.SimpleHTTPRequestHandler):
    def __init__(self, *args):
        super().__init__(*args, directory=SITE)

    def log_message(self, *args):
        pass

    def reply(self, content_type, text):
        self.send_response(200)
        self.send_header("Content-Type", f"{content_type}; charset=utf-8")
        self.end_headers()
        self.wfile.write(text.encode())

    def do_GET(self):
        if self.path == "/listen.js":
            self.reply("text/javascript", SCRIPT)
        elif os.path.isfile(self.translate_path(self.path)):
            super().do_GET()
        else:
            with open(f"{SITE}/index.html", encoding="utf-8") as index:
                page = index.read().replace("</head>", '<script src="/listen.js"></script></head>')
            self.reply("text/html", page)

    def do_POST(self):
        verdict = self.rfile.read(int(self.headers["Content-Length"])).decode()
        self.reply("text/plain", "")
        verdicts.put(verdict)


server = http.server.ThreadingHTTPServer(("127.0.0.1", 0), Handler)
threading.Thread(target=server.serve_forever, daemon=True).start()

with tempfile.TemporaryDirectory(ignore_cleanup_errors=True) as profile:
    browser = subprocess.Popen(
        [CHROMIUM, "--headless", "--no-sandbox", f"--user-data-dir={profile}", "--lang=en-US",
         "--autoplay-policy=no-user-gesture-required", "--mute-audio", "--remote-debugging-port=0",
         f"http://127.0.0.1:{server.server_port}/load/1"],
        stdout=subprocess.DEVNULL, stderr=subprocess.DEVNULL, start_new_session=True,
    )
    try:
        verdict = verdicts.get(timeout=240)
    finally:
        os.killpg(browser.pid, signal.SIGKILL)
        browser.wait()

assert verdict == "passed", verdict
