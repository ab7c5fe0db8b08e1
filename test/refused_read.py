#!/usr/bin/env python3
"""Opens the built site in a browser that won't read its batches, which a page test can't do."""
import http.server
import os
import re
import shutil
import subprocess
import tempfile
import threading

SITE = os.environ["SITE"]
CHROMIUM = os.environ.get("CHROME_PATH") or shutil.which("chromium")
REFUSE = 'IDBFactory.prototype.open = () => { throw new DOMException("", "UnknownError") }'


class Handler(http.server.SimpleHTTPRequestHandler):
    def __init__(self, *args):
        super().__init__(*args, directory=SITE)

    def log_message(self, *args):
        pass

    def reply(self, content_type, text):
        self.send_response(200)
        self.send_header("Content-Type", content_type)
        self.end_headers()
        self.wfile.write(text.encode())

    def do_GET(self):
        if self.path == "/refuse.js":
            self.reply("text/javascript", REFUSE)
        elif os.path.isfile(self.translate_path(self.path)):
            super().do_GET()
        else:
            with open(f"{SITE}/index.html", encoding="utf-8") as index:
                page = index.read().replace("</head>", '<script src="/refuse.js"></script></head>')
            self.reply("text/html", page)


server = http.server.ThreadingHTTPServer(("127.0.0.1", 0), Handler)
threading.Thread(target=server.serve_forever, daemon=True).start()


def shown(address):
    with tempfile.TemporaryDirectory(ignore_cleanup_errors=True) as profile:
        page = subprocess.run(
            [CHROMIUM, "--headless", "--no-sandbox", f"--user-data-dir={profile}", "--dump-dom",
             "--virtual-time-budget=5000", f"http://127.0.0.1:{server.server_port}{address}"],
            capture_output=True, check=True, encoding="utf-8", timeout=120,
        ).stdout
    return " ".join(re.sub("<[^>]*>", " ", re.search("<main.*</main>", page, re.S)[0]).split())


for address in ["/", "/load/1", "/batches/1", "/records", "/records/1", "/machines"]:
    text = shown(address)
    assert "can’t read the saved batches" in text, (address, text)
    for guess in ["Free", "New here?", "no batches yet", "deleted", "Start the batch"]:
        assert guess not in text, (address, text)
