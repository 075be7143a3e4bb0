#!/usr/bin/env python3
"""Checks that the built page leaves the browser its shortcuts, wherever the focus is.

A page test can't see whether a press was held back from the browser. So this serves the site with
keys/probe.js added, opens it in Chromium, and waits for the probe to post what it found wrong.
"""
import http.server
import json
import os
import queue
import shutil
import signal
import subprocess
import sys
import tempfile
import threading
from pathlib import Path

SITE = Path(os.environ["SITE"])
PROBE = Path(__file__).parent / "keys" / "probe.js"
CHROMIUM = os.environ.get("CHROME_PATH") or shutil.which("chromium")
reports = queue.Queue()


class Site(http.server.SimpleHTTPRequestHandler):
    def __init__(self, *args):
        super().__init__(*args, directory=SITE)

    def do_GET(self):
        if self.path == "/probe.js":
            self.reply("text/javascript", PROBE.read_bytes())
        elif self.path.split("?")[0] == "/":
            tag = b'<script type="module" src="/probe.js"></script></head>'
            self.reply("text/html", (SITE / "index.html").read_bytes().replace(b"</head>", tag))
        else:
            super().do_GET()

    def do_POST(self):
        report = json.loads(self.rfile.read(int(self.headers["Content-Length"])))
        self.reply("text/plain", b"")
        reports.put(report)

    def reply(self, kind, body):
        self.send_response(200)
        self.send_header("Content-Type", kind)
        self.end_headers()
        self.wfile.write(body)

    def log_message(self, *args):
        pass


def faults_at(url):
    with tempfile.TemporaryDirectory(ignore_cleanup_errors=True) as profile:
        command = [CHROMIUM, "--headless", "--disable-background-networking"]
        # The same setting tells the page tests that Chromium's sandbox can't start here.
        if os.environ.get("STET_NO_BROWSER_SANDBOX"):
            command.append("--no-sandbox")
        command += [f"--user-data-dir={profile}", url]
        browser = subprocess.Popen(command, stderr=subprocess.DEVNULL, start_new_session=True)
        try:
            return reports.get(timeout=120)
        except queue.Empty:
            return [f"{url} sent no report"]
        finally:
            os.killpg(browser.pid, signal.SIGKILL)
            browser.wait()


if not CHROMIUM:
    sys.exit("Chromium isn't on the PATH, and CHROME_PATH isn't set.")

server = http.server.ThreadingHTTPServer(("127.0.0.1", 0), Site)
threading.Thread(target=server.serve_forever, daemon=True).start()
home = f"http://127.0.0.1:{server.server_port}/"
faults = faults_at(home) + faults_at(home + "?day=2024-02-28")
sys.exit("\n".join(faults) or 0)
