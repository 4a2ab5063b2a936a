"""Serves the built site, and runs a script's checks on it in Chromium."""
import functools
import http.server
import os
import shutil
import sys
import tempfile
import threading

from .chromium import Chromium


class Site(http.server.SimpleHTTPRequestHandler):
    def translate_path(self, path):
        found = super().translate_path(path)
        return found if os.path.isfile(found) else super().translate_path("/index.html")

    def log_message(self, *_):
        pass


def expect(is_true, message):
    if not is_true:
        sys.exit(message)


def run_checks(checks, mode="--headless"):
    """Each check is given the same tab, and the site's address."""
    program = os.environ.get("CHROME_PATH") or os.environ.get("CHROME") or shutil.which("chromium")
    server = http.server.ThreadingHTTPServer(("127.0.0.1", 0), functools.partial(Site, directory=os.environ["SITE"]))
    threading.Thread(target=server.serve_forever, daemon=True).start()
    with tempfile.TemporaryDirectory(ignore_cleanup_errors=True) as profile:
        tab = Chromium(program, profile, mode)
        try:
            for check in checks:
                check(tab, f"http://127.0.0.1:{server.server_port}")
        finally:
            tab.process.terminate()
            tab.process.wait()
