"""What each script needs: Chromium, the built site on a local port, and a scratch folder."""
import functools
import http.server
import os
import pathlib
import signal
import sys
import tempfile
import threading

from . import chromium


class Files(http.server.SimpleHTTPRequestHandler):
    def log_message(self, *_):
        pass


def run(main):
    """Calls main(program, address, folder), and fails if it returns any problems."""
    program = chromium.find()
    if not program:
        pathlib.Path(os.environ["SKIP_FILE"]).write_text("It needs Chromium.")
        return

    signal.signal(signal.SIGALRM, lambda *_: sys.exit("It ran out of time."))
    signal.alarm(300)
    files = functools.partial(Files, directory=os.environ["SITE"])
    server = http.server.ThreadingHTTPServer(("127.0.0.1", 0), files)
    threading.Thread(target=server.serve_forever, daemon=True).start()
    with tempfile.TemporaryDirectory(ignore_cleanup_errors=True) as scratch:
        problems = main(program, f"http://127.0.0.1:{server.server_port}", pathlib.Path(scratch))

    if problems:
        sys.exit("\n".join(problems))
