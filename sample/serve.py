"""A slow repository to try the command on: python3 serve.py FOLDER PORT MAX_DELAY_SECONDS

Each reply comes after a random delay. It serves only this machine, and stops after ten minutes.
"""
import functools
import http.server
import random
import sys
import threading
import time


class Server(http.server.ThreadingHTTPServer):
    request_queue_size = 1024


def start(folder, port, max_delay):
    """Serves the folder in the background, until this process ends."""

    class Handler(http.server.SimpleHTTPRequestHandler):
        def do_GET(self):
            time.sleep(random.uniform(0, max_delay))
            super().do_GET()

        def log_message(self, *_):
            pass

    server = Server(("127.0.0.1", port), functools.partial(Handler, directory=folder))
    threading.Thread(target=server.serve_forever, daemon=True).start()


if __name__ == "__main__":
    start(sys.argv[1], int(sys.argv[2]), float(sys.argv[3]))
    time.sleep(600)
