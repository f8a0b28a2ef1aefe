"""What the scripts share: ways to write an act, to serve it, and to run the built program."""
import collections
import http.client
import json
import os
import socketserver
import subprocess
import sys
import threading
import time
from pathlib import Path

PROJECT = Path(__file__).resolve().parent.parent
SAMPLE = PROJECT / "sample"
sys.path.insert(0, str(SAMPLE))
import serve


def amend(act_id, section, change):
    return {"amend": {"act": act_id, "section": str(section), "change": change}}


def listen(handle):
    """Calls `handle(reader, writer)` for each connection, until the script ends. Returns host:port."""

    class Handler(socketserver.StreamRequestHandler):
        def handle(self):
            handle(self.rfile, self.wfile)

    server = serve.Server(("127.0.0.1", 0), Handler)
    threading.Thread(target=server.serve_forever, daemon=True).start()
    return f"127.0.0.1:{server.server_port}"


class Stall(bytes):
    """The start of a reply, after which the server stays silent and doesn't hang up."""


class Server:
    """A repository or a mirror, which keeps its connections open.

    If `failure(act_id, attempt)` gives bytes, it sends those in place of its reply, and hangs up.
    """

    def __init__(self, laws=(), failure=lambda act_id, attempt: None):
        self.acts = {}
        self.asked_at = collections.defaultdict(list)
        self.failure = failure
        for law in laws:
            self.publish(law, [{"text": "Pay 10."}])
        self.url = f"http://{listen(self._handle)}"

    def publish(self, act_id, contents, amended_by=(), effective="2010-01-01"):
        """The sections are numbered from 1, and `amends` lists their targets."""
        targets = [content["amend"]["act"] for content in contents if "amend" in content]
        self.acts[act_id] = json.dumps({
            "id": act_id,
            "title": act_id,
            "effective": effective,
            "amends": list(dict.fromkeys(targets)),
            "amended_by": list(amended_by),
            "sections": {str(number): content for number, content in enumerate(contents, 1)},
        })

    def _handle(self, reader, writer):
        while line := reader.readline():
            act_id = Path(line.split()[1].decode()).stem
            http.client.parse_headers(reader)
            self.asked_at[act_id].append(time.monotonic())
            if (reply := self.failure(act_id, len(self.asked_at[act_id]))) is not None:
                writer.write(reply)
                if isinstance(reply, Stall):
                    reader.read()
                return

            body = self.acts.get(act_id, "")
            status = "200 OK" if body else "404 Not Found"
            writer.write(f"HTTP/1.1 {status}\r\nContent-Length: {len(body)}\r\n\r\n{body}".encode())


def serve_sample(max_delay):
    """Starts the sample's own server, and returns its address."""
    serve.start(SAMPLE / "repository", int(os.environ["PORT"]), max_delay)
    return os.environ["URL"]


def run_program(license_file, out, repository, *options, timeout=120, **how):
    command = [os.environ["PROGRAM"], license_file, "--repository", repository, "-o", out, *options]
    return subprocess.run(command, capture_output=True, text=True, timeout=timeout, **how)


def deliver(out, laws, repository, *options, **how):
    """Runs the program on Ann's license for the laws, as of 2022-01-01."""
    Path(f"{out}.json").write_text(json.dumps({"customer": "Ann", "as_of": "2022-01-01", "laws": laws}))
    return run_program(f"{out}.json", out, repository, *options, **how)


def summary(delivered, withheld=0):
    return f"As of 2022-01-01: {delivered} delivered, {withheld} withheld.\n"


def files_in(out):
    return {str(path.relative_to(out)): path.read_bytes().decode() for path in Path(out).rglob("*") if path.is_file()}
