#!/usr/bin/env -S python3 -B
"""Runs the built program with a mirror, on a repository that fails in ways that need real sockets."""
import resource
import socket
import time
from concurrent.futures import ThreadPoolExecutor
from pathlib import Path

from harness import Server, Stall, deliver, files_in, listen, serve_sample

OK = b"HTTP/1.1 200 OK\r\n"
CHUNKED = OK + b"Transfer-Encoding: chunked\r\n\r\n"

# What the repository sends for each law, before it hangs up.
DOWN = {
    "no-reply": b"",
    "cut-headers": OK + b"Content-Le",
    "cut-body": OK + b"Content-Length: 99\r\n\r\n{",
    "cut-chunk": CHUNKED + b"99\r\n{",
    "stalled-body": Stall(OK + b"Content-Length: 99\r\n\r\n{"),
    "cut-503": b"HTTP/1.1 503 Down\r\nContent-Length: 99\r\n\r\n<",
}
NOT_DOWN = {
    "cut-403": b"HTTP/1.1 403 Forbidden\r\nContent-Length: 99\r\n\r\n<",
    "cut-404": b"HTTP/1.1 404 Not Found\r\nContent-Length: 99\r\n\r\n<",
    "redirect": b"HTTP/1.1 302 Found\r\nLocation: /sign-in\r\nContent-Length: 0\r\n\r\n",
    "no-length": OK + b"\r\nSign in",
    "bad-chunk": CHUNKED + b"Sign in\r\n",
    "huge": OK + b"Content-Length: 900000000000000\r\n\r\n{",
}
# What a server sends when it's asked for a TLS handshake, before it hangs up.
REFUSALS = {
    "access-denied": b"\x15\x03\x03\x00\x02\x02\x31",
    "no-cipher": b"\x15\x03\x03\x00\x02\x02\x28",
    "unrecognized-name": b"\x15\x03\x03\x00\x02\x02\x70",
    "hang-up": b"",
}
MANY = [f"law-{i}" for i in range(2000)]

mirror = Server([*DOWN, *NOT_DOWN, *REFUSALS, "harbor", *MANY])
failing = Server(failure=lambda law, _: {**DOWN, **NOT_DOWN}.get(law, b""))
MIRROR = ["--mirror", mirror.url]


def answering(reply, delay=0):
    """Starts a server that sends the reply whatever it's sent, and returns its host:port."""

    def answer(reader, writer):
        reader.read1()
        time.sleep(delay)
        writer.write(reply)

    return listen(answer)


def check_down(name, laws, repository, *options):
    run = deliver(name, laws, repository, *MIRROR, *options)
    usual = deliver(f"{name}-usual", laws, mirror.url)
    assert (run.returncode, run.stdout) == (0, usual.stdout), run
    lines = [f"statutes: {law} came from the mirror" for law in laws]
    assert sorted(run.stderr.splitlines()) == sorted(lines), run
    assert files_in(name) == files_in(f"{name}-usual"), name


def check_not_down(law, repository, options=MIRROR):
    run = deliver(law, [law], repository, *options)
    assert run.returncode == 3 and "mirror" not in run.stderr and not Path(law).exists(), run

    # The runtime adds a warning of its own about a failed handshake.
    lines = [line for line in run.stderr.splitlines() if "Tls.connect was rejected" not in line]
    assert len(lines) == 1 and lines[0].startswith(f"statutes: can't fetch {law}: "), run


def check_out_of_files():
    slow = f"http://{answering(b'', delay=30)}".replace("127.0.0.1", "localhost")
    run = deliver("few-files", MANY[:300], slow, *MIRROR, "--jobs", "300",
                  preexec_fn=lambda: resource.setrlimit(resource.RLIMIT_NOFILE, (256, 256)))
    assert run.returncode == 3 and "mirror" not in run.stderr, run


check_down("down", list(DOWN), failing.url, "--timeout", "2s")
for law in NOT_DOWN:
    check_not_down(law, failing.url)
check_not_down("huge", failing.url, options=[])
check_down("many", MANY, failing.url, "--jobs", "400")

check_not_down("harbor", serve_sample(max_delay=0).replace("http:", "https:"))
refusing = [f"HTTPS://{answering(refusal)}" for refusal in REFUSALS.values()]
with ThreadPoolExecutor() as pool:
    list(pool.map(check_not_down, REFUSALS, refusing))
with socket.socket() as not_listening:
    not_listening.bind(("127.0.0.1", 0))
    check_down("absent", MANY[:3], f"https://127.0.0.1:{not_listening.getsockname()[1]}")
check_out_of_files()
