#!/usr/bin/env -S python3 -B
"""Counts the attempts that the built program makes, where that depends on real connections."""
from concurrent.futures import ThreadPoolExecutor

from harness import Server, deliver, listen, summary

LAWS = [f"law-{i}" for i in range(2000)]


def check_long_run_of_failures():
    unavailable = b"HTTP/1.1 503 Down\r\nContent-Length: 0\r\nConnection: close\r\n\r\n"
    failing = set(LAWS[::3])
    server = Server(LAWS, lambda law, attempt: unavailable if law in failing and attempt == 1 else None)
    run = deliver("long", LAWS, server.url, timeout=200)
    assert (run.returncode, run.stdout) == (0, summary(2000)), run
    assert sum(map(len, server.asked_at.values())) == 2667


def check_reused_connection():
    server = Server(LAWS, lambda law, _: b"" if law == "law-1" else None)
    run = deliver("reused", LAWS[:2], server.url, "--jobs", "1")
    assert run.returncode == 3 and len(server.asked_at["law-1"]) == 4, (run, server.asked_at)


def check_wait_after_broken_reply():
    broken = b"HTTP/1.1 503 Down\r\nRetry-After: 3\r\nContent-Length: 99\r\n\r\n<"
    server = Server(LAWS, lambda _, attempt: broken if attempt == 1 else None)
    run = deliver("broken", LAWS[:1], server.url)
    first, second = server.asked_at["law-0"]
    assert run.returncode == 0 and second - first >= 3, (run, server.asked_at)


def check_stalled_handshakes():
    connections = []

    def stay_silent(reader, _writer):
        connections.append(reader)
        reader.read()

    options = ["--mirror", Server(LAWS).url, "--jobs", "40", "--timeout", "3s"]
    run = deliver("stalled", LAWS[:40], f"https://{listen(stay_silent)}", *options)
    assert run.returncode == 0 and len(connections) == 4 * 40, (len(connections), run)


checks = [
    check_long_run_of_failures,
    check_reused_connection,
    check_wait_after_broken_reply,
    check_stalled_handshakes,
]
with ThreadPoolExecutor() as pool:
    results = [pool.submit(check) for check in checks]
failures = [(check.__name__, result.exception()) for check, result in zip(checks, results) if result.exception()]
assert not failures, failures
