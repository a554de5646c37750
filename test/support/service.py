"""Starts the program that $PROGRAM names, on $PORT and $DATABASE_URL, and calls it as the admin."""
import contextlib
import json
import os
import secrets
import subprocess
import time
import urllib.error
import urllib.request

TOKEN = secrets.token_hex(16)


def call(method, path, body=None):
    request = urllib.request.Request(
        f"http://127.0.0.1:{os.environ['PORT']}{path}",
        method=method,
        data=None if body is None else json.dumps(body, separators=(",", ":")).encode(),
        headers={"authorization": f"Bearer {TOKEN}", "content-type": "application/json"},
    )
    with urllib.request.urlopen(request, timeout=600) as reply:
        return None if reply.status == 204 else json.load(reply)


def measure(method, path, body=None):
    """Returns the seconds that a call took, and its reply."""
    began = time.monotonic()
    reply = call(method, path, body)
    return time.monotonic() - began, reply


def timed(method, path, body=None):
    seconds, reply = measure(method, path, body)
    print(f"{seconds:6.2f} s  {method} {path}", flush=True)
    return reply


@contextlib.contextmanager
def running():
    server = subprocess.Popen([os.environ["PROGRAM"]], env={**os.environ, "ADMIN_TOKEN": TOKEN})
    try:
        deadline = time.monotonic() + 60
        while True:
            try:
                call("GET", "/events")
                break
            except urllib.error.URLError:
                assert server.poll() is None and time.monotonic() < deadline, "it didn't start"
                time.sleep(0.1)
        yield
    finally:
        server.terminate()
        server.wait()
