"""Runs the built server for a script, and calls it as the page would."""
import contextlib
import json
import os
import subprocess
import time
import urllib.request
import uuid

URL = os.environ["URL"]


class Client:
    def __init__(self):
        self.cookie = ""

    def call(self, path, **arguments):
        headers = {
            "Content-Type": "application/json",
            "Cookie": self.cookie,
            "Idempotency-Key": str(uuid.uuid4()),
        }
        request = urllib.request.Request(f"{URL}/_calls/{path}", json.dumps(arguments).encode(), headers)
        with urllib.request.urlopen(request, timeout=30) as reply:
            self.cookie = reply.headers.get("Set-Cookie", self.cookie).split(";")[0]
            return json.loads(reply.read() or "null")


def signed_in(login):
    client = Client()
    client.call("account/sign_in", email=f"{login}@example.com", password="a-long-password")
    return client


def wait_for_server():
    for _ in range(300):
        try:
            return urllib.request.urlopen(f"{URL}/healthz", timeout=5).close()
        except OSError:
            time.sleep(0.1)
    raise SystemExit("The server didn't start.")


@contextlib.contextmanager
def running():
    server = subprocess.Popen([os.environ["PROGRAM"]], stderr=subprocess.DEVNULL)
    try:
        wait_for_server()
        yield
    finally:
        server.terminate()
        server.wait()
