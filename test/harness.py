"""Starts and calls the built server, for the scripts in this folder."""
import http.client
import json
import os
import subprocess
import time

PASSWORD = "a long password"
token = ""


class Server:
    """Runs for the length of a `with` block, with the admin logged in."""

    def __enter__(self):
        self.start()
        try:
            log_in()
        except BaseException:
            self.kill()
            raise
        return self

    def __exit__(self, *_):
        self.kill()

    def start(self):
        settings = dict(os.environ, ADMIN_NAME="admin", ADMIN_PASSWORD=PASSWORD)
        self.process = subprocess.Popen([os.environ["PROGRAM"]], env=settings, stdout=subprocess.PIPE)
        assert self.process.stdout.readline(), "the server didn't start"

    def kill(self):
        self.process.kill()
        self.process.wait()

    def kill_and_restart(self):
        self.kill()
        self.start()

    def stop_cleanly(self):
        self.process.terminate()
        assert self.process.wait(30) == 0, "the server didn't stop cleanly"


def call(method, path, body=None, status=200, if_match=None):
    connection = http.client.HTTPConnection("127.0.0.1", int(os.environ["PORT"]), timeout=60)
    headers = {"content-type": "application/json"}
    if token:
        headers["authorization"] = f"Bearer {token}"
    if if_match:
        headers["if-match"] = if_match
    sent = body and json.dumps(body, ensure_ascii=False, separators=(",", ":")).encode()
    began = time.monotonic()
    connection.request(method, path, sent, headers)
    reply = connection.getresponse()
    text = reply.read()
    connection.close()
    if (took := time.monotonic() - began) > 0.1:
        print(f"{took:.2f} s, {len(text)} bytes: {method} {path}")
    assert reply.status == status, (method, path, reply.status, text[:300])
    return json.loads(text) if text else None


def log_in():
    global token
    token = call("POST", "/login", {"name": "admin", "password": PASSWORD})["token"]
