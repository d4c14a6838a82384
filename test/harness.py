"""Starts the built server and calls it, for the scripts here and in slow/.

The server's path is in PROGRAM, and its port is in PORT.
"""
import contextlib
import http.client
import itertools
import json
import os
import string
import subprocess
import time

MANAGER = {"name": "meral", "password": "a long password"}
MEDIA = ["broadcast", "pay_tv", "streaming", "home_video", "in_flight"]


@contextlib.contextmanager
def running_server():
    """Waits until the server is ready, and kills it at the end of the block."""
    settings = {"MANAGER_NAME": MANAGER["name"], "MANAGER_PASSWORD": MANAGER["password"]}
    server = subprocess.Popen(
        [os.environ["PROGRAM"]], env=os.environ | settings, stdout=subprocess.PIPE
    )
    try:
        assert server.stdout.readline(), "the server didn't start"
        yield
    finally:
        server.kill()
        server.wait()


class Client:
    """Someone who is logged in. `seconds` is how long the server took over their last request."""

    def __init__(self, login):
        self.headers = {"content-type": "application/json"}
        token = self.call("POST", "/login", login, expect=200)["token"]
        self.headers["authorization"] = f"Bearer {token}"

    def send(self, method, path, body=None):
        began = time.monotonic()
        connection = http.client.HTTPConnection("127.0.0.1", int(os.environ["PORT"]), timeout=60)
        connection.request(method, path, body and json.dumps(body), self.headers)
        response = connection.getresponse()
        reply = response.read()
        self.seconds = time.monotonic() - began
        return response.status, reply

    def call(self, method, path, body=None, expect=None):
        """Returns the reply's JSON. Its status has to be `expect`, or by default any success."""
        status, reply = self.send(method, path, body)
        assert status == expect if expect else status < 300, (method, path, status, reply)
        return json.loads(reply) if status != 204 else None

    def add_drama(self, title):
        """Returns the new drama's path."""
        return "/dramas/" + self.call("POST", "/dramas", {"title": title}, expect=201)["id"]

    def accepted_codes(self, drama):
        """Returns every territory and every language that the drama's report accepts."""

        def accepted(letters, query):
            path = f"{drama}/availability?medium=streaming&{query}="
            codes = map("".join, itertools.product(letters, repeat=2))
            return [code for code in codes if self.send("GET", path + code)[0] == 200]

        return (
            accepted(string.ascii_uppercase, "language=all&territory"),
            accepted(string.ascii_lowercase, "territory=all&language"),
        )
