"""Runs the built server for the scripts beside this file, which isn't a script itself."""
import json
import os
import subprocess
import time
import urllib.error
import urllib.request

OFFICER = {"name": "olga", "password": "a long password"}


class Server:
    """Use this in a `with`, which starts the server, logs its officer in, and kills it at the end."""

    def __enter__(self):
        self.token = None
        self.slowest = {}  # In seconds, by route.
        self.start()
        try:
            self.token = self.call("POST", "/login", OFFICER)["token"]
        except BaseException:
            self.kill()
            raise
        return self

    def __exit__(self, *_):
        self.kill()
        for route, seconds in self.slowest.items():
            print(f"{seconds:6.2f} s  {route}")

    def start(self, **settings):
        settings |= {"OFFICER_NAME": OFFICER["name"], "OFFICER_PASSWORD": OFFICER["password"]}
        self.process = subprocess.Popen(
            [os.environ["PROGRAM"]], env=os.environ | settings, stdout=subprocess.PIPE
        )
        assert self.process.stdout.readline(), "the server didn't start"

    def stop(self):
        self.process.terminate()
        assert self.process.wait(30) == 0, "the server didn't stop cleanly"

    def kill(self):
        self.process.kill()
        self.process.wait()

    def call(self, method, path, body=None, status=200):
        headers = {"content-type": "application/json"}
        if self.token:
            headers["authorization"] = f"Bearer {self.token}"
        data = None if body is None else json.dumps(body).encode()
        request = urllib.request.Request(os.environ["URL"] + path, data, headers, method=method)
        sent = time.monotonic()
        try:
            reply = urllib.request.urlopen(request, timeout=60)
        except urllib.error.HTTPError as refusal:
            reply = refusal
        answer = json.load(reply)
        route = f"{method} {path.split('?')[0].rsplit('/', 1)[1]} {reply.status}"
        self.slowest[route] = max(self.slowest.get(route, 0), time.monotonic() - sent)
        assert reply.status == status, (method, path, reply.status, answer)
        return answer
