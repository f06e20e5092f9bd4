"""Starts the built server and signs in to it, for the scripts here and in slow/."""
import contextlib
import http.client
import json
import os
import subprocess
import threading
import time

PORT = int(os.environ["PORT"])
URL = f"http://127.0.0.1:{PORT}"
PASSWORD = "a-long-password"
this_thread = threading.local()


@contextlib.contextmanager
def serving(**settings):
    """Runs PROGRAM in the current folder until the block ends, and gives its admin, signed in."""
    settings |= {"ADMIN_EMAIL": "admin@example.com", "ADMIN_PASSWORD": PASSWORD}
    with open("server.log", "w") as log:
        server = subprocess.Popen([os.environ["PROGRAM"]], env=os.environ | settings, stderr=log)
        try:
            wait_until(is_serving)
            yield signed_in("admin")
        finally:
            server.terminate()
            server.wait()


def wait_until(is_ready):
    deadline = time.monotonic() + 60
    while not is_ready():
        assert time.monotonic() < deadline, "Gave up waiting."
        time.sleep(0.05)


def is_serving():
    try:
        return request("GET", "/healthz").status == 200
    except OSError:
        return False


def request(method, path, body=None, headers={}):
    """Each thread reuses a connection, unless it has been idle so long that it may be closed."""
    if time.monotonic() > getattr(this_thread, "reuse_until", 0):
        this_thread.connection = http.client.HTTPConnection("127.0.0.1", PORT, timeout=60)
    this_thread.connection.request(method, path, body, headers)
    reply = this_thread.connection.getresponse()
    reply.body = reply.read()
    this_thread.reuse_until = time.monotonic() + 1
    return reply


class Client:
    """Calls the server as the page would. With no cookies, it's a visitor."""

    def __init__(self, cookies=()):
        self.cookies = cookies

    def post(self, route, **arguments):
        """Returns the whole reply, even if it's a refusal."""
        headers = {"content-type": "application/json", "origin": URL, "cookie": "; ".join(self.cookies)}
        return request("POST", f"/_calls/{route}", json.dumps(arguments), headers)

    def call(self, route, **arguments):
        reply = self.post(route, **arguments)
        assert reply.status == 200, f"{route}: {reply.status} {reply.body[:300]}"
        return json.loads(reply.body or "null")

    def timed(self, route, **arguments):
        start = time.monotonic()
        result = self.call(route, **arguments)
        print(f"{route}: {(time.monotonic() - start) * 1000:.0f} ms")
        return result


def signed_in(name):
    reply = Client().post("account/sign_in", email=f"{name}@example.com", password=PASSWORD)
    assert reply.status == 200, reply.body
    return Client([cookie.split(";")[0] for cookie in reply.headers.get_all("set-cookie")])
