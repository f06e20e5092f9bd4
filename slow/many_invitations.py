#!/usr/bin/env python3
"""Has an admin send more invitations than one change could delete, and then takes away her powers.

It takes about five minutes. Run it in an empty folder, with the built server in PROGRAM and a free
port in PORT.
"""
import email
import email.policy
import http.client
import json
import os
import queue
import socketserver
import subprocess
import threading
import time
from concurrent.futures import ThreadPoolExecutor

COUNT = int(os.environ.get("COUNT", 250_000))
PORT, PASSWORD = int(os.environ["PORT"]), "a-long-password"
codes, this_thread = queue.Queue(), threading.local()


class Relay(socketserver.StreamRequestHandler):
    """Takes any mail, and keeps the code in its link."""

    def handle(self):
        self.wfile.write(b"220 ready\r\n")
        for line in self.rfile:
            if line.startswith(b"DATA"):
                self.wfile.write(b"354 go on\r\n")
                text = b"".join(iter(lambda: self.rfile.readline() or b".\r\n", b".\r\n"))
                body = email.message_from_bytes(text, policy=email.policy.default).get_content()
                codes.put(body.partition("\n")[0].partition("#")[2].strip())
            self.wfile.write(b"250 ok\r\n")
            if line.startswith(b"DATA"):
                return


def call(cookie, route, **arguments):
    if not hasattr(this_thread, "connection"):
        this_thread.connection = http.client.HTTPConnection("127.0.0.1", PORT, timeout=60)
    connection = this_thread.connection
    headers = {"content-type": "application/json", "origin": f"http://127.0.0.1:{PORT}"}
    connection.request("POST", f"/_calls/{route}", json.dumps(arguments), headers | cookie)
    reply = connection.getresponse()
    reply.body = reply.read()
    return reply


def sign_in(name):
    for _ in range(300):
        try:
            reply = call({}, "account/sign_in", email=f"{name}@example.com", password=PASSWORD)
            cookies = reply.headers.get_all("set-cookie")
            return {"cookie": "; ".join(cookie.split(";")[0] for cookie in cookies)}
        except ConnectionRefusedError:
            this_thread.connection.close()
            time.sleep(0.1)
    raise SystemExit("The server didn't start.")


def invite(sender, name, login):
    reply = call(sender, "people/invite", name=name, email=f"{login}@example.com", role="admin")
    assert reply.status == 200, reply.body


def is_let_in(code):
    return call({}, "reset/set_password", code=code, password=PASSWORD).status == 200


def flood_and_remove():
    admin = sign_in("admin")
    invite(admin, "eve", "eve")
    assert is_let_in(codes.get(timeout=30))
    eve = sign_in("eve")
    [eve_id] = [it["id"] for it in json.loads(call(admin, "people/list").body) if it["name"] == "eve"]
    invite(eve, "Hal", "hal")
    hal = codes.get(timeout=30)
    relay.shutdown()  # The other mail can wait.
    relay.server_close()
    with ThreadPoolExecutor(16) as pool:
        list(pool.map(lambda i: invite(eve, "🧶" * 90 + str(i), f"guest{i}"), range(COUNT)))

    this_thread.connection.close()  # It has been idle too long.
    for route, change in [("set_role", {"role": "moderator"}), ("set_disabled", {"is_disabled": True})]:
        start = time.monotonic()
        reply = call(admin, f"people/{route}", id=eve_id, **change)
        print(f"{route}: {(time.monotonic() - start) * 1000:.0f} ms")
        assert reply.status == 200, reply.body
        assert not is_let_in(hal)

    # These may be refused for their size, but mustn't bring an invitation back.
    call(admin, "people/set_disabled", id=eve_id, is_disabled=False)
    call(admin, "people/set_role", id=eve_id, role="admin")
    assert not is_let_in(hal)


relay = socketserver.ThreadingTCPServer(("127.0.0.1", 0), Relay)
relay.daemon_threads = True
threading.Thread(target=relay.serve_forever, daemon=True).start()
settings = {
    "ADMIN_EMAIL": "admin@example.com", "ADMIN_PASSWORD": PASSWORD, "MAIL_FROM": "app@example.com",
    "SMTP": f"127.0.0.1:{relay.server_address[1]}", "SITE_URL": "https://app.example",
}
with open("server.log", "w") as log:
    server = subprocess.Popen([os.environ["PROGRAM"]], env=os.environ | settings, stderr=log)
    try:
        flood_and_remove()
    finally:
        server.terminate()
        server.wait()
