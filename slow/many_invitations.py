#!/usr/bin/env python3
"""Has an admin send more invitations than one change could delete, and then takes away her powers.

It takes about five minutes. Run it in an empty folder, with the built server in PROGRAM and a free
port in PORT.
"""
import email
import email.policy
import os
import queue
import socketserver
import sys
import threading
from concurrent.futures import ThreadPoolExecutor

sys.path.append(os.path.join(os.path.dirname(__file__), "../test"))
from served import PASSWORD, Client, serving, signed_in

COUNT = int(os.environ.get("COUNT", 250_000))
codes = queue.Queue()


class Relay(socketserver.StreamRequestHandler):
    """Takes any mail, and keeps the code in its link."""

    def handle(self):
        self.wfile.write(b"220 ready\r\n")
        for line in self.rfile:
            if line.startswith(b"DATA"):
                self.wfile.write(b"354 go on\r\n")
                text = b"".join(iter(lambda: self.rfile.readline() or b".\r\n", b".\r\n"))
                body = email.message_from_bytes(text, policy=email.policy.default).get_content()
                codes.put(body.partition("\n")[0].partition("#")[2].strip())
            self.wfile.write(b"250 ok\r\n")
            if line.startswith(b"DATA"):
                return


def invite(sender, name, login):
    sender.call("people/invite", name=name, email=f"{login}@example.com", role="admin")


def is_let_in(code):
    return Client().post("reset/set_password", code=code, password=PASSWORD).status == 200


def flood_and_remove(admin):
    invite(admin, "eve", "eve")
    assert is_let_in(codes.get(timeout=30))
    eve = signed_in("eve")
    [eve_id] = [it["id"] for it in admin.call("people/list") if it["name"] == "eve"]
    invite(eve, "Hal", "hal")
    hal = codes.get(timeout=30)
    relay.shutdown()  # The other mail can wait.
    relay.server_close()
    with ThreadPoolExecutor(16) as pool:
        list(pool.map(lambda i: invite(eve, "🧶" * 90 + str(i), f"guest{i}"), range(COUNT)))

    for route, change in [("set_role", {"role": "moderator"}), ("set_disabled", {"is_disabled": True})]:
        admin.timed(f"people/{route}", id=eve_id, **change)
        assert not is_let_in(hal)

    # These may be refused for their size, but mustn't bring an invitation back.
    admin.post("people/set_disabled", id=eve_id, is_disabled=False)
    admin.post("people/set_role", id=eve_id, role="admin")
    assert not is_let_in(hal)


relay = socketserver.ThreadingTCPServer(("127.0.0.1", 0), Relay)
relay.daemon_threads = True
threading.Thread(target=relay.serve_forever, daemon=True).start()
with serving(SMTP=f"127.0.0.1:{relay.server_address[1]}", MAIL_FROM="app@example.com",
             SITE_URL="https://app.example") as admin:
    flood_and_remove(admin)
