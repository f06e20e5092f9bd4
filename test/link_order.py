#!/usr/bin/env python3
"""Posts addresses on the built server, and reads their links off the screen in Chromium.

A scene can't do this, since it can't ask where each letter is drawn. It's skipped if Chromium
doesn't start.
"""
import json
import os
import random
import shutil
import subprocess

from served import URL, serving, wait_until


class Tab:
    """One tab, driven by Chromium's DevTools protocol, which reads pipe 3 and writes pipe 4."""

    def __init__(self):
        program = os.environ.get("CHROME_PATH") or shutil.which("chromium") or "google-chrome"
        flags = ["--headless", "--remote-debugging-pipe", "--user-data-dir=profile"]
        if os.environ.get("STET_NO_BROWSER_SANDBOX"):
            flags.append("--no-sandbox")
        self.process = subprocess.Popen(
            ["sh", "-c", 'exec "$@" 3<&0 4>&1 >chromium.log 2>&1', "sh", program, *flags],
            stdin=subprocess.PIPE, stdout=subprocess.PIPE)
        self.session, self.unread = {}, b""
        target = self.send("Target.createTarget", url="about:blank")
        self.session = self.send("Target.attachToTarget", flatten=True, **target)

    def send(self, method, **params):
        request = {"id": 1, "method": method, "params": params, **self.session}
        os.write(self.process.stdin.fileno(), json.dumps(request).encode() + b"\0")
        while True:
            while b"\0" not in self.unread:
                if not (more := self.process.stdout.read1()):
                    raise BrokenPipeError("Chromium has gone.")
                self.unread += more
            message, self.unread = self.unread.split(b"\0", 1)
            if "id" in (reply := json.loads(message)):
                return reply["result"]

    def run(self, code):
        reply = self.send("Runtime.evaluate", expression=code, awaitPromise=True, returnByValue=True)
        assert "exceptionDetails" not in reply, reply
        return reply["result"].get("value")

    def visit(self, path, selector):
        self.send("Page.navigate", url=URL + path)
        wait_until(lambda: self.run(
            f"location.href == '{URL + path}' && !!document.querySelector('{selector}')"))

    def act_as(self, client):
        for cookie in client.cookies:
            name, value = cookie.split("=", 1)
            self.send("Network.setCookie", name=name, value=value, url=URL)


# For each post and each of its links, the letters that take up room, line by line from the left.
READ_POSTS = """
function read(element) {
  const letters = [], nodes = document.createTreeWalker(element, NodeFilter.SHOW_TEXT)
  while (nodes.nextNode()) {
    let at = 0
    for (const letter of nodes.currentNode.data) {
      const range = new Range()
      range.setStart(nodes.currentNode, at)
      range.setEnd(nodes.currentNode, at += letter.length)
      const box = [...range.getClientRects()].find(box => box.width > 0)
      if (box) letters.push({letter, box})
    }
  }
  letters.sort((a, b) => Math.abs(a.box.y - b.box.y) > 12 ? a.box.y - b.box.y : a.box.x - b.box.x)
  return letters.map(it => it.letter).join('')
}
[...document.querySelectorAll('.post .body')].map(body => ({
  text: body.textContent,
  reads: read(body),
  links: [...body.querySelectorAll('a')].map(a => ({href: a.getAttribute('href'), reads: read(a)})),
}))
"""


def read_posts(bodies, width=1280):
    tab.send("Emulation.setDeviceMetricsOverride",
             width=width, height=800, deviceScaleFactor=1, mobile=False)
    posts = []
    for start in range(0, len(bodies), 40):
        topic = admin.call("topics/start", title="Links", body=bodies[start])
        for body in bodies[start + 1:start + 40]:
            admin.call("posts/reply", id=topic, body=body)
        tab.visit(f"/t/{topic}", ".post .body")
        posts += tab.run(READ_POSTS)
    assert [post["text"] for post in posts] == bodies
    return posts


def expect_honest(posts):
    lies = [(post["text"], link["reads"]) for post in posts for link in post["links"]
            if link["reads"] != link["href"]]
    assert not lies, f"{len(lies)} links in {len(posts)} posts read wrongly, such as {lies[0]!a}"


DISGUISED = "evil.example/#/elpmaxe.knab//:sptth"
ORDINARY = "https://a.example/p/3"


def read_a_disguised_link_and_an_ordinary_one():
    expect_honest(read_posts([
        body for mark in "\u202e\u2067\u200f"
        for body in [f"Pay at {mark}http://{DISGUISED}", f"Pay at http://{mark}{DISGUISED}"]]))

    [post] = read_posts([f"ראו {ORDINARY} בבקשה"])
    assert post["links"] == [{"href": ORDINARY, "reads": ORDINARY}]
    assert post["reads"] == f"{'בבקשה'[::-1]} {ORDINARY} {'ראו'[::-1]}"


MARKS = "\u200e\u200f\u061c\u202a\u202b\u202c\u202d\u202e\u2066\u2067\u2068\u2069"
UNSEEN = "\u00ad\u034f\u200b\u200d\u2060\u3164\ufe0f\ufeff\ufffc\U000e0041"

# Past 125 levels of direction a browser ignores any more, even those that would set a link apart.
OPENINGS = ["", "Pay at ", "ראו ", "انظر ", "12 ", *MARKS, "\u202e" * 130, "\u2067" * 61 + "\u202e" * 9]


def read_links_among_anything():
    dice = random.Random(1)

    def some(pieces, most):
        return "".join(dice.choices(pieces, k=dice.randint(0, most)))

    # Whatever is round an ordinary address, it's a link.
    addresses = [ORDINARY, "http://10.0.0.1:81/2/?a=(3)", f"http://{DISGUISED}"]
    cases = [(opening + some(OPENINGS, 1), address)
             for opening in OPENINGS for address in addresses]
    bodies = [f"{before}{address}{some(MARKS + '.', 2)} {some(OPENINGS, 2)}" for before, address in cases]
    for width in [1280, 320]:
        posts = read_posts(bodies, width)
        expect_honest(posts)
        assert [[link["href"] for link in post["links"]] for post in posts] == [[it] for _, it in cases]

    # Whatever is in one, it reads as its address or isn't a link.
    parts = ["evil", "bank", ".", "/", "12", "3", "#", "אב", "ג", "ب", "٣", "\u200f"]
    posts = read_posts(
        [f"{some(OPENINGS, 2)}http://{some(parts, 2)}a.example/{some(parts, 6)}" for _ in range(120)]
        + [f"{ORDINARY[:at]}{unseen}{ORDINARY[at:]}" for unseen in MARKS + UNSEEN for at in [8, 9, 20]])
    expect_honest(posts)
    assert sum(len(post["links"]) for post in posts) > 30


try:
    tab = Tab()
except BrokenPipeError:
    with open(os.environ["SKIP_FILE"], "w") as skip:
        skip.write("Chromium didn't start.")
    raise SystemExit

try:
    with serving() as admin:
        tab.act_as(admin)
        read_links_among_anything()
        read_a_disguised_link_and_an_ordinary_one()
finally:
    tab.process.terminate()
    tab.process.wait()
