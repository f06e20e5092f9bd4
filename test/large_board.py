#!/usr/bin/env python3
"""Runs the built server on the longest posts and on two long topics, and prints how long it takes.

Set POSTS for a larger board than the gate uses.
"""
import os
from concurrent.futures import ThreadPoolExecutor

from served import serving

POSTS = int(os.environ.get("POSTS", 2000))


def show(topic):
    return timed("topic_page/show", id=topic, page=1)


def rearrange_long_topics():
    beans, peas = (call("topics/start", title=title, body="First") for title in ["Beans", "Peas"])
    with ThreadPoolExecutor(16) as pool:
        topics = [beans, peas] * (POSTS // 2 - 1)
        list(pool.map(lambda topic: call("posts/reply", id=topic, body="More " * 60), topics))

    unread, lifted = range(1, POSTS + 1, 3), range(2, POSTS + 1, 2)
    timed("reading/mark", posts=list(unread), is_read=False)
    plan = {"source": show(peas)["arrangement"], "target": show(beans)["arrangement"]}
    timed("moderation/merge", seen=plan)
    assert show(peas)["post_ids"] == list(range(1, POSTS + 1))

    slugs = timed("moderation/split", source=beans, posts=list(lifted), title="Slugs")
    assert show(slugs)["progress"]["unread_count"] == len(set(unread) & set(lifted))
    assert show(beans)["progress"]["unread_count"] == len(set(unread) - set(lifted))
    assert timed("topic_list/unread_total") == len(unread)
    assert len(timed("badges/of_posts", posts=list(range(1, POSTS + 1)))) == POSTS


def undo_latest(topic, total):
    entry_id = call("history/of_topic", id=topic)[0]["id"]
    assert len(timed("history/open", id=entry_id)["posts"]) == 100
    preview = timed("undoing/preview", id=entry_id)["ready"]
    assert (preview["total"], len(preview["posts"])) == (total, 100)
    timed("undoing/undo", seen=preview["plan"], title=None)


def undo_long_rearrangements():
    """Two topics have 20,000 posts each, written turn about, and every third post is read."""
    beans, peas = (call("topics/start", title=title, body="First") for title in ["Beans", "Peas"])
    with ThreadPoolExecutor(16) as pool:
        list(pool.map(lambda topic: call("posts/reply", id=topic, body="More"), [beans, peas] * 19_999))

    def pages():
        return [(page["id"], page["post_ids"], page["progress"]) for page in map(show, [beans, peas])]

    posts = sorted(show(beans)["post_ids"] + show(peas)["post_ids"])
    call("reading/mark", posts=posts, is_read=False)
    call("reading/mark", posts=posts[2::3], is_read=True)
    before = pages()
    plan = {"source": show(peas)["arrangement"], "target": show(beans)["arrangement"]}
    timed("moderation/merge", seen=plan)
    undo_latest(beans, 20_000)
    assert pages() == before

    lifted = before[0][1][1:]
    timed("moderation/split", source=beans, posts=lifted, title="Slugs")
    undo_latest(beans, len(lifted))
    timed("moderation/move", source=beans, posts=lifted, target_id=peas)
    undo_latest(beans, len(lifted))
    assert pages() == before
    timed("history/of_board")


def search_past_the_longest_posts():
    longest = "🧶" * 10_000
    topic = call("topics/start", title="🧶" * 120, body="needle")
    for _ in range(110):
        call("posts/reply", id=topic, body=longest)
    assert show(topic)["posts"][39]["body"] == longest

    # That's more text than one search reads, so it takes two to get back to the needle.
    first = timed("search/find", text="needle")
    assert first["hits"] == []
    assert len(timed("search/find", text="needle", before=first["next"])["hits"]) == 1


def hide_the_longest_title():
    title, unseen = "🧶" * 120, "\u3164" * 119 + "a"
    topic = call("topics/start", title=title, body="First")
    for _ in range(200):
        post = call("posts/reply", id=topic, body="🧶" * 10_000)
        call("moderation/split", source=topic, posts=[post], title=unseen)
    assert len(timed("badges/of_posts", posts=[post] * 200_000)) == 1

    timed("moderation/rename", id=topic, change={"was": title, "now": unseen})
    timed("moderation/hide_title", entry=call("history/of_topic", id=topic)[0]["id"], side="source")
    entries = timed("history/of_board")["moves"]
    assert [entry["source"]["title"] for entry in entries] == ["(title hidden)"] * 50


def search_many_long_titles():
    title = "".join(chr(0x4E00 + i) for i in range(120))
    with ThreadPoolExecutor(16) as pool:
        list(pool.map(lambda _: call("topics/start", title=title, body="First"), range(3000)))

    fragments = [title[start:end] for start in range(120) for end in range(start + 1, 121)]
    for words, total in [(fragments[:60], 3000), (fragments, 0)]:
        assert timed("topic_list/list", query={"search": " ".join(words)})["total"] == total


def search_many_merged_titles():
    """One topic has had many merged into it, and only the last has all 60 of the words."""
    letters = [chr(0x5E00 + i) for i in range(120)]
    near_miss, title = "".join(letters[:119]), "".join(letters)
    beans = call("topics/start", title="Beans", body="First")
    for merged in [near_miss] * (POSTS // 4 - 1) + [title]:
        source = call("topics/start", title=merged, body="First")
        plan = {side: call("topic_page/show", id=topic, page=1)["arrangement"]
                for side, topic in [("source", source), ("target", beans)]}
        call("moderation/merge", seen=plan)

    query = {"search": " ".join(letters[60:])}
    rows = timed("topic_list/list", query=query, by_merged_titles=True)["rows"]
    assert [(row["id"], row["includes"]) for row in rows] == [(beans, title)]
    assert timed("topic_list/list", query=query)["total"] == 0
    timed("topic_list/list", query={}, by_merged_titles=True)


with serving() as admin:
    call, timed = admin.call, admin.timed
    rearrange_long_topics()
    search_past_the_longest_posts()
    hide_the_longest_title()
    search_many_long_titles()
    search_many_merged_titles()
    undo_long_rearrangements()
