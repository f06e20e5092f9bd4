# Skein

A discussion board that remembers exactly which posts each member has read, while moderators split and merge the topics around them.

- **Members** write posts and mark the stretches that they've read: one post, a selection, or everything up to a post. The topic list shows their own unread counts, a strip of where those posts are, and a jump to the first. Every post has a link that follows it, and a search finds it wherever it has gone.
- **Moderators** select posts and split them into a new topic or move them to another, and merge whole topics by date. A split or a merge shows the new numbering first, and everyone can read the history.

NOTES.md has the rules, and the questions that the brief left open.

## Starting it

    ADMIN_EMAIL=you@example.com ADMIN_PASSWORD=… stet run --watch    # http://127.0.0.1:8081
    stet prove && stet test --scripts

That needs Node 22.15 or later, and one test script needs Python 3. Anyone can join, with a code that's mailed to them, and `stet run` prints the mail. The board also starts with no settings, but then has no admin.

The admin makes people moderators on the People screen. Moderators can invite members and disable them. Admins can demote or disable each other.

## What's proved and what's tested

**Proved for every mutation,** and also checked on each change (src/rules.stet):
- A change that moves a post changes nobody's read marks, and only you can change yours.
- A post is never lost, and keeps its id, author and date. Nobody posts as another account. Only its author changes its words, though a moderator can remove them.
- Only a moderator or an admin moves posts, or renames or merges a topic. No entry in the history is changed or removed.
- When a topic is merged away, its address leads to where its posts went.

**Proved of the function that does it:**
- A topic's unread count is the number of posts now in it that you haven't read, and the jump is to the earliest of them (src/marks.stet, src/progress.stet).
- Marking posts changes just those posts.
- A split or a move takes just the posts that it's given, and a merge takes all of the topic's. Whatever led to a merged topic then leads to the combined one (src/rearrange.stet).
- A merge never gets a reply refused, and the reply lands in the topic that its address now leads to (src/posts.stet).

**Checked on each change, but not proved:** every post is in a topic that exists, no topic is empty, and a merged topic leads to one that exists.

**Only tested:** that the queries and mutations pass those functions the right things, the numbers beside posts, that the order of ids is the order of writing, the board's unread total, search, who may read what, and everything about the page. Read marks are private rows, which only their owner's calls can open, and a test compares what others are sent with and without your marks. Other tests compare the server with a plain model, and race, crash and restart it. The proofs take Stet's store on trust.

## Finding your way
src/ is the server, site/ is the page, and both use share/. Start with src/state.stet and src/marks.stet. A mark goes by a post's id, and neither counts nor numbers are saved, so moving a post changes just that post's row. The price is that showing a topic reads the ids of all its posts, and the list's Unread tab reads those of the whole board. A topic of 20,000 posts took 30 ms in test/large_board.py.

The page uses Stet's look, data table, pagination, selection, tabs, dialogs, menus, combobox, toasts and tooltips. It leaves out the shortcuts widget, since it has no keys of its own, and MultiSelect, since posts are selected where they're read. The history and search results are sentences with nothing to sort by, so they're plain lists and not data tables. People is the starter's screen.

## Putting it online
Stet's pages are experimental, and `stet doc KNOWN.pages` lists their known bugs.

If you've changed a saved type, run `stet accept` first. For a hosting service, run `stet release --verify --target x86_64-linux-gnu` and then `stet deploy docker`, which adds a Dockerfile and out/backup. Ship everything in out/, and give it these settings. `stet doc DEPLOY BACKUPS` has the rest.
- HOST=0.0.0.0 serves other machines, and PORT is 8080 by default. HOSTS lists the names that people call it by, separated by commas, such as notes.example.com or a router's nas.lan or nas.fritz.box. The server refuses any other, apart from an address or a local name such as localhost.
- STET_BEHIND_PROXY=https says that a proxy in front of it handles TLS. With no proxy, as on a local network, set it to `none`. Passwords and cookies then travel unencrypted.
- DATA is the folder that it saves in, which has to be on a disk that lasts. After the first start, set DATA_THERE=1, so that it won't start empty if that disk is missing. Back it up with `out/backup --from FOLDER --to NEW_FOLDER`, and never with cp.
- ADMIN_EMAIL and ADMIN_PASSWORD add an admin. Use an address that's yours, since its mail can reset the password. If no admin can sign in, a new address adds another.
- SMTP is the mail relay's HOST:PORT, and SMTP_LOGIN is user:password@HOST if it needs a login. MAIL_FROM is the sender's address, and SITE_URL is where a mail's links lead.
