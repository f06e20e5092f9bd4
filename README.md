# Skein

A discussion board that remembers exactly which posts each member has read, while moderators split and merge the topics around them.

- **Members** write posts and mark the stretches that they've read: one post, a selection, or everything up to a post. The topic list shows their own unread counts, a strip of where those posts are, and a jump to the first. Every post has a link that follows it, and a search finds it wherever it has gone. "Find a topic" also goes by the titles of topics that have been merged away, unless they're hidden, and lists the combined topic.
- **Moderators** select posts and split them into a new topic or move them to another, and merge whole topics by date. A split or a merge shows the new numbering first, and everyone can read the history, and open an entry to see where its posts are now. Moderators can undo an entry there, after a preview, and can hide a past title, such as an abusive one.

**An entry that was saved before there was an Undo can't be undone,** since its posts weren't recorded. It says so in History. Nor can an undo itself be undone.

The store saves at most 64 MiB in one change. So a split, move, merge or undo is refused if its posts have more text than that, which takes some 1,700 posts of the greatest size.

Names that only look alike are still accepted, such as "Admin" with a Cyrillic first letter. So trust the badge, "Admin" or "Moderator", that's beside a post's author on a topic's page and in search results, and not the name. Members who joined before the present checks of invisible characters also keep their names, and one of those may read as someone else's.

There's no limit on posting, and no deleting a topic. So the only defense against spam is to disable the account, and remove its posts one at a time.

NOTES.md has the rules.

## Starting it

    ADMIN_EMAIL=you@example.com ADMIN_PASSWORD=… stet run --watch    # http://127.0.0.1:8081
    stet prove && stet test --scripts

That needs Node 22.15 or later, and two test scripts need Python 3. Anyone can join, with a code that's mailed to them, and `stet run` prints the mail. The board also starts with no settings, but then has no admin.

The admin makes people moderators on the People screen. Moderators can invite members and disable them. Admins can demote or disable each other.

An invitation that hasn't been accepted ends when its sender is disabled, or is given a role that couldn't have sent it. **Invitations that were saved before this rule don't end that way,** since nobody knows who sent them. So after upgrading, look for "invited" on the People screen, and delete any that you don't trust. Sending one again, or setting its role, makes you its sender.

One disabling or demotion deletes up to 20,000 invitations. Any more stay on the People screen, but let nobody in, and go before their sender is enabled or promoted. With some hundreds of thousands left, that step is refused for its size. slow/many_invitations.py tests this, and the gate doesn't run it.

## What's proved and what's tested

A topic's *address* is its link, which goes on working after a merge. An *entry* is one split, move, merge or undo in the history.

**Proved of every change,** and also checked before each is saved (src/rules.stet):
- A change that moves a post changes nobody's read marks, and only you can change yours.
- A post is never lost, and keeps its id, author and date. Nobody posts as another account. Only its author changes its words, though a moderator can remove them.
- Only a moderator or an admin moves posts, renames or merges a topic, or brings one back.
- No topic is given a title that has only spaces and invisible characters. Which characters those are is only tested (share/letters.stet).
- A post only moves along with a new entry in the history, which names the moderator and both topics. Both topics' counts of entries then go up, which is how the server spots a screen that's out of date. No entry is changed or removed, and nor is its record of what it moved. An older entry can't be given such a record.
- Only a moderator or an admin hides a title, and it then stays hidden. A change that hides one changes no entry, topic, address, post, name or read mark.
- When a topic is merged away, its address leads to where its posts went. After that, it only changes by following a later merge, or by an undo. Undoing a split counts as a merge. A merged topic only comes back by the first undo of its own merge, which only takes back addresses that led to it just before.
- A topic never comes back with one of its hidden titles.

**The board is always valid** (src/valid.stet). It's proved that a new board is, that every change keeps it so, and that the server only starts on saved data that is. Some of the proofs below rest on this.
- Every post is in a topic that exists, no topic is empty, and a merged topic leads to one that exists.
- Ids count up from 1 and none is used twice, so the order of posts' ids is the order in which they were saved.
- Only a post that exists is marked as read.

**Proved of what a member is shown:**
- In the list and on a topic's page, the unread count is the number of posts now in the topic that you haven't read. The jump is to the earliest of them, and the strip covers those posts and none that you've read (src/progress.stet).
- With no search, the list has every topic once. The Unread tab has just those with a post that you haven't read, with or without a search (src/topic_list.stet).
- A search of up to 60 words lists just the topics that have them all in one title: their own, or that of a topic which has been merged into them, unless it's hidden. It lists each once, and none that has been merged away.
- A row says Includes “Peas” exactly when its own title doesn't match. It names the matching topic that was started first, and never a hidden title.
- The board's unread total is the number of posts that you haven't read.
- A topic's pages have its title, and all of its posts between them, in order, each with its words, its date and your mark. A merged topic's address gives the combined topic.
- A post's number is its place in its topic, from 1 and with no gaps (src/numbering.stet). A quote and a search result give that same number, and the topic that it's in now.
- A post's link gives the topic that it's in now. Asking a topic for a post gives the page that has it, or says where it has gone.
- Each entry that's sent in History or a topic's own list has the kind, time, count, topics and titles that were saved, except that a hidden title is "(title hidden)". The notice at a merged topic's address hides it too, and an undo's preview doesn't offer it. That no other call sends it is only tested.
- An entry is sent as undone exactly when an undo names it. Opening one gives the first 100 posts that it recorded, each with its present topic and number.
- A post's badge is its author's present role, and a member's post gets none (src/badges.stet). That the page puts it on the right post is only tested.
- Nobody else's marks make any difference to a topic's page or its refusal, to a topic's counts, jump and strip, or to your total (src/privacy.stet).

**Proved of the calls that change things:**
- Marking is accepted exactly when all of the posts exist, and changes just their marks.
- "Read up to here" is accepted exactly when the topic is still there, and hasn't been rearranged since you saw it. It marks just the topic's unread posts up to that one, and returns them for Undo.
- A new topic is accepted exactly when its title shows.
- A split or a move is accepted exactly when some posts are chosen, all are still in the topic, one is left behind, and there's a title that shows or another topic to go to. Each takes just those posts, and changes only their topic.
- A merge is accepted exactly when two different topics are still there, and neither has been rearranged since the moderator saw it. It takes all of the first one's posts, and whatever led to that topic then leads to the combined one.
- A split, a move, a merge or an undo records just the posts that it moved, and a merge records the addresses that led to its source.
- An undo is accepted exactly when none of the reasons in NOTES.md applies, its posts were recorded, neither topic has been rearranged since the preview, and a returning topic has a title that it may use (src/undo_specs.stet). A preview is refused for the same reasons, and shows only posts that would go back.
- Undoing a move or a merge takes back just its posts, and the later answers to them that are in the same topic. Undoing a split takes back everything in the new topic. An undo changes no marks, and only the addresses and topics that NOTES.md describes.
- If the latest split, move or merge is undone with nothing in between, every post is as it was, every earlier address leads where it did, and no mark has changed (src/round_trips.stet). That such an undo is always accepted is only tested.
- A merge never gets a reply refused, and the reply lands in the topic that its address now leads to. A reply or a new topic adds one post, which its author has read.
- An edit or a removal changes one post, leaves it in its topic and changes no marks. Renaming changes one title. An edit or a renaming saves exactly the words that the browser sent.
- Hiding is accepted exactly when the entry exists and its topic doesn't have that title now. It hides just that title of that topic.

**Where the proofs stop.** They're about the server's functions, and calls that don't panic. They take Stet's store on trust, and that sign-in supplies the right user. The rules above also lean on these, which are only tested:
- **A merged topic keeps its last title,** through later merges and undos, and that's the one in its merge's entry. Finding it by that title, hiding the title and bringing the topic back all depend on this.
- **A reply remembers which post it answers,** even after an edit or a removal. A quote depends on this, and so does which answers an undo takes back.
- **The browser says which version of a topic you really saw.**

"Accepted" means that the call's own rules don't refuse it. It can still be refused for the caller's role, for a title or a post that's blank or too long, or for being over 64 MiB. That the checks of a valid board let every fair change through is only tested.

**Only tested:**
- Everything in the browser, accounts, when an invitation ends, and who may read what.
- The list's order and its division into pages. How a search's words are split, how case and accents are ignored, and that Merge and Move leave out merged titles. Which posts a search of posts finds.
- Which posts a preview has, their numbers there, and an undo's total. Which reason a refusal gives, and the notice that a split was undone.
- The moderator's name in the history, the titles and counts that are saved there, and which entries a list has. The author's name beside a post.
- When an edit, a removal or a renaming is accepted.
- Which names count as the same, and which have hidden characters. Every change is checked for both, and a test tries each character that's invisible in a title.

**Other checks and tests:**
- Read marks are private rows, which only their owner's calls and one check of the rules can open. For the routes that aren't proved to keep them secret, a test compares what others are sent with and without your marks. Nothing checks whether a reply's timing gives them away.
- Every undo of a merge checks that the addresses which it recorded are all still merged away.
- A plain model is compared with the server through random posts, edits, removals, marks, rearrangements, undos, renamings and hidings, with topics of several pages, stale screens, refused requests and searches of titles.
- Another model follows invitations through random changes of role, disablings and acceptances. One test rearranges at random under an open editor, on a desktop and a phone.
- Two more tests compare every route's replies, to see that nobody can tell what a hidden title was, and that a member can't tell who is disabled.
- A script reads links off the screen in Chromium, letter by letter, with marks of direction round them and in them (test/link_order.py).
- Other tests race, crash and restart the server, and start it on data from an earlier release (test/data/).

## Finding your way
src/ is the server, site/ is the page, and both use share/. Start with src/state.stet and src/marks.stet. A mark goes by a post's id, and neither counts nor numbers are saved, so moving a post changes just that post's row. The price is that showing a topic reads the ids of all its posts, and the list's Unread tab reads those of the whole board. A topic of 20,000 posts took 30 ms in test/large_board.py. Merging it took about 250 ms, and so did undoing that. A search of titles reads every one, including the merged topics', and took 25 ms with 3,000 of each. Each entry also saves the ids of the posts that it moved, for src/undoing.stet.

The page uses Stet's look, data table, pagination, selection, tabs, dialogs, menus, combobox, toasts and tooltips. The field in Move and Merge has the combobox's list under an input of its own, so that it can hold back Enter. The page leaves out the shortcuts widget, since it has no keys of its own, and MultiSelect, since posts are selected where they're read. The history, an entry's posts and search results are sentences with nothing to sort by, so they're plain lists and not data tables. The notice about an interrupted edit isn't a toast, since on a phone Stet's own quote of the typed words would cover one. People is the starter's screen.

## Putting it online
Stet's pages are experimental, and `stet doc KNOWN.pages` lists their known bugs.

Once a title has been hidden, a release from before that feature refuses the data. Don't force it to start, since it would show those titles again. Likewise, once anything has been rearranged, a release from before Undo refuses the data. Forcing it would lose the record of what each entry moved, and it can't read an undo's entry at all. And once anyone has been invited, a release from before senders were recorded refuses the data. Forcing it would forget who sent each invitation.

An edit that was left half written under a release from before edits followed their posts isn't put back in its editor. It's quoted at the foot of its topic, to copy.

If you've changed a saved type, run `stet accept` first. For a hosting service, run `stet release --verify --target x86_64-linux-gnu` and then `stet deploy docker`, which adds a Dockerfile and out/backup. Ship everything in out/, and give it these settings. `stet doc DEPLOY BACKUPS` has the rest.
- HOST=0.0.0.0 serves other machines, and PORT is 8080 by default. HOSTS lists the names that people call it by, separated by commas, such as notes.example.com or a router's nas.lan or nas.fritz.box. The server refuses any other, apart from an address or a local name such as localhost.
- STET_BEHIND_PROXY=https says that a proxy in front of it handles TLS. With no proxy, as on a local network, set it to `none`. Passwords and cookies then travel unencrypted.
- DATA is the folder that it saves in, which has to be on a disk that lasts. After the first start, set DATA_THERE=1, so that it won't start empty if that disk is missing. Back it up with `out/backup --from FOLDER --to NEW_FOLDER`, and never with cp.
- ADMIN_EMAIL and ADMIN_PASSWORD add an admin. Use an address that's yours, since its mail can reset the password. If no admin can sign in, a new address adds another.
- SMTP is the mail relay's HOST:PORT, and SMTP_LOGIN is user:password@HOST if it needs a login. MAIL_FROM is the sender's address, and SITE_URL is where a mail's links lead.
