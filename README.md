# Skein

Skein is a discussion board for groups whose long conversations wander. Moderators can split a topic, or weave two together by date, and nobody loses track of what they've read.

- **Members** write posts, and mark the ones that they've read, however scattered those are. The topic list shows each member their own unread counts, with a jump to their first unread post. Every post has a link that follows it, and a search finds it wherever it has gone.
- **Moderators** split chosen posts into a new topic, move them to another, or merge whole topics. Each split, move, merge or undo is an *entry* in History, which every member can read. From there, a moderator can undo an entry, or hide a past title that was abusive.
- **Admins** can do all of that, and also make people moderators on the People screen.

SPEC.md is the owner's brief, and NOTES.md has the detailed rules.

## Trying it
You need Stet, and Node 22.15 or later. Run this in the project's folder:

    ADMIN_EMAIL=you@example.com ADMIN_PASSWORD=a-long-password stet run --watch

1. **Write a topic.** Open http://127.0.0.1:8081, and sign in with that address and password. Press "New topic", and start one called Beans that says "Sow in May." Then post four replies: "Slugs ate mine.", "Pinch out the tips.", "Try a beer trap." and "Pick them young."
2. **Join as a member.** Open the same address in a private window, and press "Create an account". Enter bo@example.com, the name bo and a password, and press "Join". No mail is really sent, so copy the code that's printed in the terminal, and press "Join" again. bo's list says that Beans has 5 unread.
3. **Mark scattered posts.** As bo, open Beans, and press "Mark read" under #1 and #4. The topic says "3 unread of 5". Press "Topics" to go back to the list.
4. **Split the topic.** As the admin, tick the boxes on #2 and #4, and press "Split…". Enter the title Slugs, and press "Split off 2 posts". bo's list now has **2 unread in Beans and 1 unread in Slugs,** since he has read "Try a beer trap." wherever it is.
5. **Merge it back.** As the admin, press "Merge…" in Slugs, choose Beans, and press "Merge topics". bo has **3 unread in Beans** again, and pressing that count takes him to #2.

The board is saved in data/, so delete that folder to start again. It also starts with no settings, but then has no admin.

## What's proved and what's tested

A proof covers every input, and a test covers only those that it tries. A topic's *address* is its link, which goes on working after a merge.

**These are proved of every change,** and are also checked before each is saved (src/rules.stet):
- A change that moves a post changes nobody's read marks, and only you can change yours.
- A post is never lost, and keeps its id, author and date. Nobody posts as another account. Only its author changes its words, though a moderator can remove them.
- Only a moderator or an admin moves posts, renames or merges a topic, or brings one back.
- No topic is given a title that has only spaces and invisible characters. Which characters those are is only tested (share/letters.stet).
- A post only moves along with a new entry in the history, which names the moderator and both topics. Both topics' counts of entries then go up, which is how the server spots a screen that's out of date. No entry is changed or removed, and nor is its record of what it moved. An older entry can't be given such a record.
- Only a moderator or an admin hides a title, and it then stays hidden. A change that hides one changes no entry, topic, address, post, name or read mark.
- When a topic is merged away, its address leads to where its posts went. After that, it only changes by following a later merge, or by an undo. Undoing a split counts as a merge. A merged topic only comes back by the first undo of its own merge, which only takes back addresses that led to it just before.
- A topic never comes back with one of its hidden titles.

**The board is always valid** (src/valid.stet). It's proved that a new board is, that every change keeps it so, and that the server only starts on saved data that is. Some of the proofs below rest on this.
- Every post is in a topic that exists, no topic is empty, and a merged topic leads to one that exists.
- Ids count up from 1 and none is used twice, so the order of posts' ids is the order in which they were saved.
- Only a post that exists is marked as read.

**These are proved of what a member is shown:**
- In the list and on a topic's page, the unread count is the number of posts now in the topic that you haven't read. The jump is to the earliest of them, and the strip covers those posts and none that you've read (src/progress.stet).
- With no search, the list has every topic once. The Unread tab has just those with a post that you haven't read, with or without a search (src/topic_list.stet).
- A search of up to 60 words lists just the topics that have them all in one title: their own, or that of a topic which has been merged into them, unless it's hidden. It lists each once, and none that has been merged away (src/title_search.stet).
- A row says Includes “Peas” exactly when its own title doesn't match. It names the matching topic that was started first, and never a hidden title.
- The board's unread total is the number of posts that you haven't read.
- A topic's pages have its title, and all of its posts between them, in order, each with its words, its date and your mark. A merged topic's address gives the combined topic.
- A post's number is its place in its topic, from 1 and with no gaps (src/numbering.stet). A quote and a search result give that same number, and the topic that it's in now.
- A post's link gives the topic that it's in now. Asking a topic for a post gives the page that has it, or says where it has gone.
- Each entry that's sent in History or a topic's own list has the kind, time, count, topics and titles that were saved, except that a hidden title is "(title hidden)". The notice at a merged topic's address hides it too, and an undo's preview doesn't offer it. That no other call sends it is only tested.
- An entry is sent as undone exactly when an undo names it. Opening one gives the first 100 posts that it recorded, each with its present topic and number.
- A post's badge is its author's present role, and a member's post gets none (src/badges.stet). That the page puts it on the right post is only tested.
- Nobody else's marks make any difference to a topic's page or its refusal, to a topic's counts, jump and strip, or to your total (src/privacy.stet).

**These are proved of the calls that change things:**
- Marking is accepted exactly when all of the posts exist, and changes just their marks.
- "Read up to here" is accepted exactly when the topic is still there, and hasn't been rearranged since you saw it. It marks just the topic's unread posts up to that one, and returns them for Undo.
- A new topic is accepted exactly when its title shows.
- A split or a move is accepted exactly when some posts are chosen, all are still in the topic, one is left behind, and there's a title that shows or another topic to go to. Each takes just those posts, and changes only their topic.
- A merge is accepted exactly when two different topics are still there, and neither has been rearranged since the moderator saw it. It takes all of the first one's posts, and whatever led to that topic then leads to the combined one.
- A split, a move, a merge or an undo records just the posts that it moved, and a merge records the addresses that led to its source.
- An undo is accepted exactly when none of the reasons in NOTES.md applies, its posts were recorded, neither topic has been rearranged since the preview, and a returning topic has a title that it may use (src/undo_specs.stet). A preview is refused for the same reasons, and shows only posts that would go back.
- Undoing a move or a merge takes back just its posts, and the later answers to them that are in the same topic. Undoing a split takes back everything in the new topic. An undo changes no marks, and only the addresses and topics that NOTES.md describes.
- If the latest split, move or merge is undone with nothing in between, every post is as it was, every earlier address leads where it did, and no mark has changed (src/round_trips.stet). That such an undo is always accepted is only tested.
- A merge never gets a reply refused, and the reply lands in the topic that its address now leads to. A reply or a new topic adds one post, which its author has read.
- An edit or a removal changes one post, leaves it in its topic and changes no marks. Renaming changes one title. An edit or a renaming saves exactly the words that the browser sent.
- Hiding is accepted exactly when the entry exists and its topic doesn't have that title now. It hides just that title of that topic.

**Where the proofs stop.** They're about the server's functions, and calls that don't panic. They take Stet's store on trust, and that sign-in supplies the right user. The rules above also lean on these, which are only tested:
- **A merged topic keeps its last title,** through later merges and undos, and that's the one in its merge's entry. Finding it by that title, hiding the title and bringing the topic back all depend on this.
- **A reply remembers which post it answers,** even after an edit or a removal. A quote depends on this, and so does which answers an undo takes back.
- **The browser says which version of a topic you really saw.**

"Accepted" means that the call's own rules don't refuse it. It can still be refused for the caller's role, for a title or a post that's blank or too long, or for being over 64 MiB. That the checks of a valid board let every fair change through is only tested.

**The rest is only tested:**
- Nothing is proved about the browser, accounts, when an invitation ends, or who may read what.
- Only tests cover the list's order and its pages, how a search's words are split, and how case and accents are ignored. The same goes for which posts a search of posts finds, and for Merge and Move leaving out merged titles.
- Only tests cover which posts a preview has, their numbers there, an undo's total, which reason a refusal gives, and the notice that a split was undone.
- Only tests cover the names of moderators and authors that are shown, the titles and counts that are saved in an entry, and which entries a list has.
- When an edit, a removal or a renaming is accepted is only tested.
- So is which names count as the same, and which have hidden characters. Every change is checked for both, and a test tries each character that's invisible in a title.

**These checks and tests stand behind the proofs:**
- Read marks are private rows, which only their owner's calls and one check of the rules can open. For the routes that aren't proved to keep them secret, a test compares what others are sent with and without your marks. Nothing checks whether a reply's timing gives them away.
- Every undo of a merge checks that the addresses which it recorded are all still merged away.
- A plain model is compared with the server through random posts, edits, removals, marks, rearrangements, undos, renamings and hidings, with topics of several pages, stale screens, refused requests and searches of titles.
- Another model follows invitations through random changes of role, disablings and acceptances. One test rearranges at random under an open editor, on a desktop and a phone.
- Two more tests compare every route's replies, to see that nobody can tell what a hidden title was, and that a member can't tell who is disabled.
- A script reads links off the screen in Chromium, letter by letter, with marks of direction round them and in them (test/link_order.py).
- Other tests race, crash and restart the server, and start it on data from earlier releases (src/journals.tests). One follows the example above, press by press (src/main.tests).

## Limits

- A post is plain text of up to 10,000 characters, and a title has up to 120. A search of posts has up to 100 characters, and a search of titles finds nothing if it has over 60 words.
- A preview shows the first 100 posts, and so does an opened entry. A topic's page lists its latest 50 entries, though History has them all.
- There's no limit on posting, and no deleting a topic. So the only defense against spam is to disable the account, and remove its posts one at a time.
- The store saves at most 64 MiB in one change. So a split, move, merge or undo is refused, in the store's own technical words, if its posts have more text than that. A member can block one on purpose with some 1,700 posts of the greatest size, though nothing is lost.
- A member can make a page slow for its readers. A topic with 40 posts full of short links took 8 seconds to open, and one with 40 posts full of accents took 17.
- An undo can't itself be undone. Nor can an entry that was saved before there was an Undo, since its posts weren't recorded, and History says so.
- Names that only look alike are accepted, such as "Admin" with a Cyrillic first letter. So trust the badge beside a post's author, and not the name, though that can't tell two members apart. Members who joined before the present checks of invisible characters keep their names, and one of those may read as someone else's.
- A member's name can't be changed, so an abusive one can't be taken down. It stays on their removed posts and in the topic list, even once they're disabled.
- A title that ends in a right-to-left override (U+202E) garbles the rest of its entry in History, so that "Seeds into Beans" reads "SeedssnaeB otni".
- Merge and Move offer at most 25 topics. If more than that have the same title, the one that you want may have to be renamed first.
- "Mark all read" isn't stopped if you return to a topic that was merged away while you were on another screen, or if you reload. It then marks the posts that were woven in too, and you have ten seconds to undo it.
- Only the latest "Mark all read" or "Read up to here" can be undone, so a second press takes away the first one's Undo. Leaving the site while Undo is on offer brings up the browser's "Leave site?" prompt, though the marks are saved.
- A half-written answer forgets which post it answers, and doesn't say so, if you leave the screen or press a post's number. It's then saved as a plain reply, which an undo won't take back with that post.
- A split can lose a reader's place. If they came by a post's link and have read on, their screen can jump back with no notice. Their marks aren't affected.
- Keys that are pressed after a rearrangement has closed a post's editor are dropped, though everything typed before that is kept.
- A search doesn't find Hangul that was saved as separate letters by its syllables, or half-width kana by the full-width. Quotation marks are searched for as typed, and don't make a phrase.
- An invitation is accepted for sending even if the mail relay then can't deliver it. Only the server's log says so.
- One disabling or demotion deletes up to 20,000 of that person's invitations. Any more stay on the People screen, but let nobody in, and are deleted before their sender is enabled or promoted. With some hundreds of thousands left, that step is refused for its size.
- Any admin can demote or disable any other.
- Making and restoring a backup has never been tried, since `stet deploy` didn't run where Skein was written.

## Finding your way
src/ is the server, site/ is the page, and both use share/. AGENTS.md says what's in each, and how to run the proofs and the tests.

A mark goes by a post's id, and neither counts nor numbers are saved, so moving a post changes just that post's row. The price is that showing a topic reads the ids of all its posts, and the list's Unread tab reads those of the whole board. A topic of 20,000 posts took 30 ms in test/large_board.py. Merging it took about 250 ms, and so did undoing that. A search of titles reads every one, including the merged topics', and took 25 ms with 3,000 of each. Each entry also saves the ids of the posts that it moved, for src/undoing.stet.

The page uses Stet's look, data table, pagination, selection, tabs, dialogs, menus, combobox, toasts and tooltips. The field in Move and Merge has the combobox's list under an input of its own, so that it can hold back Enter. The page leaves out the shortcuts widget, since it has no keys of its own, and MultiSelect, since posts are selected where they're read. The history, an entry's posts and search results are sentences with nothing to sort by, so they're plain lists and not data tables. The notice about an interrupted edit isn't a toast, since on a phone Stet's own quote of the typed words would cover one. People is the starter's screen.

## Putting it online
Stet's pages are experimental, and `stet doc KNOWN.pages` lists their known bugs.

Once a title has been hidden, a release from before that feature refuses the data. Don't force it to start, since it would show those titles again. Likewise, once anything has been rearranged, a release from before Undo refuses the data. Forcing it would lose the record of what each entry moved, and it can't read an undo's entry at all. And once anyone has been invited, a release from before senders were recorded refuses the data. Forcing it would forget who sent each invitation.

**Invitations that were saved before senders were recorded don't end when their sender is disabled or demoted,** since nobody knows who sent them. So after upgrading, look for "invited" on the People screen, and delete any that you don't trust. Sending one again, or setting its role, makes you its sender.

An edit that was left half written under a release from before edits followed their posts isn't put back in its editor. It's quoted at the foot of its topic, to copy.

If you've changed a saved type, run `stet accept` first. For a hosting service, run `stet release --verify --target x86_64-linux-gnu` and then `stet deploy docker`, which adds a Dockerfile and out/backup. Ship everything in out/, and give it these settings. `stet doc DEPLOY BACKUPS` has the rest.
- HOST=0.0.0.0 serves other machines, and PORT is 8080 by default. HOSTS lists the names that people call it by, separated by commas, such as notes.example.com or a router's nas.lan or nas.fritz.box. The server refuses any other, apart from an address or a local name such as localhost.
- STET_BEHIND_PROXY=https says that a proxy in front of it handles TLS. With no proxy, as on a local network, set it to `none`. Passwords and cookies then travel unencrypted.
- DATA is the folder that it saves in, which has to be on a disk that lasts. After the first start, set DATA_THERE=1, so that it won't start empty if that disk is missing. Back it up with `out/backup --from FOLDER --to NEW_FOLDER`, and never with cp.
- ADMIN_EMAIL and ADMIN_PASSWORD add an admin. Use an address that's yours, since its mail can reset the password. If no admin can sign in, a new address adds another.
- SMTP is the mail relay's HOST:PORT, and SMTP_LOGIN is user:password@HOST if it needs a login. MAIL_FROM is the sender's address, and SITE_URL is where a mail's links lead.
