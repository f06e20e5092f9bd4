# Reviews

## 2027-01-08, at a02c849

### Bugs

**1. One invisible character lets anyone join under a name that's in use.**
- Input: ann is a member. A stranger joins as "ann" followed by U+FFFC, the object replacement character, and replies in her topic.
- Right answer: "Someone here already has that name", as with U+200B. NOTES.md says that nobody can join or be invited under a name that's in use, even with invisible characters. The board itself counts U+FFFC as invisible, and refuses a title that has nothing else.
- What it did: they joined, and in Chromium their post is signed "ann", at exactly the width of the real name. Neither has a badge, so only the avatar's tint differs. The same goes for "Admin" with U+FFFC, though that lacks the badge. Inviting "An", U+FFFC, "n" was accepted too, and a name of U+FFFC alone gives posts with no author showing.
- U+1D159, U+16FE4 and U+13441, which titles also count as invisible, are accepted after "ann" as well. This machine's fonts drew those as boxes.

**2. A member's title can garble an entry in History.** This one is minor.
- Input: ann starts a topic called "Seeds" followed by U+202E, the right-to-left override. The admin merges it into Beans.
- Right answer: "Admin merged the 1 post of Seeds into Beans". A title is saved as typed, but shouldn't change the board's own words or another topic's title.
- What it did: in Chromium the entry reads "Admin merged the 1 post of SeedssnaeB otni", and the two links run together.

### For the owner to decide
These are known gaps, or could be meant. Each was tried, and could hurt someone.
- **A member can block a merge or an undo.** 1,700 replies of the greatest size took 2 seconds to send. A merge or an undo that would move them is then refused, and the moderator reads "a change can write at most 67108864 bytes (max_change_bytes), and can edit at most 200000000 bytes of index keys and unsaved keys". Nothing is lost. Should posting have a limit, and that refusal plain words?
- **A member can make a page slow for its readers.** With 40 posts of "http://a " repeated, a topic took 8 seconds to open. With 40 of one letter and 9,999 accents, it took 17.
- **A look-alike name is accepted,** such as "ann" with a Cyrillic "а". README.md says to trust the badge, but that can't tell two members apart.
- **"Mark all read" isn't stopped on returning to a merged topic.** ann opened Peas, went to Search, and pressed Back after Peas was merged into Beans. Her first press marked all 12 posts, including 6 from Beans. She had ten seconds to undo it.
- **Merge and Move can't reach every topic.** Of 26 that are all called Weeds, the one with the oldest latest post is left out of the 25 on offer, so it has to be renamed first.
- **Leaving the page just after "Mark all read" brings up the browser's "Leave site?" prompt,** though the marks are saved. That stops once the offer of Undo has gone.

### What was tried
Everything ran on the built server, by HTTP and in Chromium. None of this found anything else wrong:
- Six callers replied, split, moved, merged, undid and searched at once for 25 seconds, with the server killed halfway. After 2,350 rearrangements, every acknowledged post was in just one topic, and a reader's counts and jumps were right. No search listed a topic twice, and each starting title still found the topic that its address led to.
- Titles were searched before and after a merge, in several scripts, with accents, wide letters and 60 words. Both searches were given `&`, `#`, `%` and `+`. Hangul that's saved as separate letters isn't found by its syllables, merged or not.
- Half-written replies and edits went through a split, a merge, a slow save and another account on the same device. A selection, a merge's preview and "Mark all read" went through other people's rearrangements.
- A visitor and a member called routes that aren't theirs. Addresses that were taken or invited were used to join and to invite. Pages, sorts and ids were out of range.
- A topic had 20,000 posts with every other one read, and an undo moved 1,600 posts of the greatest size.

## 2027-01-08, at 7a1b5b0

A second review of the same code, which looked where the first didn't.

### Bugs

**1. A name that's spelled backwards with invisible marks shows as someone else's.**
- Input: ann is a member. A stranger joins as "nna" with U+200F, the right-to-left mark, before each letter, and writes a post. bo searches for it.
- Right answer: the name is refused, as one with U+202E is, or else it never reads "ann". NOTES.md says that nobody can join under a name that's in use, even with invisible characters, and that nobody writes in someone else's name.
- What it did: they joined. In Chromium, search results and an entry's list of posts sign the post "ann", just as they do hers, and neither has an avatar to tell them apart. A topic's page shows "nna". In search results "nimdA" reads "Admin" in the same way, without the badge.
- Unlike in the first review's bug 1, the letters that are left without the invisible ones aren't a name in use.

**2. A link in a post can read as one site and lead to another.**
- Input: a member posts "Pay at ", then U+202E, the right-to-left override, and then `http://evil.example/#/elpmaxe.knab//:sptth`.
- Right answer: the link reads as the address that it leads to, or isn't a link. A post is plain text, so a reader takes a link's words for its address, and anyone can join.
- What it did: in Chromium the link reads `https://bank.example/#/elpmaxe.live//:ptth`, and leads to evil.example.

**3. In Move and Merge, typing a title and pressing Enter can choose a topic that doesn't match it.**
- Input: there are Beans, Kale and Slugs, and Slugs has the latest post. Each request takes 250 ms, as it can on a phone. On Beans, mo selects a post, presses "Move…", types "Kale" at 130 ms a key, and presses Enter.
- Right answer: Kale is chosen, or nothing is until the matches have come. NOTES.md says that Merge and Move offer topics that have the typed words in their titles.
- What it did: the list still had every topic, so Enter chose Slugs and replaced "Kale" in the field. That's the only sign, since Move has no preview, and "Move 1 post" then moved it to Slugs. Merge did the same, though its preview names the topic. It also happened at 150 ms, but not at 100. History can undo it.

### For the owner to decide
Each of these was tried, and could be meant.
- **A disabled admin's invitations still work.** An admin invited a second address of theirs as an admin, and was then disabled. They used the link, and were an admin again. People lists the invitation, but not who sent it. Should disabling someone end the invitations that they sent?
- **An abusive name can't be taken down.** A member was called "ann is a thief". With their post removed and their account disabled, the name was still on the placeholder and in the topic list. A title can be renamed and hidden, but a name can't.
- **A half-written answer forgets what it answers, and doesn't say so.** bo pressed Reply on a post that had come from Peas, typed, and clicked that post's number. His words came back with no "Answering" line, and were saved as answering nothing. So undoing the merge left them in Beans. NOTES.md allows this on leaving the screen, but he ended up on the same topic.
- **A split can lose a reader's place.** bo followed a link to the 45th post of 100, and read on to the 70th. When the first ten were split off, his screen jumped back to what had been the 40th, with no notice. This doesn't affect his marks.
- **A second catch-up can take away the first one's Undo.** With requests taking 1.5 seconds, bo pressed "Mark all read" and then "Read up to here". Everything was marked, and the only Undo left was for "Marked 0 posts as read".
- **An invitation that can't be delivered is still accepted.** The relay refused one address, and couldn't take zoë@example.com. Only the server's log said so.

### What was tried
Everything ran on the built server, by HTTP and in Chromium. None of this found anything else wrong:
- **Accounts:** two admins demoted each other at once, 20 times. A moderator tried to replace and withdraw an admin's invitation. Old sessions and reset links were used after a disabling and a change of password. Members were disabled and demoted with a page open. ADMIN_EMAIL named a member, an invited address and a disabled admin.
- **Mail:** a relay refused, deferred and hung on some addresses among good ones, and was down across a kill of the server. The good mail arrived.
- **Saved data:** the journal was cut short, emptied, changed by one bit, reached through a link, and opened by a second server. Each time the server had the right marks and hidden title, or refused to start and said why.
- **The page:** jumps, selections and answers across pages, at two widths. Double clicks on a slow network, and marks and a reply while the server was down. One post edited in two tabs. A post edited or split away, a new entry, and a merge of the destination, each under an open dialog.
- **Text:** 25 odd posts, with control characters, broken addresses and markup. Posts were searched with curly quotes, ß, Greek, Turkish and ligatures. Half-width kana isn't found by the full-width, and quotation marks round a phrase are searched for as typed.
- **Size:** in Chromium, marking all of a 30,000-post topic, undoing that, selecting it and splitting it each took under a second. With 100,000 posts in 2,000 topics, the Unread tab took 64 ms, and the list was the same after a kill.

Backups weren't tried, since `stet deploy` needs a tool that this copy of Stet lacks.
