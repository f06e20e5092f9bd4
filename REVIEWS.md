# Reviews

## 2027-01-08, at a02c849

### Bugs

**1. One invisible character lets anyone join under a name that's in use.**
- Input: ann is a member. A stranger joins as "ann" followed by U+FFFC, the object replacement character, and replies in her topic.
- Right answer: "Someone here already has that name", as with U+200B. NOTES.md says that nobody can join or be invited under a name that's in use, even with invisible characters. The board itself counts U+FFFC as invisible, and refuses a title that has nothing else.
- What it did: they joined, and in Chromium their post is signed "ann", at exactly the width of the real name. Neither has a badge, so only the avatar's tint differs. The same goes for "Admin" with U+FFFC, though that lacks the badge. Inviting "An", U+FFFC, "n" was accepted too, and a name of U+FFFC alone gives posts with no author showing.
- U+1D159, U+16FE4 and U+13441, which titles also count as invisible, are accepted after "ann" as well. This machine's fonts drew those as boxes.

**2. A member's title can garble an entry in History.** This one is minor.
- Input: ann starts a topic called "Seeds" followed by U+202E, the right-to-left override. The admin merges it into Beans.
- Right answer: "Admin merged the 1 post of Seeds into Beans". A title is saved as typed, but shouldn't change the board's own words or another topic's title.
- What it did: in Chromium the entry reads "Admin merged the 1 post of SeedssnaeB otni", and the two links run together.

### For the owner to decide
These are known gaps, or could be meant. Each was tried, and could hurt someone.
- **A member can block a merge or an undo.** 1,700 replies of the greatest size took 2 seconds to send. A merge or an undo that would move them is then refused, and the moderator reads "a change can write at most 67108864 bytes (max_change_bytes), and can edit at most 200000000 bytes of index keys and unsaved keys". Nothing is lost. Should posting have a limit, and that refusal plain words?
- **A member can make a page slow for its readers.** With 40 posts of "http://a " repeated, a topic took 8 seconds to open. With 40 of one letter and 9,999 accents, it took 17.
- **A look-alike name is accepted,** such as "ann" with a Cyrillic "а". README.md says to trust the badge, but that can't tell two members apart.
- **"Mark all read" isn't stopped on returning to a merged topic.** ann opened Peas, went to Search, and pressed Back after Peas was merged into Beans. Her first press marked all 12 posts, including 6 from Beans. She had ten seconds to undo it.
- **Merge and Move can't reach every topic.** Of 26 that are all called Weeds, the one with the oldest latest post is left out of the 25 on offer, so it has to be renamed first.
- **Leaving the page just after "Mark all read" brings up the browser's "Leave site?" prompt,** though the marks are saved. That stops once the offer of Undo has gone.

### What was tried
Everything ran on the built server, by HTTP and in Chromium. None of this found anything else wrong:
- Six callers replied, split, moved, merged, undid and searched at once for 25 seconds, with the server killed halfway. After 2,350 rearrangements, every acknowledged post was in just one topic, and a reader's counts and jumps were right. No search listed a topic twice, and each starting title still found the topic that its address led to.
- Titles were searched before and after a merge, in several scripts, with accents, wide letters and 60 words. Both searches were given `&`, `#`, `%` and `+`. Hangul that's saved as separate letters isn't found by its syllables, merged or not.
- Half-written replies and edits went through a split, a merge, a slow save and another account on the same device. A selection, a merge's preview and "Mark all read" went through other people's rearrangements.
- A visitor and a member called routes that aren't theirs. Addresses that were taken or invited were used to join and to invite. Pages, sorts and ids were out of range.
- A topic had 20,000 posts with every other one read, and an undo moved 1,600 posts of the greatest size.
