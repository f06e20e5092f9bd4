# Notes

## Rules that always hold

### Who may do what
- A **visitor** sees nothing but the forms to join and sign in. Anyone may join, but reading takes an account.
- A **member** reads every topic, starts topics, replies, marks posts as read or unread, and edits or removes their own posts.
- A **moderator** also splits, merges and renames topics, moves posts between them, undoes a split, move or merge, hides past titles, and removes anyone's post. They see members' email addresses, and invite and disable members.
- An **admin** also gives out roles.
- An invitation only lets someone in while its sender could still send it. Its sender is whoever last sent it or set its role. One that was saved before senders were recorded has none, until it's sent again or its role is set.

### Reading
- Moving a post never changes whether anyone has read it.
- Every unread count equals the unread posts that are now in that topic.
- The jump to your first unread post leads to the earliest one, however scattered your reading is.
- Only you can change what you've read, and no other account can find it out, not even an admin's. Whoever has the server's data can.
- Marking some posts leaves every other post as it was.
- Only a post that exists can be marked, and the board's unread total equals the posts that you haven't read.

### Posts
- Every post is in exactly one topic, and its link always leads to it.
- A topic's posts are numbered from 1, with no gaps, in the order that they were written.
- Nobody writes in someone else's name, and a post keeps its author and its date.
- No invisible character makes a new name read as one that's in use.
- Only its author can change a post's words. A moderator can only remove them.
- A link in a post reads from left to right as the address that it leads to, whatever is before it or in it. So a Hebrew or Arabic word in its path is drawn that way too, and the address is still a link.
- An edit or a renaming saves the words that were typed.
- A post's badge is its author's present role, and nothing that a member types can produce one. Members learn nothing else about the account, so a disabled moderator keeps theirs.

### Rearranging
- Only a moderator moves posts, renames or merges a topic, or undoes a rearrangement.
- No topic is ever left empty.
- A rearrangement never loses or hides an edit that's being typed.
- No topic is started, split off, renamed or brought back with a title of which nothing shows.
- A reply written to a topic that has been merged away lands in the combined topic, however many merges have followed.
- A merged topic's address only changes where it leads by following a later merge, or when a merge is undone. Then every address that led to the returning topic just before that merge leads to it again, and no other changes. Undoing a split counts as merging its new topic into the source.
- No post moves without an entry in the history, and the history is never rewritten, except that a moderator can hide a past title.
- A hidden title is never again sent as that topic's past title, to anyone, even an admin. Whoever has the server's data can still read it.
- Hiding a title changes nothing else: no entry's kind, moderator, time, count, topics or place, and no post, address or read mark.

### Undoing
- Undoing the latest split, move or merge, with nothing done in between, puts every post back in its topic with its number, and every earlier address leads where it did.
- Undoing a move or a merge takes back its posts, and each post written since that's in the destination and answers one that's going. Undoing a split takes back everything that's in the new topic. No other post moves.
- An undo never changes what anyone has read, brings back a hidden title, or rewrites an entry.
- An entry is undone at most once, and an undo can't be undone. An entry whose posts weren't recorded is never guessed at.

### Finding a topic
- A search lists a topic at most once, and never lists one that has been merged away.
- A topic is found by another's title only while that one's address leads to it, and never by one that's hidden.
- A topic is always found by its own title, whatever has been merged into it.

## Other rules that you'd notice
- Scrolling marks nothing. Your own post starts out read.
- A removed post is unread until it's marked. It leaves a placeholder, which is numbered, counted and moved like any other post.
- An answer to a post that has just been split away stays in the topic that it was written to, with a link to that post.
- A move follows its destination through a merge, so the posts go to the combined topic, as a reply would.
- There's no limit on posting, and no deleting a topic.
- "By date" means the order in which the server saved the posts. So two posts from the same instant, or a clock that's put back, can't shuffle a conversation.
- A merge keeps the title of the topic that's merged into. The other topic's address then shows the combined topic, and says why.
- "Find a topic", on either tab, also finds a topic by the titles of those that have been merged into it, including the new topic of a split that was undone. Only the title that each had when it left the list counts, and the words must all be in one title.
- A topic that's found that way has its usual row and place, and says why under its title: Includes “Peas”. If several match, it names the one that was started first, and a split's new topic was started when it was split off. There's no such line if the topic's own title matches.
- Merge and Move offer up to 25 topics that have the typed words in their own titles, shortest title first. Until the matches for what's in the field have come, Enter chooses nothing, though a topic that's still listed can be clicked.
- A split is refused whole if any chosen post has left the topic meanwhile. A merge is refused if either topic has been rearranged meanwhile, but new replies just go along.
- A topic's page lists its latest 50 rearrangements, and History has them all.
- Any member can open an entry to see the first 100 posts that it moved, and where each is now.
- A moderator undoes an entry from History, however old it is, after a preview of the first 100 posts that will go back and their total. New replies don't stop it, and go or stay like any other post.
- An undo is refused, and says why, if:
  - either topic has been rearranged since the preview;
  - a post that the entry moved isn't in its destination now, as when that has been merged away;
  - it's of a split or a move whose source has left the list, by a merge or by the undoing of its own split, and isn't back;
  - it's of a split whose new topic has received a move or a merge that hasn't been undone, though posts that an undo brought back don't count;
  - it's of a move or a merge, and would leave the destination empty.
- Undoing a merge puts the merged topic back in the list, at its old address and with its last title. If that's hidden, even since the preview, or is an old one of which nothing shows, the moderator types a title, which can't be one of that topic's hidden titles. Otherwise a title that's sent is ignored.
- Undoing a split takes the new topic out of the list for good. Its address then behaves as a merged topic's does, and says that the split was undone.
- An undo is a rearrangement of both topics, with an entry of its own, whose titles can be hidden. The entry that it undid is labeled "Undone".
- A moderator hides a title from its entry in History, after confirming. It then reads "(title hidden)", and links where it did, in every entry that has it for that topic, in a topic's own list, and in the notice at a merged topic's address. The topic's other titles, and another topic's with the same words, are untouched.
- A title that its topic still has in the topic list can't be hidden until the topic is renamed. If the topic is later given a hidden title again, that shows in the list, but stays hidden in the history, even in later entries.
- Hiding can't be undone, and hiding twice is harmless. It adds no entry, and stops nobody's "Read up to here" or merge.
- "Read up to here" and "Mark all read" cover earlier pages too, and the latest can be undone for ten seconds. They're stopped once if the topic has been rearranged since you opened it, even if you've been to other screens in between. A reload starts afresh, as does returning to a topic that was merged away while you were elsewhere.
- A half-written reply or edit stays on your device until you save or discard it, even through a sign-out, and other topics link to it. Which post a reply answers isn't kept once you leave the screen.
- If a rearrangement takes a post off the page while it's being edited, a notice appears at the top of the window. So it does if a moderator's own split, move or merge takes them away from their editor. It stays in that tab, on every screen and through a reload, until it's clicked or dismissed. A click, or any link to the post, opens the editor with its words, wherever the post is by then. Nothing is saved until Save.
- If the post stays on the page, so does its editor, which is scrolled back into sight unless a reply is being typed. A half-written edit comes back when its post is next edited, in whichever topic that is.
- An edited post says so, and doesn't become unread again. A removed post's words can't be brought back.
- A post is plain text of up to 10,000 characters, in which web addresses become links. A title has up to 120. A page has 40 posts.
- An address isn't a link if it has an invisible character inside it, even a joiner, or right-to-left letters in its host. Invisible characters at its end are left out of the link, as punctuation is. A link that doesn't fit on its line starts a new one.
- A title of nothing but spaces and invisible characters is refused as a blank one is, and any other is saved as typed. A topic that already has such a title keeps it until it's renamed or merged, and a moderator reaches it by its latest post.
- A search of posts has up to 100 characters. A search of titles finds nothing if it has over 60 words, which is more than a title can hold.
- A badge is beside a post's own author, on a topic's page and in search results. It comes just after the post does, and an open page follows a change of role within a few seconds. A quote has none, so a member can't get one into their post by answering the admin.
- An invitation that hasn't been accepted ends, as if it had been deleted, when its sender is disabled or is given a role that couldn't have sent it. It stays ended if they're enabled or promoted again. Whoever has accepted is untouched.
- Nobody can join or be invited under a name that's in use, even with other case, spacing or invisible characters. Whatever is invisible in a title is so in a name. An admin from the settings is called Admin, or else Admin 2 and so on. A member's name can't be changed once they've joined.
- A name is refused for its hidden characters if nothing of it shows, or if an invisible character sets the direction of writing. In a name with right-to-left letters nearly any would, so the only ones that it can have are plain or no-break spaces, and those with no direction, such as joiners. A member who already has such a name keeps it.
