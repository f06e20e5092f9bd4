# Notes

## Rules that always hold

### Who may do what
- A **visitor** sees nothing but the forms to join and sign in. Anyone may join, but reading takes an account.
- A **member** reads every topic and the history, starts topics, replies, marks posts as read or unread, and edits or removes their own posts.
- Only a **moderator** or an admin splits, merges and renames topics, moves posts between them, undoes an entry, hides a past title or removes someone else's post. They also see members' email addresses, and invite and disable members.
- Only an **admin** gives out roles.

### Accounts
- An invitation only lets someone in while its sender could still send it. Its sender is whoever last sent it or set its role. Until it's accepted, it ends for good, as if it had been deleted, when they're disabled or given a role that couldn't have sent it.
- Nobody joins or is invited under a name that reads as one in use, apart from its case, spacing or invisible characters, which are the same ones as in a title. Nor can a name have nothing that shows, or an invisible character that sets the direction of writing. In a name with right-to-left letters nearly any would, so the only ones that it can have are plain or no-break spaces, and those with no direction, such as joiners.
- A post's badge is its author's present role, and nothing that a member types can produce one. Members learn nothing else about the account, so a disabled moderator keeps theirs.

### Reading
- Moving a post never changes whether anyone has read it, and nor does an undo.
- Every unread count equals the unread posts that are now in that topic, and the board's total equals the posts that you haven't read.
- The jump to your first unread post leads to the earliest one, however scattered your reading is.
- Only you can change what you've read, and no other account can find it out, not even an admin's. Whoever has the server's data can.
- Only a post that exists can be marked, and marking some posts leaves every other as it was.

### Posts
- Every post is in exactly one topic, and its link always leads to it.
- A topic's posts are numbered from 1, with no gaps, in the order that the server saved them. That's what "by date" means, so a tie or a clock that's put back can't shuffle a conversation.
- Nobody writes in someone else's name, and a post keeps its author and its date.
- Only its author can change a post's words. A moderator can only remove them.
- An edit or a renaming saves the words that were typed.
- A link in a post reads from left to right as the address that it leads to, whatever is before it or in it. So a Hebrew or Arabic word in its path is drawn that way too, and the address is still a link.

### Rearranging
- No topic is ever left empty.
- A rearrangement never loses or hides an edit that's being typed.
- A reply written to a topic that has been merged away lands in the combined topic, however many merges have followed.
- A merged topic's address only changes where it leads by following a later merge, or when a merge is undone. Then every address that led to the returning topic just before that merge leads to it again, and no other changes. Undoing a split counts as merging its new topic into the source.
- No post moves without an entry in the history, and no entry is ever rewritten, even by an undo.

### Undoing
- Undoing the latest split, move or merge, with nothing done in between, puts every post back in its topic with its number, and every earlier address leads where it did.
- Undoing a move or a merge takes back its posts, and each post written since that's in the destination and answers one that's going. Undoing a split takes back everything that's in the new topic. No other post moves.
- An entry is undone at most once, and an undo can't be undone. An entry whose posts weren't recorded is never guessed at.

### Titles
- No topic is started, split off, renamed or brought back with a title of which nothing shows.
- A hidden title stays hidden. It's never again sent as that topic's past title, even to an admin, and never finds a topic or comes back by an undo. Whoever has the server's data can still read it.
- Hiding a title changes nothing else: no other title, even another topic's with the same words, and no entry, post, address or read mark. So it stops nobody's "Read up to here" or merge.
- A search lists a topic at most once, and never lists one that has been merged away.
- A topic is always found by its own title, and by another's only while that one's address leads to it.

## Other rules that you'd notice

### Accounts
- An admin from the settings is called Admin, or else Admin 2 and so on.
- A badge is beside a post's own author, on a topic's page and in search results. It comes just after the post does, and an open page follows a change of role within a few seconds. A quote has none, so a member can't get one into their post by answering the admin.

### Reading and writing
- A topic's page has 40 posts. Scrolling marks nothing.
- "Read up to here" and "Mark all read" cover earlier pages too, and can be undone for ten seconds. They're stopped once if the topic has been rearranged since you opened it, even if you've been to other screens in between.
- An edited post says so, and doesn't become unread again.
- A removed post's words can't be brought back. It leaves a placeholder, which is numbered, counted, marked and moved like any other post.
- An answer to a post that has just been split away stays in the topic that it was written to, with a link to that post.
- Web addresses in a post become links, unless one has an invisible character inside it, even a joiner, or right-to-left letters in its host. Invisible characters at its end are left out of the link, as punctuation is. A link that doesn't fit on its line starts a new one.
- A half-written reply or edit stays on your device until you save or discard it, even through a sign-out, and other topics link to it. An edit comes back when its post is next edited, in whichever topic that is.
- If a rearrangement takes a post off the page while it's being edited, a notice appears at the top of the window. So it does if a moderator's own split, move or merge takes them away from their editor. It stays in that tab, on every screen and through a reload, until it's clicked or dismissed. A click, or any link to the post, opens the editor with its words, wherever the post is by then. Nothing is saved until Save.
- If the post stays on the page, so does its editor, which is scrolled back into sight unless a reply is being typed.

### Rearranging
- A split or a merge shows the new numbering first. New replies don't stop a merge or an undo, and go or stay like any other post.
- A move follows its destination through a merge, so the posts go to the combined topic, as a reply would.
- A merge keeps the title of the topic that's merged into. The other topic's address then shows the combined topic, and says why.
- Merge and Move offer the topics that have the typed words in their own titles, shortest title first. Until the matches for what's in the field have come, Enter chooses nothing, though a topic that's still listed can be clicked.

### Undoing
- An entry can be undone however old it is, after a preview of the posts that will go back and their total. The undo is a rearrangement of both topics, with an entry of its own, whose titles can be hidden. The entry that it undid is labeled "Undone".
- An undo is refused, and says why, if:
  - either topic has been rearranged since the preview;
  - a post that the entry moved isn't in its destination now, as when that has been merged away;
  - it's of a split or a move whose source has left the list, by a merge or by the undoing of its own split, and isn't back;
  - it's of a split whose new topic has received a move or a merge that hasn't been undone, though posts that an undo brought back don't count;
  - it's of a move or a merge, and would leave the destination empty.
- Undoing a merge puts the merged topic back in the list, at its old address and with its last title. If that's hidden, even since the preview, or is an old one of which nothing shows, the moderator types a title. Otherwise a title that's sent is ignored.
- Undoing a split takes the new topic out of the list for good, and its address then says that the split was undone.

### Titles
- A title of nothing but spaces and invisible characters is refused as a blank one is, and any other is saved as typed. A topic that already has such a title keeps it until it's renamed or merged, and a moderator reaches it by its latest post.
- A moderator hides a title from its entry in History, after confirming, and hiding it twice is harmless. It then reads "(title hidden)", and links where it did. A title that its topic still has can't be hidden until the topic is renamed. If the topic is later given it again, it shows in the list, but stays hidden in the history, even in later entries.
- "Find a topic", on either tab, goes by the title that each merged topic had when it left the list. A topic that's found that way has its usual row and place. For naming the match that was started first, a split's new topic was started when it was split off.
