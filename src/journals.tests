// Boards that earlier releases saved, for `play_on` in main.tests. Only the release that saved one
// could make it again.
import server/scenarios { TestClient }

// From the last release that accepted an invisible title. Its first topic is titled U+3164 and has
// the posts p1 and p2, and its admin split a third into Slugs.
pub const blank_title: [u8] = embed "../test/data/blank_title.journal"

// From the last release with no Undo. Its admin merged Mangetout (p1) into Peas (p2), and Beans has
// p3.
pub const unrecorded_merge: [u8] = embed "../test/data/unrecorded_merge.journal"

// From the last release that accepted disguised names, and that didn't record who sent an
// invitation. Beans has one post by ann, and those who sign in as "padded" and "backwards" have
// names that read as hers. The admin eve has invited Hal as an admin, with the code below.
pub const disguised_names: [u8] = embed "../test/data/disguised_names.journal"
pub const code_in_disguised_names = "3021df456ecc775f506f2f80938c00cn"

// From the last release that called an entry a Move. ann wrote Beans (p1) and Peas (p2, p3), and bo
// has read p2. The moderator mo merged Peas into Beans and hid its title. The admin eve has invited
// Hal, with the code below.
pub const hidden_merge: [u8] = embed "../test/data/hidden_merge.journal"
pub const code_in_hidden_merge = "4f88e5bc34e147845b18873c0285a22n"

// For one call on a journal that a scene saved. Every scene gives its calls the same keys, so the
// server could otherwise take it for a repeat of one in the journal, and do nothing.
pub fn afresh(client: TestClient) -> TestClient { client.with_header("idempotency-key", "afresh") }
