// Topics and posts each get an id when they're made, counting from 1. An id never changes and is
// never used again, so links and read marks go by ids. The number that's shown beside a post is
// only its place in its topic, and isn't saved anywhere.
pub type TopicId = distinct Int

// These count up across the whole board, so of two posts the one with the lower id is the older.
pub type PostId = distinct Int
