// Telling whether a topic has been rearranged since someone's screen showed it.
import ../share/ids { TopicId }
import ./state { State }

// This changes whenever posts are moved into or out of the topic, but not when someone replies.
pub data Arrangement { topic: TopicId, move_count: Int }

// For a topic that has been merged away, this is the combined topic's.
pub fn arrangement_of(db: State, id: TopicId) -> Arrangement {
  topic = db.leads_to(id) else id
  Arrangement { topic, move_count: db.entry_count(topic) }
}

// The topic hasn't been merged away, and its history has just the entries that it had when it was
// seen.
pub spec fn is_current(db: State, seen: Arrangement) -> Bool {
  db.topics.has(seen.topic) and seen.move_count == db.entry_count(seen.topic)
}
