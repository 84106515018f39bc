// The terms in which all the parts claim what a publisher and the listeners can rely on.
part of state

// Whether a queue has a listener or a name, and a pattern that matches the topic.
spec fn State.takes(self, queue_id: QueueId, topic: Topic) -> Bool {
  @queues.row(queue_id) is some(queue)
    and (queue.subscription.owner is not :unnamed or @teams.row(queue_id) is not none)
    and queue.subscription.wants(topics.words_of(topic))
}

spec fn State.is_wanted(self, topic: Topic) -> Bool {
  any queue_id: QueueId { @takes(queue_id, topic) }
}

// The number that a message will get, if `ahead` others are accepted first.
spec fn State.id_for(self, ahead: Int) -> Int { @totals().last_id + 1 + ahead }

// All that a new message does to the queues, where `gets` says which of them it's for.
spec fn delivers(
  before: State,
  after: State,
  id: MessageId,
  message: Message,
  gets: fn(QueueId) -> Bool,
) -> Bool {
  adds_to_just(before, after, id, message, gets)
    and (not before.is_valid()
      or (replaces_at_most(before, after, id, message.topic, gets)
        and outdates_just(before, after, id, message.topic, gets)
        and is_replaceable_under_latest(before, after, id)))
}

// It's in just the queues that get it.
spec fn adds_to_just(
  before: State,
  after: State,
  id: MessageId,
  message: Message,
  gets: fn(QueueId) -> Bool,
) -> Bool {
  every queue_id: QueueId {
    if gets(queue_id) {
      after.entries.row((queue_id, id)) is not none and after.messages.row(id) == message
    } else {
      identical(after.entries.row((queue_id, id)), before.entries.row((queue_id, id)))
    }
  }
}

// Earlier messages stay in their queues, unless it takes their place.
spec fn replaces_at_most(
  before: State,
  after: State,
  id: MessageId,
  topic: Topic,
  gets: fn(QueueId) -> Bool,
) -> Bool {
  every key: EntryKey {
    key.1 == id
      or identical(after.queued(key), before.queued(key))
      or (after.queued(key) is none and gets(key.0) and before.may_replace(key, topic))
  }
}

// Of those that stay, it outdates just the ones of its topic, in the `latest` queues that get it.
spec fn outdates_just(
  before: State,
  after: State,
  id: MessageId,
  topic: Topic,
  gets: fn(QueueId) -> Bool,
) -> Bool {
  every key: EntryKey {
    after.entries.row(key) is none
      or after.is_outdated(key)
        == if gets(key.0) {
          key.1 != id and (before.is_outdated(key) or before.would_outdate(key, topic))
        } else {
          before.is_outdated(key)
        }
  }
}

// A later message can outdate it in just those queues that have `latest` now.
spec fn is_replaceable_under_latest(before: State, after: State, id: MessageId) -> Bool {
  every queue_id: QueueId {
    if after.entries.row((queue_id, id)) is some(entry) {
      (entry.topic is not none) == before.has_policy_spec(queue_id, :latest)
    }
  }
}

// Each queue has all the accepted messages that it wants. A `latest` queue may lack one that's
// followed by another of its topic, so it still has the newest.
spec fn adds_all_wanted(before: State, after: State, accepted: [Message]) -> Bool {
  every key: EntryKey {
    at = key.1 - before.id_for(0)
    if 0 <= at < accepted.size and after.takes(key.0, accepted[at].topic) {
      after.queued(key) == accepted[at]
        or (before.has_policy_spec(key.0, :latest)
          and any later in at + 1..accepted.size { accepted[later].topic == accepted[at].topic })
    }
  }
}

// Whatever has a new number is the accepted message with that number, in a queue that wants it.
spec fn adds_only_wanted(before: State, after: State, accepted: [Message]) -> Bool {
  every key: EntryKey {
    at = key.1 - before.id_for(0)
    if at >= 0 and after.queued(key) is some(message) {
      at < accepted.size and message == accepted[at] and before.takes(key.0, message.topic)
    }
  }
}

// Earlier messages stay in their queues, unless an accepted one takes their place.
spec fn keeps_earlier(before: State, after: State, accepted: [Message]) -> Bool {
  every key: EntryKey {
    key.1 >= before.id_for(0)
      or identical(after.queued(key), before.queued(key))
      or (after.queued(key) is none and any message in accepted {
        before.takes(key.0, message.topic) and before.may_replace(key, message.topic)
      })
  }
}

// These entries go, and the rest stay as they were.
spec fn removes_just(before: State, after: State, goes: fn(EntryKey) -> Bool) -> Bool {
  every key: EntryKey {
    if goes(key) {
      after.entries.row(key) is none
    } else {
      identical(after.entries.row(key), before.entries.row(key))
    }
  }
}

// Some of these entries may go, and the rest stay as they were.
spec fn removes_at_most(before: State, after: State, may_go: fn(EntryKey) -> Bool) -> Bool {
  every key: EntryKey {
    identical(after.entries.row(key), before.entries.row(key))
      or (after.entries.row(key) is none and may_go(key))
  }
}

// Each of the settled messages that the listener held is parked if it's in `parked`, and otherwise
// goes from the listener's queue. Every other entry stays as it was.
spec fn settles_just(
  before: State,
  after: State,
  seat: Seat,
  settled: [MessageId],
  parked: [MessageId],
) -> Bool {
  every key: EntryKey {
    is_held =
      key.0 == seat.queue_id and before.member_at(seat) is some(member) and member.held.has(key.1)
    if is_held and settled.has(key.1) {
      identical(
        after.entries.row(key),
        if parked.has(key.1) { before.once_parked(key) } else { none },
      )
    } else {
      identical(after.entries.row(key), before.entries.row(key))
    }
  }
}

spec fn keeps_subscriptions(before: State, after: State) -> Bool {
  every id: QueueId {
    identical(after.queues.row(id)?.subscription, before.queues.row(id)?.subscription)
  }
}

// These listeners are no longer connected, and nobody else comes or goes.
spec fn disconnects_just(before: State, after: State, leaves: fn(Seat) -> Bool) -> Bool {
  every seat: Seat {
    (after.member_at(seat) is none) == (leaves(seat) or before.member_at(seat) is none)
  }
}

spec fn keeps_connections(before: State, after: State) -> Bool {
  every seat: Seat {
    (after.member_at(seat) is none) == (before.member_at(seat) is none)
  }
}

// No subscription changes. Only a listener that chose it can be disconnected, and nothing is taken
// back from any other.
spec fn keeps_listeners(before: State, after: State) -> Bool {
  keeps_subscriptions(before, after)
    and every id: QueueId {
      if before.teams.row(id) is none {
        after.teams.row(id) is none
      } else {
        before.has_policy_spec(id, :disconnect) or after.teams.row(id) is not none
      }
    }
    and every key: EntryKey {
      if before.is_held_spec(key) {
        after.is_held_spec(key) or before.has_policy_spec(key.0, :disconnect)
      }
    }
}

// A number that has been used never comes to stand for another message.
spec fn rewrites_nothing(before: State, after: State) -> Bool {
  every id: MessageId {
    id >= before.id_for(0)
      or after.messages.row(id) is none
      or identical(after.messages.row(id), before.messages.row(id))
  }
}
