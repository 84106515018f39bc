// Drops the messages that a `latest` queue only kept because a connection held them.
part of state

// Whether a `latest` queue has been given a newer message of this one's topic. That one took its
// place in `newest`, and it never gets it back, even once the newer one has been acknowledged.
fn State.has_newer(self, key: EntryKey) -> Bool {
  claim result == (@has_policy_spec(key.0, :latest) and @is_outdated(key))

  @has_policy(key.0, :latest)
    and @entries.get(key)?.topic is some(topic)
    and @newest.get((key.0, topic)) != key.1
}

// Whether an outdated message is waiting in a `latest` queue, where it could be handed out.
spec fn State.is_stale(self, key: EntryKey) -> Bool {
  @has_policy_spec(key.0, :latest) and @is_outdated(key) and not @is_held_spec(key)
}

// Removes just those of these messages that are stale.
pub fn State.drop_stale(edit self, queue_id: QueueId, ids: [MessageId]) {
  claim if (old self).is_valid() { @is_valid() }
  claim if (old self).is_consistent() { @is_consistent() }
  claim every id: MessageId {
    if @is_stray(id) { (old self).is_stray(id) }
  }

  claim identical(@teams, old @teams) and keeps_listeners(old self, self)
  claim @totals().last_id == (old self).totals().last_id
  claim rewrites_nothing(old self, self) and outdates_nothing(old self, self)
  claim every key: EntryKey {
    if key.0 == queue_id and ids.has(key.1) and (old self).is_stale(key) {
      @entries.row(key) is none
    } else {
      identical(@entries.row(key), (old @entries).row(key))
    }
  }

  for at, id in ids {
    invariant if (old self).is_consistent() { @is_consistent() }
    invariant every id: MessageId {
      if @is_stray(id) { (old self).is_stray(id) }
    }

    invariant identical(@teams, old @teams) and keeps_listeners(old self, self)
    invariant @totals().last_id == (old self).totals().last_id
    invariant rewrites_nothing(old self, self) and outdates_nothing(old self, self)
    invariant every each: EntryKey {
      if each.0 == queue_id and ids[..at].has(each.1) and (old self).is_stale(each) {
        @entries.row(each) is none
      } else {
        identical(@entries.row(each), (old @entries).row(each))
      }
    }

    if @has_newer((queue_id, id)) and not @is_held((queue_id, id)) { @dequeue(queue_id, id) }
  }
}

// There can only be any after a restart, which ends connections without their leaving.
pub fn State.find_stale(self, queue_id: QueueId) -> List<MessageId> {
  if not @has_policy(queue_id, :latest) { return [] }

  // An entry is listed in `newest` unless it's outdated or was queued under another policy. What
  // was held is near the front, so counting saves reading the rest of a long backlog.
  queue = @queue(queue_id)
  var unlisted = queue.backlog + queue.parked - @newest.count_under(queue_id)
  var found = List<MessageId>()
  for row in @entries.all().under(queue_id) {
    if unlisted == 0 { break }
    if row.value().topic is none {
      unlisted -= 1
    } else if @has_newer(row.key()) {
      unlisted -= 1
      found.push(row.key().1)
    }
  }

  found
}
