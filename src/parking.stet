// Sets aside the messages that a listener has given up on. A parked message keeps its entry, so
// it's stored, replaced and swept just as a waiting one is. It's only never handed out.
part of state

spec fn State.is_parked(self, key: EntryKey) -> Bool { @entries.row(key)?.is_parked == true }

// Whether a message is waiting or held.
spec fn State.is_in_backlog(self, key: EntryKey) -> Bool { @entries.row(key)?.is_parked == false }

// What parking leaves of an entry. Nobody could retry it without a name, or should once it's
// outdated.
spec fn State.once_parked(self, key: EntryKey) -> Entry? {
  entry = @entries.row(key) else return none
  is_unnamed = @queues.row(key.0)?.subscription.owner == :unnamed
  if is_unnamed or (@chose(key.0, :latest) and @is_outdated(key)) { return none }
  Entry { ..entry, is_parked: true }
}

fn State.park(edit self, queue_id: QueueId, id: MessageId) {
  claim identical(@entries.row((queue_id, id)), (old self).once_parked((queue_id, id)))
    and @entries.differs_only_at(old @entries, (queue_id, id))
  claim if (old self).is_consistent() { @is_consistent() }
  claim @totals().last_id == (old self).totals().last_id
  claim keeps_listeners(old self, self) and @queues.differs_only_at(old @queues, queue_id)
  claim rewrites_nothing(old self, self) and outdates_nothing(old self, self)
  claim every each: MessageId {
    if @is_stray(each) { (old self).is_stray(each) }
  }

  if @queue(queue_id).subscription.owner is :unnamed or @has_newer((queue_id, id)) {
    return @dequeue(queue_id, id)
  }

  entry = @entries.get((queue_id, id)) else panic("the queue has the message")
  if entry.is_parked { panic("a parked message isn't handed out") }
  @entries.put((queue_id, id), Entry { ..entry, is_parked: true })
  _ = @queues.update(queue_id, queue => {
    queue.backlog -= 1
    queue.parked += 1
  })
}
