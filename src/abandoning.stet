// Clears away the queues that nobody will come back for. A queue can be too long to delete in one
// change, so it's first abandoned, and then swept in portions.
part of state

// That's true of an unnamed listener's queue once it has left, and so after any restart.
pub fn State.is_abandoned(self, queue_id: QueueId) -> Bool {
  @queue(queue_id).subscription.owner is :unnamed and not @teams.has(queue_id)
}

pub fn State.first_abandoned(self) -> QueueId? {
  @queues.all().keys().first_where(id => @is_abandoned(id))
}

// Ends a durable subscription by taking its name away.
pub fn State.forget(edit self, name: Name) -> QueueId {
  // It takes the name from a queue that nobody is connected to, and changes nothing else.
  claim if succeeds {
    (old self).is_named(result, name)
      and @teams.row(result) is none
      and @queues.row(result)?.subscription.owner == :unnamed
      and @queues.differs_only_at(old @queues, result)
      and identical(self, State { ..old self, queues: @queues })
  }

  claim if succeeds and (old self).is_valid() { not @knows(name) }
  claim if fails {
    identical(self, old self) and (not @knows(name) or @is_in_use(name))
  }

  // Bookkeeping.
  claim stays_valid(old self, self)

  queue_id = @queue_named(name) else fail NameError.unknown
  if @teams.has(queue_id) { fail NameError.in_use }
  _ = @queues.update(queue_id, queue => { queue.subscription.owner = :unnamed })
  queue_id
}

// Removes a portion of an abandoned queue, of up to `count` entries, and the queue itself once it's
// empty.
pub fn State.sweep(edit self, queue_id: QueueId, count: Size) {
  // A sweep takes nothing from a queue that has a name or a listener.
  claim every key: EntryKey {
    identical(@entries.row(key), (old @entries).row(key))
      or ((old @queues).row(key.0)?.subscription.owner == :unnamed
        and (old @teams).row(key.0) is none)
  }

  // Nor does it end such a subscription, even if its queue is empty.
  claim every id: QueueId {
    identical(@queues.row(id), (old @queues).row(id))
      or ((old @queues).row(id)?.subscription.owner == :unnamed and (old @teams).row(id) is none)
  }

  // Bookkeeping.
  claim stays_valid(old self, self) and outdates_nothing(old self, self)

  if not @queues.has(queue_id) or not @is_abandoned(queue_id) { return }
  entries = @entries.all().under(queue_id).limit(count).to_list()
  portion = entries.first_items(portions.count_to_delete(entries, ((_, entry)) => entry.cost))
  for ((_, id), _) in portion {
    invariant stays_valid(old self, self)

    @dequeue(queue_id, id)
  }

  if @queue(queue_id).is_empty() { @queues.remove(queue_id) }
}
