// Puts a new message in the queues that want it.
part of state

// Returns how many of these new messages make a portion, going by the ones that they may replace.
pub fn State.count_to_publish(self, messages: [Message]) -> Size {
  // Leaving out the small queues usually saves reading the disk at all.
  large = @queues.all()
    .keys()
    .filter(id => @has_policy(id, :latest) and @queue(id).bytes > portions.bytes_to_delete)
  portions.count_to_delete(messages, message => large.sum(queue_id => {
    if @newest.get((queue_id, message.topic)) is some(id) { @cost_in(queue_id, id) } else { 0 }
  }))
}

// Stops at the first message that there's no room for, so that a publisher's messages have no gap.
pub fn State.publish_all(edit self, messages: [Message], capacity: Size) -> List<MessageId> {
  claim if (old self).is_valid() { @is_valid() }
  claim if (old self).is_valid() and (old self).is_fresh() { @is_fresh() }

  // The first messages are accepted, and get the next numbers.
  claim result.size <= messages.size
  claim every at, id in result { id == (old self).id_for(at) }
  claim @id_for(0) == (old self).id_for(result.size)

  // **Full storage.** It only stops at a message that's wanted and doesn't fit, and it never takes
  // the storage over the limit.
  claim if (old self).is_valid() and messages.get(result.size) is some(refused) {
    @is_wanted(refused.topic) and @stored_bytes() + room_for(refused) > capacity
  }

  claim if (old self).is_valid() { @stored_bytes() <= max(capacity, (old self).stored_bytes()) }

  // **Delivery.**
  claim rewrites_nothing(old self, self)
  claim keeps_listeners(old self, self)
  claim if (old self).is_valid() {
    adds_all_wanted(old self, self, messages[..result.size])
      and adds_only_wanted(old self, self, messages[..result.size])
      and keeps_earlier(old self, self, messages[..result.size])
  }

  var ids = List<MessageId>()
  for done, message in messages {
    invariant if (old self).is_valid() { @is_valid() }
    invariant rewrites_nothing(old self, self)
    invariant if (old self).is_valid() and (old self).is_fresh() { @is_fresh() }
    invariant ids.size == done and @id_for(0) == (old self).id_for(done)
    invariant every at, id in ids { id == (old self).id_for(at) }
    invariant @totals().used_bytes <= max(capacity, (old self).totals().used_bytes)
    invariant keeps_listeners(old self, self)
    invariant if (old self).is_valid() { adds_all_wanted(old self, self, messages[..done]) }
    invariant if (old self).is_valid() { adds_only_wanted(old self, self, messages[..done]) }
    invariant if (old self).is_valid() { keeps_earlier(old self, self, messages[..done]) }

    ids.push(@publish(message, capacity) else break)
  }

  ids
}

// Returns the message's number, or none if there's no room for it. A message that nobody wants
// isn't stored, so it needs none.
pub fn State.publish(edit self, message: Message, capacity: Size) -> MessageId? {
  spec is_wanted = (old self).is_wanted(message.topic)
  spec fits = (old self).totals().used_bytes + message.cost() <= capacity

  claim if (old self).is_valid() { @is_valid() }
  claim if (old self).is_valid() and (old self).is_fresh() { @is_fresh() }

  // **Full storage.** A message is refused just when it has to be stored and doesn't fit, and then
  // nothing changes.
  claim (result is none) == (is_wanted and not fits)
  claim if (old self).is_valid() {
    (result is none) == (is_wanted and (old self).stored_bytes() + room_for(message) > capacity)
  }

  claim if result is none { identical(self, old self) }
  claim rewrites_nothing(old self, self)
  claim @totals().used_bytes <= max(capacity, (old self).totals().used_bytes)
  claim keeps_listeners(old self, self)

  // **Delivery.** An accepted message has the next number, and is in just the queues that want it.
  claim if result is some(id) {
    id == (old self).totals().last_id + 1 and @totals().last_id == id
  }

  claim if result is some(id) {
    every queue_id: QueueId {
      if (old self).takes(queue_id, message.topic) {
        @entries.row((queue_id, id)) is not none and @messages.row(id) == message
      } else {
        identical(@entries.row((queue_id, id)), (old @entries).row((queue_id, id)))
      }
    }
  }

  // **Earlier messages** stay in their queues, unless this one takes their place.
  claim if (old self).is_valid() and result is some(id) {
    every key: EntryKey {
      key.1 == id
        or identical(@queued(key), (old self).queued(key))
        or (@queued(key) is none
          and (old self).takes(key.0, message.topic)
          and (old self).may_replace(key, message.topic))
    }
  }

  // Of those that stay, it outdates just the ones of its topic, in the `latest` queues that get it.
  claim if (old self).is_valid() and result is some(id) {
    every key: EntryKey {
      @entries.row(key) is none
        or @is_outdated(key)
          == (key.1 != id
            and ((old self).is_outdated(key)
              or ((old self).takes(key.0, message.topic)
                and (old self).would_outdate(key, message.topic))))
    }
  }

  // A later message can outdate this one in just those queues that have `latest` now.
  claim if (old self).is_valid() and result is some(id) {
    every queue_id: QueueId {
      if @entries.row((queue_id, id)) is some(entry) {
        (entry.topic is not none) == (old self).has_policy_spec(queue_id, :latest)
      }
    }
  }

  takers = @queues_that_want(message.topic)
  cost = message.cost()
  var totals = @totals()
  id = totals.last_id + 1
  if not takers.is_empty() {
    if totals.used_bytes + cost > capacity { return none }
    @messages.insert(id, message)
    totals.used_bytes += cost
  }

  totals.last_id = id
  @set_totals(totals)
  for at, queue_id in takers {
    invariant @totals().last_id == id and (takers.is_empty() or @messages.row(id) == message)
    invariant rewrites_nothing(old self, self)
    invariant @totals().used_bytes <= totals.used_bytes
    invariant keeps_listeners(old self, self)
    invariant every each: QueueId {
      if takers[..at].has(each) {
        @entries.row((each, id)) is not none
      } else {
        identical(@entries.row((each, id)), (old @entries).row((each, id)))
      }
    }

    invariant if (old self).is_valid() {
      @is_consistent() and every each: MessageId {
        not @is_stray(each) or (each == id and at == 0 and takers.size > 0)
      }
    }

    invariant every each: QueueId {
      takers[..at].has(each)
        or (identical(@teams.row(each), (old @teams).row(each))
          and identical(@queues.row(each), (old @queues).row(each)))
    }

    invariant if (old self).is_valid() {
      every key: EntryKey {
        key.1 == id
          or identical(@queued(key), (old self).queued(key))
          or (@queued(key) is none
            and takers[..at].has(key.0)
            and (old self).may_replace(key, message.topic))
      }
    }

    invariant if (old self).is_valid() {
      every each: QueueId { @is_sound(each) } and every each: QueueId { @is_served(each) }
    }

    invariant if (old self).is_valid() {
      every key: EntryKey {
        @entries.row(key) is none
          or @is_outdated(key)
            == (key.1 != id
              and ((old self).is_outdated(key)
                or (takers[..at].has(key.0) and (old self).would_outdate(key, message.topic))))
      }
    }

    invariant if (old self).is_valid() {
      every key: EntryKey {
        if @entries.row(key) is some(entry) {
          if key.1 == id {
            (entry.topic is not none) == (old self).has_policy_spec(key.0, :latest)
          } else {
            identical(@entries.row(key), (old @entries).row(key))
          }
        }
      }
    }

    invariant if (old self).is_valid() and (old self).is_fresh() { @is_fresh() }

    @enqueue(queue_id, id, message.topic, cost)
    @disconnect_laggards(queue_id, capacity)
    @hand_out(queue_id)
  }

  id
}

fn State.queues_that_want(self, topic: Topic) -> List<QueueId> {
  claim result.all_distinct(id => id)
  claim every queue_id: QueueId { result.has(queue_id) == @takes(queue_id, topic) }

  words = topics.words_of(topic)
  var takers = List<QueueId>()
  ids = @queues.all().keys()
  for at, id in ids {
    invariant takers.all_distinct(each => each)
    invariant every queue_id: QueueId {
      takers.has(queue_id) == (ids[..at].has(queue_id) and @takes(queue_id, topic))
    }

    if @queue(id).subscription.wants(words) and not @is_abandoned(id) { takers.push(id) }
  }

  takers
}

spec fn State.is_last_message(self, id: MessageId, topic: Topic, cost: Size) -> Bool {
  1 <= id
    and id == @totals().last_id
    and @messages.row(id) is some(message)
    and message.topic == topic
    and room_for(message) == cost
}

fn State.enqueue(edit self, queue_id: QueueId, id: MessageId, topic: Topic, cost: Size) {
  claim @entries.row((queue_id, id)) is some(added)
    and (added.topic is not none) == (old self).has_policy_spec(queue_id, :latest)
  claim identical(@messages.row(id), (old @messages).row(id))
  claim @totals().last_id == (old self).totals().last_id
  claim identical(@teams, old @teams) and @queues.differs_only_at(old @queues, queue_id)
  claim keeps_listeners(old self, self)
  claim rewrites_nothing(old self, self)
  claim @totals().used_bytes <= (old self).totals().used_bytes
  claim if (old self).is_consistent() and (old self).is_last_message(id, topic, cost) {
    @is_consistent()
  }

  claim every each: MessageId {
    if @is_stray(each) { (old self).is_stray(each) and each != id }
  }

  claim if (old self).is_sound(queue_id)
      and not (@teams.row(queue_id) is some(team) and team.has_reached(id)) {
    @is_sound(queue_id)
  }

  // The only entry that can be lost is an older one in this queue, if it keeps just the newest.
  claim every key: EntryKey {
    identical(@entries.row(key), (old @entries).row(key))
      or key == (queue_id, id)
      or (@entries.row(key) is none
        and key.0 == queue_id
        and key.1 < id
        and (old self).queue(queue_id).subscription.policy is :latest)
  }

  // That one has the same topic, and nobody holds it.
  claim if (old self).is_consistent() {
    every key: EntryKey {
      key.1 == id
        or identical(@queued(key), (old self).queued(key))
        or (@queued(key) is none and key.0 == queue_id and (old self).may_replace(key, topic))
    }
  }

  claim if (old self).is_consistent() {
    every key: EntryKey {
      @entries.row(key) is none
        or @is_outdated(key)
          == (key != (queue_id, id)
            and ((old self).is_outdated(key)
              or (key.0 == queue_id and (old self).would_outdate(key, topic))))
    }
  }

  claim if (old self).is_consistent() and (old self).is_fresh() { @is_fresh() }

  replaces_older = @queue(queue_id).subscription.policy is :latest
  entry = Entry { message_id: id, cost, topic: if replaces_older { topic } else { none } }
  @add_entry(queue_id, entry)
  if replaces_older { @replace_older(queue_id, id, topic) }
}

fn State.add_entry(edit self, queue_id: QueueId, entry: Entry) {
  proved require not entry.is_parked

  claim if (old self).is_consistent() and (old self).is_whole((queue_id, entry.message_id), entry) {
    @is_consistent()
  }

  id = entry.message_id
  @entries.insert((queue_id, id), entry)
  @entry_counts.put(id, (@entry_counts.get(id) else 0) + 1)
  _ = @queues.update(queue_id, queue => {
    queue.backlog += 1
    queue.bytes += entry.cost
  })
}

fn State.disconnect_laggards(edit self, queue_id: QueueId, capacity: Size) {
  claim identical(self, State { ..old self, teams: @teams })
  claim @teams.differs_only_at(old @teams, queue_id)
  claim keeps_listeners(old self, self)
  claim if (old self).is_sound(queue_id) { @is_sound(queue_id) }

  queue = @queue(queue_id)
  if queue.subscription.policy is not :disconnect { return }
  team = @teams.get(queue_id) else return
  limit = if queue.is_crowding_others(capacity) { 0 } else { queue.subscription.limit }
  for member_id in team.laggards(queue.backlog, limit) {
    @remove_member(Seat { queue_id, member_id })
  }
}

// Large messages could fill the storage well before a listener reached its limit. Disconnecting
// only frees any if it has no name.
fn Queue.is_crowding_others(self, capacity: Size) -> Bool {
  @subscription.owner is :unnamed and @backlog > 1 and @bytes > capacity / 4
}
