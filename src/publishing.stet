// Puts a new message in the queues that want it.
part of state

// Returns how many of these new messages make a portion, going by the ones that they may replace.
pub fn State.count_to_publish(self, messages: [Message]) -> Size {
  // Leaving out the small queues usually saves reading the disk at all.
  large = @queues.all()
    .keys()
    .filter(id => @has_policy(id, :latest) and @queue(id).bytes > portions.bytes_to_delete)
  portions.count_to_delete(messages, message => large.sum(queue_id => {
    if @newest.get((queue_id, message.topic)) is some(id) { @cost_in(queue_id, id) } else { 0 }
  }))
}

// Stops at the first message that there's no room for, so that a publisher's messages have no gap.
pub fn State.publish_all(edit self, messages: [Message], capacity: Size) -> List<MessageId> {
  // The first messages are accepted, and get the next numbers.
  claim result.size <= messages.size
  claim every at, id in result { id == (old self).id_for(at) }
  claim @id_for(0) == (old self).id_for(result.size)

  // **Full storage.** It only stops at a message that's wanted and doesn't fit, and it never takes
  // the storage over the limit.
  claim if (old self).is_valid() and messages.get(result.size) is some(refused) {
    @is_wanted(refused.topic) and @stored_bytes() + room_for(refused) > capacity
  }

  claim if (old self).is_valid() { @stored_bytes() <= max(capacity, (old self).stored_bytes()) }

  // **Delivery.**
  claim rewrites_nothing(old self, self) and keeps_listeners(old self, self)
  claim if (old self).is_valid() {
    adds_all_wanted(old self, self, messages[..result.size])
      and adds_only_wanted(old self, self, messages[..result.size])
      and keeps_earlier(old self, self, messages[..result.size])
  }

  // Bookkeeping.
  claim stays_valid_and_fresh(old self, self)

  var ids = List<MessageId>()
  for done, message in messages {
    invariant stays_valid_and_fresh(old self, self)
    invariant rewrites_nothing(old self, self) and keeps_listeners(old self, self)
    invariant ids.size == done and @id_for(0) == (old self).id_for(done)
    invariant every at, id in ids { id == (old self).id_for(at) }
    invariant @totals().used_bytes <= max(capacity, (old self).totals().used_bytes)
    invariant if (old self).is_valid() { adds_all_wanted(old self, self, messages[..done]) }
    invariant if (old self).is_valid() { adds_only_wanted(old self, self, messages[..done]) }
    invariant if (old self).is_valid() { keeps_earlier(old self, self, messages[..done]) }

    ids.push(@publish(message, capacity) else break)
  }

  ids
}

// Returns the message's number, or none if there's no room for it. A message that nobody wants
// isn't stored, so it needs none.
pub fn State.publish(edit self, message: Message, capacity: Size) -> MessageId? {
  spec is_wanted = (old self).is_wanted(message.topic)
  spec fits = (old self).totals().used_bytes + message.cost() <= capacity

  // **Full storage.** A message is refused just when it has to be stored and doesn't fit, and then
  // nothing changes.
  claim (result is none) == (is_wanted and not fits)
  claim if (old self).is_valid() {
    (result is none) == (is_wanted and (old self).stored_bytes() + room_for(message) > capacity)
  }

  claim if result is none { identical(self, old self) }
  claim @totals().used_bytes <= max(capacity, (old self).totals().used_bytes)

  // **Delivery.** An accepted message has the next number, and goes to the queues that want it.
  claim rewrites_nothing(old self, self) and keeps_listeners(old self, self)
  claim if result is some(id) {
    id == (old self).id_for(0)
      and @totals().last_id == id
      and delivers(old self, self, id, message, each => (old self).takes(each, message.topic))
  }

  // Bookkeeping.
  claim stays_valid_and_fresh(old self, self)

  takers = @queues_that_want(message.topic)
  cost = message.cost()
  var totals = @totals()
  id = totals.last_id + 1
  if not takers.is_empty() {
    if totals.used_bytes + cost > capacity { return none }
    @messages.insert(id, message)
    totals.used_bytes += cost
  }

  totals.last_id = id
  @set_totals(totals)
  for at, queue_id in takers {
    invariant delivers(old self, self, id, message, each => takers[..at].has(each))
    invariant rewrites_nothing(old self, self) and keeps_listeners(old self, self)
    invariant is_partly_published(old self, self, id, takers, at)
    invariant @totals().last_id == id and @totals().used_bytes <= totals.used_bytes
    invariant takers.is_empty() or @messages.row(id) == message

    @enqueue(queue_id, id, message.topic, cost)
    @disconnect_laggards(queue_id, capacity)
    @hand_out(queue_id)
  }

  id
}

fn State.queues_that_want(self, topic: Topic) -> List<QueueId> {
  claim result.all_distinct(id => id)
  claim every queue_id: QueueId { result.has(queue_id) == @takes(queue_id, topic) }

  words = topics.words_of(topic)
  var takers = List<QueueId>()
  ids = @queues.all().keys()
  for at, id in ids {
    invariant takers.all_distinct(each => each)
    invariant every queue_id: QueueId {
      takers.has(queue_id) == (ids[..at].has(queue_id) and @takes(queue_id, topic))
    }

    if @queue(id).subscription.wants(words) and not @is_abandoned(id) { takers.push(id) }
  }

  takers
}

fn State.enqueue(edit self, queue_id: QueueId, id: MessageId, topic: Topic, cost: Size) {
  claim @entries.row((queue_id, id)) is some(added)
    and (added.topic is not none) == (old self).has_policy_spec(queue_id, :latest)

  // The only entry that can be lost is an older one in this queue, if it keeps just the newest.
  claim every key: EntryKey {
    identical(@entries.row(key), (old @entries).row(key))
      or key == (queue_id, id)
      or (@entries.row(key) is none
        and key.0 == queue_id
        and key.1 < id
        and (old self).queue(queue_id).subscription.policy is :latest)
  }

  // That one has the same topic, and nobody holds it.
  claim if (old self).is_consistent() {
    replaces_at_most(old self, self, id, topic, each => each == queue_id)
      and outdates_just(old self, self, id, topic, each => each == queue_id)
  }

  // Bookkeeping.
  claim rewrites_nothing(old self, self) and keeps_listeners(old self, self)
  claim uses_no_number(old self, self) and @totals().used_bytes <= (old self).totals().used_bytes
  claim identical(@messages.row(id), (old @messages).row(id))
  claim identical(@teams, old @teams) and @queues.differs_only_at(old @queues, queue_id)
  claim adds_no_strays(old self, self) and not @is_stray(id)
  claim if (old self).is_consistent() { stays_fresh(old self, self) }
  claim if (old self).is_last_message(id, topic, cost) { stays_consistent(old self, self) }
  claim if (old self).is_sound(queue_id)
      and not (@teams.row(queue_id) is some(team) and team.has_reached(id)) {
    @is_sound(queue_id)
  }

  replaces_older = @queue(queue_id).subscription.policy is :latest
  entry = Entry { message_id: id, cost, topic: if replaces_older { topic } else { none } }
  @add_entry(queue_id, entry)
  if replaces_older { @replace_older(queue_id, id, topic) }
}

fn State.add_entry(edit self, queue_id: QueueId, entry: Entry) {
  proved require not entry.is_parked

  // Bookkeeping.
  claim if (old self).is_consistent() and (old self).is_whole((queue_id, entry.message_id), entry) {
    @is_consistent()
  }

  id = entry.message_id
  @entries.insert((queue_id, id), entry)
  @entry_counts.put(id, (@entry_counts.get(id) else 0) + 1)
  _ = @queues.update(queue_id, queue => {
    queue.backlog += 1
    queue.bytes += entry.cost
  })
}

fn State.disconnect_laggards(edit self, queue_id: QueueId, capacity: Size) {
  claim identical(self, State { ..old self, teams: @teams })
  claim @teams.differs_only_at(old @teams, queue_id)
  claim keeps_listeners(old self, self)

  // Bookkeeping.
  claim if (old self).is_sound(queue_id) { @is_sound(queue_id) }

  queue = @queue(queue_id)
  if queue.subscription.policy is not :disconnect { return }
  team = @teams.get(queue_id) else return
  limit = if queue.is_crowding_others(capacity) { 0 } else { queue.subscription.limit }
  for member_id in team.laggards(queue.backlog, limit) {
    @remove_member(Seat { queue_id, member_id })
  }
}

// Large messages could fill the storage well before a listener reached its limit. Disconnecting
// only frees any if it has no name.
fn Queue.is_crowding_others(self, capacity: Size) -> Bool {
  @subscription.owner is :unnamed and @backlog > 1 and @bytes > capacity / 4
}
