// Puts a new message in the queues that want it.
part of state

// Stops at the first message that there's no room for, so that a publisher's messages have no gap.
pub fn State.publish_all(edit self, messages: [Message], capacity: Size) -> List<MessageId> {
  var ids = List<MessageId>()
  for message in messages { ids.push(@publish(message, capacity) else break) }
  ids
}

// Returns the message's number, or none if there's no room for it. A message that nobody wants
// isn't stored, so it needs none.
pub fn State.publish(edit self, message: Message, capacity: Size) -> MessageId? {
  takers = @queues_that_want(message.topic)
  cost = message.cost()
  var totals = @totals()
  id = totals.last_id + 1
  if not takers.is_empty() {
    if totals.used_bytes + cost > capacity { return none }
    @messages.insert(id, message)
    totals.used_bytes += cost
  }

  totals.last_id = id
  @set_totals(totals)
  for queue_id in takers {
    @enqueue(queue_id, id, message.topic, cost)
    @disconnect_laggards(queue_id, capacity)
    @hand_out(queue_id)
  }

  id
}

fn State.queues_that_want(self, topic: Topic) -> List<QueueId> {
  words = topics.words_of(topic)
  @queues.all().keys().filter(id => @queue(id).subscription.wants(words) and not @is_abandoned(id))
}

fn State.enqueue(edit self, queue_id: QueueId, id: MessageId, topic: Topic, cost: Size) {
  replaces_older = @queue(queue_id).subscription.policy is :latest
  entry = Entry { message_id: id, cost, topic: if replaces_older { topic } else { none } }
  @entries.insert((queue_id, id), entry)
  @entry_counts.put(id, (@entry_counts.get(id) else 0) + 1)
  _ = @queues.update(queue_id, queue => {
    queue.backlog += 1
    queue.bytes += cost
  })

  if replaces_older { @replace_older(queue_id, id, topic) }
}

// A message that a listener has been handed stays, so one that keeps up gets them all.
fn State.replace_older(edit self, queue_id: QueueId, id: MessageId, topic: Topic) {
  if @newest.get((queue_id, topic)) is some(older) and not @is_held(queue_id, older) {
    @dequeue(queue_id, older)
  }

  @newest.put((queue_id, topic), id)
}

fn State.is_held(self, queue_id: QueueId, id: MessageId) -> Bool {
  @teams.get(queue_id) is some(team) and team.holds(id)
}

fn State.disconnect_laggards(edit self, queue_id: QueueId, capacity: Size) {
  queue = @queue(queue_id)
  if queue.subscription.policy is not :disconnect { return }
  team = @teams.get(queue_id) else return
  limit = if queue.is_crowding_others(capacity) { 0 } else { queue.subscription.limit }
  for member_id in team.laggards(queue.backlog, limit) {
    @remove_member(Seat { queue_id, member_id })
  }
}

// Large messages could fill the storage well before a listener reached its limit. Disconnecting
// only frees any if it has no name.
fn Queue.is_crowding_others(self, capacity: Size) -> Bool {
  @subscription.owner is :unnamed and @backlog > 1 and @bytes > capacity / 4
}
