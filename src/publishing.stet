// Puts a new message in the queues that want it.
part of state

// Stops at the first message that there's no room for, so that a publisher's messages have no gap.
pub fn State.publish_all(edit self, messages: [Message], capacity: Size) -> List<MessageId> {
  var ids = List<MessageId>()
  for message in messages { ids.push(@publish(message, capacity) else break) }
  ids
}

// Returns the message's number, or none if there's no room for it. A message that nobody wants
// isn't stored, so it needs none.
pub fn State.publish(edit self, message: Message, capacity: Size) -> MessageId? {
  takers = @queues_that_want(message.topic)
  cost = message.cost()
  if not takers.is_empty() {
    if @used_bytes + cost > capacity { return none }
    @messages.insert(@last_id + 1, message)
    @used_bytes += cost
  }

  @last_id += 1
  for queue_id in takers { @enqueue(queue_id, @last_id, message.topic, cost) }
  @last_id
}

fn State.queues_that_want(self, topic: Topic) -> List<QueueId> {
  words = topics.words_of(topic)
  @queues.all().keys().filter(id => @queue(id).subscription.wants(words) and not @is_abandoned(id))
}

fn State.enqueue(edit self, queue_id: QueueId, id: MessageId, topic: Topic, cost: Size) {
  replaces_older = @queue(queue_id).subscription.policy is :latest
  @entries.insert((id, queue_id), Entry { cost, topic: if replaces_older { topic } else { none } })
  _ = @queues.update(queue_id, queue => {
    queue.backlog += 1
    queue.bytes += cost
  })

  if replaces_older { @replace_older(queue_id, id, topic) }
  @hand_out(queue_id)
}

// A message that a listener has been handed stays, so one that keeps up gets them all.
fn State.replace_older(edit self, queue_id: QueueId, id: MessageId, topic: Topic) {
  if @newest.get((queue_id, topic)) is some(older) and not @is_held(queue_id, older) {
    @dequeue(queue_id, older)
  }

  @newest.put((queue_id, topic), id)
}

fn State.is_held(self, queue_id: QueueId, id: MessageId) -> Bool {
  @teams.get(queue_id) is some(team) and team.holds(id)
}
