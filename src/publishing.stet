// Puts a new message in the queues that want it.
part of state

// Stops at the first message that there's no room for, so that a publisher's messages have no gap.
pub fn State.publish_all(edit self, messages: [Message], capacity: Size) -> List<MessageId> {
  var ids = List<MessageId>()
  for message in messages { ids.push(@publish(message, capacity) else break) }
  ids
}

// Returns the message's number, or none if there's no room for it. A message that nobody wants
// isn't stored, so it needs none.
pub fn State.publish(edit self, message: Message, capacity: Size) -> MessageId? {
  takers = @queues_that_want(message.topic)
  entry = Entry { topic: message.topic, cost: message.cost() }
  if not takers.is_empty() {
    if @used_bytes + entry.cost > capacity { return none }
    @messages.insert(@last_id + 1, message)
    @used_bytes += entry.cost
  }

  @last_id += 1
  for queue_id in takers { @enqueue(queue_id, @last_id, entry) }
  @last_id
}

fn State.queues_that_want(self, topic: Topic) -> List<QueueId> {
  words = topics.words_of(topic)
  @queues.all().keys().filter(id => @queue(id).subscription.wants(words) and not @is_abandoned(id))
}

fn State.enqueue(edit self, queue_id: QueueId, id: MessageId, entry: Entry) {
  @entries.insert((id, queue_id), entry)
  _ = @queues.update(queue_id, queue => {
    queue.backlog += 1
    queue.bytes += entry.cost
  })

  @hand_out(queue_id)
}
