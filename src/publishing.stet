// Puts a new message in the queues that want it.
part of state

// A message that nobody wants gets a number, and isn't stored.
pub fn State.publish(edit self, message: Message) -> MessageId {
  takers = @queues_that_want(message.topic)
  @last_id += 1
  if not takers.is_empty() { @messages.insert(@last_id, message) }
  for queue_id in takers { @enqueue(queue_id, @last_id, Entry { topic: message.topic }) }
  @last_id
}

fn State.queues_that_want(self, topic: Topic) -> List<QueueId> {
  words = topics.words_of(topic)
  @queues.all().keys().filter(id => @queue(id).subscription.wants(words))
}

fn State.enqueue(edit self, queue_id: QueueId, id: MessageId, entry: Entry) {
  @entries.insert((id, queue_id), entry)
  _ = @queues.update(queue_id, queue => { queue.backlog += 1 })
  @hand_out(queue_id)
}
