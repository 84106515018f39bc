// The store keeps the messages that a change deletes in memory until it's saved. So whatever may
// delete many does that a portion at a time, in a change for each.
part of state

// A portion ends with the message that brings it to this many bytes.
pub const portion_size = 8 << 20

// Returns how many of the first items make a portion, if each deletes `cost` bytes.
fn count_portion<T>(items: [T], cost: fn(T) -> Int) -> Size {
  var bytes = 0
  for at, item in items {
    if bytes >= portion_size { return at }
    bytes += cost(item)
  }

  items.size
}

// Returns the first portion of these messages of a queue.
pub fn State.first_portion(self, queue_id: QueueId, ids: [MessageId]) -> List<MessageId> {
  claim every id in result { ids.has(id) }

  ids.first_items(count_portion(ids, id => @cost_in(queue_id, id)))
}

// Returns how many of these new messages make a portion, going by the ones that they may replace.
pub fn State.count_to_publish(self, messages: [Message]) -> Size {
  // Leaving out the small queues usually saves reading the disk at all.
  large =
    @queues.all().keys().filter(id => @has_policy(id, :latest) and @queue(id).bytes > portion_size)
  count_portion(messages, message => large.sum(queue_id => {
    if @newest.get((queue_id, message.topic)) is some(id) { @cost_in(queue_id, id) } else { 0 }
  }))
}

fn State.cost_in(self, queue_id: QueueId, id: MessageId) -> Size {
  @entries.get((queue_id, id))?.cost else panic("the queue has the message")
}
