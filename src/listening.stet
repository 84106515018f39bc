// What listeners do to the state.
part of state

// A name that's already known keeps its backlog, and its new patterns apply from now on.
pub fn State.subscribe(edit self, subscription: Subscription) -> QueueId {
  if subscription.name() is some(name) and @queue_named(name) is some(id) {
    @queues.put(id, Queue { ..@queue(id), subscription })
    return id
  }

  @last_queue_id += 1
  @queues.insert(@last_queue_id, Queue { subscription })
  @last_queue_id
}

fn State.queue_named(self, name: Name) -> QueueId? {
  @queues.all().keys().first_where(id => @queue(id).subscription.name() == name)
}
