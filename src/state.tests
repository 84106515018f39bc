import ./topics { Pattern }

fn named(name: Name, patterns: List<Pattern>) -> Subscription {
  Subscription { owner: :listener(name), patterns }
}

fn State.post(edit self, topic: Topic) { _ = @publish(Message { topic, body: [] }) }

fn State.waiting(self, queue_id: QueueId) -> List<MessageId> {
  @entries.all_by(it => it.by_queue).under(queue_id).map(row => row.key().0)
}

test "a message is stored once, and queued once for each listener that wants it" {
  var state = State {}
  ann = state.subscribe(named("ann", ["build.*", "**.done"]))
  bo = state.subscribe(named("bo", ["*.done"]))
  state.post("build.done")
  state.post("edit.saved")
  state.post("build.started")

  expect state.waiting(ann) == [1, 3] and state.waiting(bo) == [1]
  expect state.messages.all().keys() == [1, 3]
}

test "new patterns leave a listener's backlog alone" {
  var state = State {}
  ann = state.subscribe(named("ann", ["a"]))
  state.post("a")
  expect state.subscribe(named("ann", ["b"])) == ann
  state.post("a")
  state.post("b")
  expect state.waiting(ann) == [1, 3]
}
