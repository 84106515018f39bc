// Sets aside the messages that a listener has given up on. A parked message keeps its entry, so
// it's stored, replaced and swept just as a waiting one is. It's only never handed out.
part of state

// That number isn't parked under that name.
pub data NotParked {}

fn State.is_parked(self, key: EntryKey) -> Bool {
  claim result == @is_parked_spec(key)

  @entries.get(key)?.is_parked == true
}

spec fn State.is_parked_spec(self, key: EntryKey) -> Bool { @entries.row(key)?.is_parked == true }

// Whether a message is waiting or held.
spec fn State.is_in_backlog(self, key: EntryKey) -> Bool { @entries.row(key)?.is_parked == false }

// What parking leaves of an entry. Nobody could retry it without a name, or should once it's
// outdated.
spec fn State.once_parked(self, key: EntryKey) -> Entry? {
  entry = @entries.row(key) else return none
  is_unnamed = @queues.row(key.0)?.subscription.owner == :unnamed
  if is_unnamed or @is_outdated_in_latest_spec(key) { return none }
  Entry { ..entry, is_parked: true }
}

fn State.park(edit self, queue_id: QueueId, id: MessageId) {
  claim identical(@entries.row((queue_id, id)), (old self).once_parked((queue_id, id)))
    and @entries.differs_only_at(old @entries, (queue_id, id))
  claim if (old self).is_consistent() { @is_consistent() }
  claim @totals().last_id == (old self).totals().last_id
  claim keeps_listeners(old self, self) and @queues.differs_only_at(old @queues, queue_id)
  claim rewrites_nothing(old self, self) and outdates_nothing(old self, self)
  claim every each: MessageId {
    if @is_stray(each) { (old self).is_stray(each) }
  }

  claim if @entries.row((queue_id, id)) is not none {
    identical(@messages, old @messages) and @totals() == (old self).totals()
  }

  if @queue(queue_id).subscription.owner is :unnamed or @is_outdated_in_latest((queue_id, id)) {
    return @dequeue(queue_id, id)
  }

  entry = @entries.get((queue_id, id)) else panic("the queue has the message")
  if entry.is_parked { panic("a parked message isn't handed out") }
  @entries.put((queue_id, id), Entry { ..entry, is_parked: true })
  _ = @queues.update(queue_id, queue => {
    queue.backlog -= 1
    queue.parked += 1
  })
}

// Returns the numbers of a name's parked messages, oldest first, in batches that each end once
// their messages take `batch_size` bytes.
pub fn State.find_parked(self, name: Name, batch_size: Size) -> List<List<MessageId>> {
  queue_id = @queue_named(name) else fail NameError.unknown

  // Parked messages are usually near the front, so counting saves reading a long backlog.
  var left = @queue(queue_id).parked, batches = List<List<MessageId>>(), room = 0
  for row in @entries.all().under(queue_id) {
    if left == 0 { break }
    entry = row.value()
    if not entry.is_parked { continue }
    if room <= 0 {
      batches.push([])
      room = batch_size
    }

    batches[batches.size - 1].push(entry.message_id)
    room -= entry.cost
    left -= 1
  }

  batches
}

// Returns those of these messages that are still parked under a name.
pub fn State.read_parked(self, name: Name, ids: [MessageId]) -> List<(MessageId, Message)> {
  queue_id = @queue_named(name) else fail NameError.unknown
  @messages.get_all(ids.filter(id => @is_parked((queue_id, id))))
}

pub fn State.drop_parked(edit self, name: Name, id: MessageId) {
  claim if (old self).is_valid() { @is_valid() }
  claim identical(@teams, old @teams) and keeps_listeners(old self, self)
  claim @totals().last_id == (old self).totals().last_id
  claim rewrites_nothing(old self, self) and outdates_nothing(old self, self)

  // It deletes that message from that name's queue if it's parked there, and nothing else from any.
  claim if fails { identical(self, old self) }
  claim if (old self).is_valid() {
    succeeds == any queue_id: QueueId {
      (old self).is_named(queue_id, name) and (old self).is_parked_spec((queue_id, id))
    }
  }

  claim if (old self).is_valid() {
    every key: EntryKey {
      if (old self).is_named(key.0, name) and key.1 == id and (old self).is_parked_spec(key) {
        @entries.row(key) is none
      } else {
        identical(@entries.row(key), (old @entries).row(key))
      }
    }
  }

  queue_id = @queue_named(name) else fail NameError.unknown
  if not @is_parked((queue_id, id)) { fail NotParked {} }
  @dequeue(queue_id, id)
}
