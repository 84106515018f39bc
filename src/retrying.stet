// Puts parked messages back in their queue, under new numbers.
part of state

// A retried message's old and new numbers.
pub data Move { was: MessageId, now: MessageId }

// `refused` is the message that there was no room for, if any.
pub data Retried { moves: List<Move>, refused: MessageId? = none }

// Retries those of these messages that are parked under the name, up to the first that doesn't fit.
pub fn State.retry(edit self, name: Name, ids: [MessageId], capacity: Size) -> Retried {
  claim if (old self).is_valid() { @is_valid() }
  claim if (old self).is_valid() and (old self).is_fresh() { @is_fresh() }
  claim if (old self).is_valid() { rewrites_nothing(old self, self) }
  claim keeps_listeners(old self, self)
  claim @totals().last_id >= (old self).totals().last_id
  claim fails == not (old self).knows(name)
  claim if fails { identical(self, old self) }

  // **Nothing is lost or copied,** for this name or for any other.
  claim if succeeds and (old self).is_valid() {
    every queue_id: QueueId {
      if (old self).is_named(queue_id, name) {
        moves_whole(old self, self, queue_id, result.moves)
          and moves_nothing_else(old self, self, queue_id, result.moves)
      }
    }
  }

  // It only retries those that it's asked to, and all of them unless one doesn't fit.
  claim if succeeds {
    every move in result.moves { ids.has(move.was) }
  }

  claim if succeeds and (old self).is_valid() {
    every queue_id: QueueId {
      if (old self).is_named(queue_id, name) {
        if result.refused is some(id) {
          ids.has(id) and @is_parked((queue_id, id)) and @lacks_room_for(id, capacity)
        } else {
          every id in ids { not @is_parked((queue_id, id)) }
        }
      }
    }
  }

  claim if (old self).is_valid() { @stored_bytes() <= max(capacity, (old self).stored_bytes()) }

  queue_id = @queue_named(name) else fail NameError.unknown
  var moves = List<Move>()
  for at, id in ids {
    invariant if (old self).is_valid() { @is_valid() }
    invariant if (old self).is_valid() and (old self).is_fresh() { @is_fresh() }
    invariant if (old self).is_valid() { rewrites_nothing(old self, self) }
    invariant keeps_listeners(old self, self)
    invariant @id_for(0) == (old self).id_for(moves.size)
    invariant if (old self).is_valid() { moves_whole(old self, self, queue_id, moves) }
    invariant if (old self).is_valid() { moves_nothing_else(old self, self, queue_id, moves) }
    invariant every move in moves { ids.has(move.was) }
    invariant if (old self).is_valid() {
      every done in ids[..at] { not @is_parked((queue_id, done)) }
    }

    invariant if (old self).is_valid() {
      @totals().used_bytes <= max(capacity, (old self).totals().used_bytes)
    }

    if not @has_parked(queue_id, id) { continue }
    if not @has_room_to_retry(id, capacity) { return Retried { moves, refused: id } }
    moves.push(Move { was: id, now: @requeue(queue_id, id) })
    @disconnect_laggards(queue_id, capacity)
    @hand_out(queue_id)
  }

  Retried { moves }
}

// Each move took a parked message away, and queued the same one under the next number.
spec fn moves_whole(before: State, after: State, queue_id: QueueId, moves: [Move]) -> Bool {
  every at, move in moves {
    move.now == before.id_for(at)
      and before.is_parked((queue_id, move.was))
      and after.entries.row((queue_id, move.was)) is none
      and after.is_in_backlog((queue_id, move.now))
      and identical(after.queued((queue_id, move.now)), before.queued((queue_id, move.was)))
      and after.entries.row((queue_id, move.now))?.topic
        == before.entries.row((queue_id, move.was))?.topic
  }
}

spec fn moves_nothing_else(before: State, after: State, queue_id: QueueId, moves: [Move]) -> Bool {
  every key: EntryKey {
    (key.0 == queue_id and any move in moves { move.was == key.1 or move.now == key.1 })
      or (identical(after.entries.row(key), before.entries.row(key))
        and identical(after.queued(key), before.queued(key)))
  }
}

// Whether a message is in several queues, and a second copy of it wouldn't fit.
spec fn State.lacks_room_for(self, id: MessageId, capacity: Size) -> Bool {
  @entries.entries().count(row => row.0.1 == id) > 1
    and @messages.row(id) is some(message)
    and @stored_bytes() + room_for(message) > capacity
}

// The copy takes the original's room, unless another queue still has that.
fn State.has_room_to_retry(self, id: MessageId, capacity: Size) -> Bool {
  @entry_counts.get(id) == 1 or @totals().used_bytes + @message(id).cost() <= capacity
}

fn State.message(self, id: MessageId) -> Message { @messages.get(id) else panic("a queue has it") }

// Returns the message's new number. It's only its topic's newest if it was before, so it can't
// replace or outdate another.
fn State.requeue(edit self, queue_id: QueueId, id: MessageId) -> MessageId {
  entry = @entries.get((queue_id, id)) else panic("the queue has the message")
  message = @message(id)
  is_newest = entry.topic is some(topic) and @newest.get((queue_id, topic)) == id
  @dequeue(queue_id, id)

  totals = @totals()
  new_id = totals.last_id + 1
  @messages.insert(new_id, message)
  @set_totals(Totals { ..totals, last_id: new_id, used_bytes: totals.used_bytes + entry.cost })
  @add_entry(queue_id, Entry { ..entry, message_id: new_id, is_parked: false })
  if is_newest and entry.topic is some(topic) { @newest.put((queue_id, topic), new_id) }
  new_id
}
