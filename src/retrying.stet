// Puts parked messages back in their queue, under new numbers.
part of state

// A retried message's old and new numbers.
pub data Move { was: MessageId, now: MessageId }

// `refused` is the message that there was no room for, if any.
pub data Retried { moves: List<Move>, refused: MessageId? = none }

// Retries those of these messages that are parked under the name, up to the first that doesn't fit.
pub fn State.retry(edit self, name: Name, ids: [MessageId], capacity: Size) -> Retried {
  claim keeps_listeners(old self, self)
  claim fails == not (old self).knows(name)
  claim if fails { identical(self, old self) }

  // **Nothing is lost or copied,** for this name or for any other.
  claim if succeeds and (old self).is_valid() {
    every queue_id: QueueId {
      if (old self).is_named(queue_id, name) {
        moves_whole(old self, self, queue_id, result.moves)
          and moves_nothing_else(old self, self, queue_id, result.moves)
      }
    }
  }

  claim if succeeds and (old self).is_valid() { result.moves.all_distinct(move => move.was) }

  // It only retries those that it's asked to, and all of them unless one doesn't fit.
  claim if succeeds {
    every move in result.moves { ids.has(move.was) }
  }

  claim if succeeds and (old self).is_valid() {
    every queue_id: QueueId {
      if (old self).is_named(queue_id, name) {
        if result.refused is some(id) {
          ids.has(id) and @is_parked_spec((queue_id, id)) and @lacks_room_for(id, capacity)
        } else {
          every id in ids { not @is_parked_spec((queue_id, id)) }
        }
      }
    }
  }

  claim if (old self).is_valid() { @stored_bytes() <= max(capacity, (old self).stored_bytes()) }

  // Bookkeeping.
  claim stays_valid_and_fresh(old self, self)
  claim if (old self).is_valid() { rewrites_nothing(old self, self) }
  claim @totals().last_id >= (old self).totals().last_id

  queue_id = @queue_named(name) else fail NameError.unknown
  prove if @is_valid() {
    every each: QueueId {
      if @is_named(each, name) { each == queue_id }
    }
  }

  var moves = List<Move>()
  for at, id in ids {
    invariant stays_valid_and_fresh(old self, self)
    invariant if (old self).is_valid() { rewrites_nothing(old self, self) }
    invariant keeps_listeners(old self, self)
    invariant @id_for(0) == (old self).id_for(moves.size)
    invariant if (old self).is_valid() { moves_whole(old self, self, queue_id, moves) }
    invariant if (old self).is_valid() { moves_nothing_else(old self, self, queue_id, moves) }
    invariant if (old self).is_valid() { moves.all_distinct(move => move.was) }
    invariant every move in moves { ids.has(move.was) }
    invariant if (old self).is_valid() {
      every done in ids[..at] { not @is_parked_spec((queue_id, done)) }
    }

    invariant if (old self).is_valid() {
      @totals().used_bytes <= max(capacity, (old self).totals().used_bytes)
    }

    if not @is_parked((queue_id, id)) { continue }
    if not @has_room_to_retry(id, capacity) { return Retried { moves, refused: id } }
    moves.push(@retry_one(queue_id, id, capacity))
  }

  Retried { moves }
}

fn State.retry_one(edit self, queue_id: QueueId, id: MessageId, capacity: Size) -> Move {
  proved require @is_parked_spec((queue_id, id))

  claim result.was == id and result.now == (old self).id_for(0) and @totals().last_id == result.now
  claim keeps_listeners(old self, self)
  claim if (old self).is_valid() { is_moved(old self, self, queue_id, result) }
  claim if (old self).is_valid() { is_only_move(old self, self, queue_id, result) }
  claim if (old self).is_valid() and not (old self).lacks_room_for(id, capacity) {
    @totals().used_bytes <= max(capacity, (old self).totals().used_bytes)
  }

  // Bookkeeping.
  claim stays_valid_and_fresh(old self, self)
  claim if (old self).is_valid() { rewrites_nothing(old self, self) }

  move = @requeue(queue_id, id)
  @disconnect_laggards(queue_id, capacity)
  @hand_out(queue_id)
  move
}

// Whether a parked message has gone, and the same one is queued under the new number.
spec fn is_moved(before: State, after: State, queue_id: QueueId, move: Move) -> Bool {
  (was, now) = ((queue_id, move.was), (queue_id, move.now))
  before.is_parked_spec(was)
    and after.entries.row(was) is none
    and after.is_in_backlog(now)
    and identical(after.queued(now), before.queued(was))
    and after.entries.row(now)?.topic == before.entries.row(was)?.topic
}

spec fn is_untouched(before: State, after: State, key: EntryKey) -> Bool {
  identical(after.entries.row(key), before.entries.row(key))
    and identical(after.queued(key), before.queued(key))
}

spec fn is_only_move(before: State, after: State, queue_id: QueueId, move: Move) -> Bool {
  every key: EntryKey {
    key == (queue_id, move.was) or key == (queue_id, move.now) or is_untouched(before, after, key)
  }
}

spec fn moves_whole(before: State, after: State, queue_id: QueueId, moves: [Move]) -> Bool {
  every at, move in moves {
    move.now == before.id_for(at) and is_moved(before, after, queue_id, move)
  }
}

spec fn moves_nothing_else(before: State, after: State, queue_id: QueueId, moves: [Move]) -> Bool {
  every key: EntryKey {
    (key.0 == queue_id and any move in moves { move.was == key.1 or move.now == key.1 })
      or is_untouched(before, after, key)
  }
}

// Whether a message is in several queues, and a second copy of it wouldn't fit.
spec fn State.lacks_room_for(self, id: MessageId, capacity: Size) -> Bool {
  @entries.entries().count(row => row.0.1 == id) > 1
    and @messages.row(id) is some(message)
    and @stored_bytes() + room_for(message) > capacity
}

// The copy takes the original's room, unless another queue still has that.
fn State.has_room_to_retry(self, id: MessageId, capacity: Size) -> Bool {
  claim if @is_valid() { result == not @lacks_room_for(id, capacity) }

  @entry_counts.get(id) == 1 or @totals().used_bytes + @message(id).cost() <= capacity
}

fn State.message(self, id: MessageId) -> Message { @messages.get(id) else panic("a queue has it") }

// The message is only its topic's newest if it was before, so it can't replace or outdate another.
fn State.requeue(edit self, queue_id: QueueId, id: MessageId) -> Move {
  proved require @is_parked_spec((queue_id, id))

  claim result.was == id and result.now == (old self).id_for(0) and @totals().last_id == result.now
  claim identical(@teams, old @teams) and keeps_listeners(old self, self)
  claim if (old self).is_consistent() { is_moved(old self, self, queue_id, result) }
  claim if (old self).is_consistent() { is_only_move(old self, self, queue_id, result) }
  claim if (old self).is_consistent() {
    every key: EntryKey {
      @entries.row(key) is none
        or @is_outdated(key) == (old self).is_outdated(
          if key == (queue_id, result.now) { (queue_id, id) } else { key }
        )
    }
  }

  claim if (old self).is_consistent() and (old @messages).row(id) is some(original) {
    @totals().used_bytes
      == (old self).totals().used_bytes
        + if (old @entry_counts).row(id) == 1 { 0 } else { room_for(original) }
  }

  // Bookkeeping.
  claim stays_consistent(old self, self) and adds_no_strays(old self, self)
  claim if (old self).is_consistent() { rewrites_nothing(old self, self) }
  claim @queues.differs_only_at(old @queues, queue_id)

  entry = @entries.get((queue_id, id)) else panic("the queue has the message")
  message = @message(id)
  is_newest = entry.topic is some(topic) and @newest.get((queue_id, topic)) == id
  @dequeue(queue_id, id)

  totals = @totals()
  new_id = totals.last_id + 1
  @messages.insert(new_id, message)
  @set_totals(Totals { ..totals, last_id: new_id, used_bytes: totals.used_bytes + entry.cost })
  @add_entry(queue_id, Entry { ..entry, message_id: new_id, is_parked: false })
  if is_newest and entry.topic is some(topic) { @newest.put((queue_id, topic), new_id) }
  Move { was: id, now: new_id }
}
