// The rule of `latest`: an outdated message only stays in such a queue while a listener holds it.
//
// So one that nobody holds is replaced as the newer one comes. One that's held is dropped when its
// holder parks it or leaves, or when the daemon next starts.
part of state

// Whether a message was queued under `latest`, and has lost its place as its topic's newest. It
// never gets that back, even once the newer one has been acknowledged.
spec fn State.is_outdated(self, key: EntryKey) -> Bool {
  @entries.row(key) is some(entry)
    and entry.topic is some(topic)
    and @newest.row((key.0, topic)) != key.1
}

// Whether a message is outdated, and its queue still has `latest`. An older build could leave one
// in a queue that has since changed its policy, and there it stays.
fn State.is_outdated_in_latest(self, key: EntryKey) -> Bool {
  claim result == @is_outdated_in_latest_spec(key)

  @has_policy(key.0, :latest)
    and @entries.get(key)?.topic is some(topic)
    and @newest.get((key.0, topic)) != key.1
}

spec fn State.is_outdated_in_latest_spec(self, key: EntryKey) -> Bool {
  @has_policy_spec(key.0, :latest) and @is_outdated(key)
}

// Whether the rule says that a message has to go now.
spec fn State.must_drop(self, key: EntryKey) -> Bool {
  @is_outdated_in_latest_spec(key) and not @is_held_spec(key)
}

// Whether it will say so once this member has left.
spec fn State.must_drop_without(self, member_id: MemberId, key: EntryKey) -> Bool {
  @is_outdated_in_latest_spec(key)
    and @teams.row(key.0) is some(team)
    and team.is_held_by(member_id, key.1)
}

// **Nothing outdated waits.** `State.rules` has every change prove that it keeps this so.
spec fn State.is_fresh(self) -> Bool {
  every key: EntryKey {
    if @is_outdated(key) { @is_held_spec(key) and @has_policy_spec(key.0, :latest) }
  }
}

// Of the messages that remain, the same ones are outdated.
spec fn outdates_nothing(before: State, after: State) -> Bool {
  every key: EntryKey {
    after.entries.row(key) is none or after.is_outdated(key) == before.is_outdated(key)
  }
}

// Whether an entry is waiting or parked in a queue that keeps only the newest, and its message has
// this topic.
spec fn State.may_replace(self, key: EntryKey, topic: Topic) -> Bool {
  @has_policy_spec(key.0, :latest) and @queued(key)?.topic == topic and not @is_held_spec(key)
}

// Whether a new message of this topic would outdate an entry. It has to have been queued under
// `latest` too.
spec fn State.would_outdate(self, key: EntryKey, topic: Topic) -> Bool {
  @has_policy_spec(key.0, :latest) and @entries.row(key)?.topic == topic
}

// A message stays for as long as a listener holds it, so one that keeps up gets them all.
fn State.replace_older(edit self, queue_id: QueueId, id: MessageId, topic: Topic) {
  // Bookkeeping.
  claim if (old @entries).row((queue_id, id))?.topic == topic { stays_consistent(old self, self) }

  if @newest.get((queue_id, topic)) is some(older) and not @is_held((queue_id, older)) {
    if older >= id { panic("messages are queued in order") }
    @dequeue(queue_id, older)
  }

  @newest.put((queue_id, topic), id)
}

// Removes just those of these messages that the rule says have to go.
pub fn State.drop_outdated(edit self, queue_id: QueueId, ids: [MessageId]) {
  claim removes_just(old self, self, key => {
    key.0 == queue_id and ids.has(key.1) and (old self).must_drop(key)
  })

  // Bookkeeping.
  claim stays_valid(old self, self) and keeps_books(old self, self)
  claim identical(@teams, old @teams)

  for at, id in ids {
    invariant keeps_books(old self, self) and identical(@teams, old @teams)
    invariant removes_just(old self, self, key => {
      key.0 == queue_id and ids[..at].has(key.1) and (old self).must_drop(key)
    })

    if @is_outdated_in_latest((queue_id, id)) and not @is_held((queue_id, id)) {
      @dequeue(queue_id, id)
    }
  }
}

// Drops a portion of the outdated messages that would go with a listener that's leaving, unless
// that's all of them. Returns whether it did.
pub fn State.shed_outdated(edit self, member_id: MemberId) -> Bool {
  // It disconnects nobody, and removes nothing that leaving wouldn't.
  claim keeps_connections(old self, self)
  claim removes_at_most(old self, self, key => (old self).must_drop_without(member_id, key))

  // What it doesn't remove is still held.
  claim every key: EntryKey {
    if (old self).is_held_spec(key) { @is_held_spec(key) or @entries.row(key) is none }
  }

  // Bookkeeping.
  claim stays_valid_and_fresh(old self, self) and publishes_nothing(old self, self)

  queue_id = @teams.all().keys().first_where(id => {
    @has_policy(id, :latest) and @held_by(Seat { queue_id: id, member_id }) is not none
  }) else return false

  var team = @teams.get(queue_id) else return false
  outdated = @outdated_among(queue_id, team.member(member_id)?.held else return false)
  portion = @first_portion(queue_id, outdated)
  if portion.size == outdated.size { return false }

  spec was = team
  for id in portion {
    invariant removes_at_most(old self, self, key => {
      key.0 == queue_id and (old self).must_drop_without(member_id, key)
    })

    invariant keeps_books(old self, self) and team.has_same_members(was)
    invariant if (old self).is_valid() { @suits(queue_id, team) }
    invariant every each: MessageId {
      (not team.is_held_by(member_id, each) or was.is_held_by(member_id, each))
        and (not was.holds(each) or team.holds(each) or @entries.row((queue_id, each)) is none)
    }

    if team.release(member_id, id) { @dequeue(queue_id, id) }
  }

  @teams.put(queue_id, team)
  @hand_out(queue_id)
  true
}

fn State.outdated_among(self, queue_id: QueueId, ids: [MessageId]) -> List<MessageId> {
  claim every id in result { @is_outdated((queue_id, id)) }

  var outdated = List<MessageId>()
  for id in ids {
    if @is_outdated_in_latest((queue_id, id)) { outdated.push(id) }
  }

  outdated
}

// Returns the first portion of these messages of a queue.
pub fn State.first_portion(self, queue_id: QueueId, ids: [MessageId]) -> List<MessageId> {
  claim every id in result { ids.has(id) }

  ids.first_items(portions.count_to_delete(ids, id => @cost_in(queue_id, id)))
}

// Returns a `latest` queue's outdated messages. A restart has to look for them, since it ends
// connections without their leaving.
pub fn State.find_outdated(self, queue_id: QueueId) -> List<MessageId> {
  if not @has_policy(queue_id, :latest) { return [] }

  // An entry is listed in `newest` unless it's outdated or was queued under another policy. What
  // was held is near the front, so counting saves reading the rest of a long backlog.
  queue = @queue(queue_id)
  var unlisted = queue.backlog + queue.parked - @newest.count_under(queue_id)
  var found = List<MessageId>()
  for row in @entries.all().under(queue_id) {
    if unlisted == 0 { break }
    if row.value().topic is none {
      unlisted -= 1
    } else if @is_outdated_in_latest(row.key()) {
      unlisted -= 1
      found.push(row.key().1)
    }
  }

  found
}

// A restart lets go of every message, and dropping the outdated ones makes the state fresh again.
pub proof fn restart_ends_fresh(stopped: State, started: State) {
  spec opened = State { ..stopped, teams: store.Table() }
  claim if stopped.is_fresh() and outdates_nothing(opened, started) and every key: EntryKey {
    if opened.must_drop(key) { started.entries.row(key) is none }
  } {
    started.is_fresh()
  }
}
