// How the tables fit together. A new state is valid, and `State.rules` has every change prove that
// it keeps it so. A claim that starts from a valid state therefore covers all that the daemon does.
part of state

spec fn State.is_valid(self) -> Bool {
  @is_consistent()
    and every id: MessageId { not @is_stray(id) }
    and every id: QueueId { @is_sound(id) }
    and every id: QueueId { @is_served(id) }
}

pub proof fn new_state_is_valid() { claim State {}.is_valid() and State {}.is_fresh() }

pub proof fn restart_keeps_it_valid(state: State) {
  require state.is_valid()
  claim State { ..state, teams: store.Table() }.is_valid()
}

// The harm, from a listener's side: I've asked for more, and yet a message of mine sits there
// unparked. That can only be one that another member of my group left behind, and only if I don't
// adopt.
pub proof fn nobody_waits_in_vain(state: State, seat: Seat, id: MessageId) {
  require state.is_valid()
  claim if state.member_at(seat) is some(me)
      and me.credit > 0
      and me.held.size < 256
      and state.queued((seat.queue_id, id)) is not none
      and not state.is_parked_spec((seat.queue_id, id))
      and not me.held.has(id) {
    state.queues.row(seat.queue_id)?.subscription.owner is some(:group(_))
      and state.teams.row(seat.queue_id) is some(team)
      and (team.holds(id)
        or (not me.adopts
          and team.left_behind.has(id)
          and any received in me.history { received >= id }))
  }
}

// The part of validity that also holds between the steps of a change.
spec fn State.is_consistent(self) -> Bool {
  @counts_storage()
    and @counts_entries()
    and @counts_backlogs()
    and @counts_parked()
    and @has_whole_entries()
    and @lists_newest()
    and @has_distinct_names()
    and @teams_have_queues()
}

// README.md's figure. It's kept apart from `Message.cost`, which it checks.
spec fn room_for(message: Message) -> Int { message.topic.size + message.body.size + 100 }

spec fn State.stored_bytes(self) -> Int { @messages.sum(room_for) }

spec fn State.counts_storage(self) -> Bool {
  @totals().used_bytes == @stored_bytes() and @totals().last_id >= 0
}

spec fn State.counts_entries(self) -> Bool {
  every id: MessageId {
    (@entry_counts.row(id) else 0) == @entries.entries().count(row => row.0.1 == id)
  }
}

spec fn State.counts_backlogs(self) -> Bool {
  every id: QueueId {
    (@queues.row(id)?.backlog else 0)
      == @entries.entries().count(row => row.0.0 == id and not row.1.is_parked)
  }
}

spec fn State.counts_parked(self) -> Bool {
  every id: QueueId {
    (@queues.row(id)?.parked else 0)
      == @entries.entries().count(row => row.0.0 == id and row.1.is_parked)
  }
}

spec fn State.has_whole_entries(self) -> Bool {
  every key: EntryKey {
    if @entries.row(key) is some(entry) { @is_whole(key, entry) }
  }
}

// Whether an entry belongs to a queue, and describes a message that's stored.
spec fn State.is_whole(self, key: EntryKey, entry: Entry) -> Bool {
  1 <= key.1 <= @totals().last_id
    and @queues.row(key.0) is not none
    and @messages.row(key.1) is some(message)
    and entry.message_id == key.1
    and entry.cost == room_for(message)
    and (entry.topic is none or entry.topic == message.topic)
}

spec fn State.lists_newest(self) -> Bool {
  every key: (QueueId, Topic) {
    if @newest.row(key) is some(id) {
      @entries.row((key.0, id)) is some(entry) and entry.topic == key.1
    }
  }
}

spec fn State.has_distinct_names(self) -> Bool {
  every a: QueueId {
    every b: QueueId {
      if @queues.row(a) is some(first)
          and @queues.row(b) is some(second)
          and first.subscription.name() is some(name) {
        a == b or second.subscription.name() != name
      }
    }
  }
}

spec fn State.teams_have_queues(self) -> Bool {
  every id: QueueId { @teams.row(id) is none or @queues.row(id) is not none }
}

// Whether a message takes room though no queue has it.
spec fn State.is_stray(self, id: MessageId) -> Bool {
  @messages.row(id) is not none and @entry_counts.row(id) is none
}

spec fn State.is_sound(self, queue_id: QueueId) -> Bool {
  @teams.row(queue_id) is not some(team) or @suits(queue_id, team)
}

// **Nothing is skipped.** A team holds only its queue's messages and none that are parked, and has
// gone past none that are waiting.
spec fn State.suits(self, queue_id: QueueId, team: Team) -> Bool {
  (@queues.row(queue_id)?.subscription.owner is some(:group(_)) or team.is_solo())
    and every id: MessageId {
      if @is_in_backlog((queue_id, id)) { not team.has_skipped(id) } else { not team.holds(id) }
    }
    and every id: MessageId {
      if team.has_reached(id) { id <= @totals().last_id }
    }
}

// **Nothing waits needlessly.** No member has room for a message that it could take.
spec fn State.is_served(self, queue_id: QueueId) -> Bool {
  @teams.row(queue_id) is not some(team)
    or every member_id: MemberId { @has_nothing_for(queue_id, team, member_id) }
}

spec fn State.has_nothing_for(self, queue_id: QueueId, team: Team, member_id: MemberId) -> Bool {
  every id: MessageId {
    not @is_in_backlog((queue_id, id)) or not team.could_take(member_id, id)
  }
}

// A team that holds as many messages as its backlog has must hold them all.
proof fn State.counts_what_waits(self, queue_id: QueueId, team: Team) {
  require @counts_backlogs(), @suits(queue_id, team)
  claim every id: MessageId {
    if @is_in_backlog((queue_id, id)) and not team.holds(id) {
      team.members.sum(member => member.held.size) < (@queues.row(queue_id)?.backlog else 0)
    }
  } by {
    teams.holds_fewer(
      team,
      @entries.entries()
        .filter(row => row.0.0 == queue_id and not row.1.is_parked)
        .map(row => row.0.1),
      id,
    )
  }
}
