// The listeners that are connected to one queue, and the messages that each has been handed.
must only panic explicitly

import ./state { MessageId }

// The most messages that one listener can have been handed and not yet acknowledged.
pub const max_held = 256

// Each connection has its own.
pub type MemberId = Int

// - `adopts`: it takes over what other members leave behind, even if that's out of order.
// - `credit`: how many more messages it has asked for.
// - `position`: it's only offered messages that come after this one.
// - `held`: what it has been handed and hasn't acknowledged, in that order.
// - `least_backlog`: the shortest that its queue has been since it joined.
// - `history`: all that it has ever been handed, in that order.
pub type Member {
  pub readonly id: MemberId,
  pub readonly adopts: Bool,
  pub readonly credit: Size = 0,
  pub readonly position: MessageId = 0,
  pub readonly held: List<MessageId> = [],
  pub readonly least_backlog: Size,
  pub readonly history: ProofOnly<List<MessageId>> = proof_only([]),
}
  // **Order.** A listener is handed messages in publication order, and none of them twice.
  claim @adopts or every i in 1..@history.size { @history[i - 1] < @history[i] }
  claim @adopts or every id in @history { id <= @position }
  claim @adopts or every i in 1..@held.size { @held[i - 1] < @held[i] }
  claim @adopts or every id in @held { id <= @position }

pub fn Member.room(self) -> Int { min(@credit, max_held - @held.size) }

fn Member.receive(edit self, id: MessageId) {
  proved require id > @position and @credit > 0
  claim @held == old @held + [id] and @history == old @history + [id]

  @credit -= 1
  @position = id
  @held.push(id)
  @history = proof_only(@history + [id])
}

// The member that has waited longest for a message comes first.
pub type Team { pub readonly members: List<Member> = [] }
  // **Division.** No two members hold the same message.
  claim every i in 0..@members.size {
    every j in 0..@members.size {
      i == j or every id in @members[i].held { not @members[j].held.has(id) }
    }
  }

pub fn Team.new() -> Team { Team {} }

pub fn Team.member(self, id: MemberId) -> read Member? { @members.first_where(it => it.id == id) }

fn Team.place_of(self, id: MemberId) -> Size? { @members.find_where(it => it.id == id) }

pub fn Team.holds(self, id: MessageId) -> Bool { @members.any(member => member.held.has(id)) }

pub spec fn Team.is_held_by(self, member_id: MemberId, id: MessageId) -> Bool {
  @member(member_id) is some(member) and member.held.has(id)
}

pub fn Team.held_count(self) -> i128 { @members.sum(member => i128(member.held.size)) }

pub fn Team.join(edit self, id: MemberId, adopts: Bool, backlog: Size) {
  @members.push(Member { id, adopts, least_backlog: backlog })
}

// What the member held is free again, for those who haven't passed it and those who adopt.
pub fn Team.leave(edit self, id: MemberId) {
  leaver = @members.remove(@place_of(id) else return)
  oldest = leaver.held.min() else return
  if oldest < 1 { panic("messages are numbered from 1") }
  for edit member in @members {
    if member.adopts { member.position = min(member.position, oldest - 1) }
  }
}

// Credit beyond the largest Size could never be used up, so it's the same as that much.
pub fn Team.add_credit(edit self, member_id: MemberId, count: Size) {
  place = @place_of(member_id) else return
  @members[place].credit += min(count, Size.max_items() - @members[place].credit)
}

// Hands a message to a member, if it has room and that breaks no rule. Returns whether it did.
pub fn Team.offer(edit self, member_id: MemberId, id: MessageId) -> Bool {
  claim result
    == ((old self).member(member_id) is some(member)
      and member.room() > 0
      and id > member.position
      and not (old self).holds(id))
  claim if result {
    @members.last() is some(member) and member.id == member_id and member.held.last() == id
  }

  claim every each: MessageId {
    @holds(each) == ((old self).holds(each) or (result and each == id))
  }

  place = @place_of(member_id) else return false
  if @members[place].room() <= 0 or id <= @members[place].position or @holds(id) { return false }
  var member = @members.remove(place)
  member.receive(id)
  @members.push(member)
  true
}

// Takes a message back from a member that has acknowledged it. Returns whether the member had it.
pub fn Team.release(edit self, member_id: MemberId, id: MessageId) -> Bool {
  claim result == (old self).is_held_by(member_id, id)
  claim every other: MessageId {
    @is_held_by(member_id, other) == ((old self).is_held_by(member_id, other) and other != id)
  }

  claim every other: MessageId {
    @holds(other) == ((old self).holds(other) and not (result and other == id))
  }

  place = @place_of(member_id) else return false
  if not @members[place].held.has(id) { return false }
  @members[place].held.retain(held => held != id)
  true
}

pub fn Team.note_backlog(edit self, backlog: Size) {
  for edit member in @members { member.least_backlog = min(member.least_backlog, backlog) }
}

// Returns the members that have lost more than `limit` messages of ground. A backlog that was there
// when one joined doesn't count, or it could never come back to work through it.
pub fn Team.laggards(self, backlog: Size, limit: Int) -> List<MemberId> {
  @members.filter(member => backlog - member.least_backlog > limit).map(member => member.id)
}
