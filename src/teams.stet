// The listeners that are connected to one queue, and the messages that each has been handed.
must only panic explicitly

import ./state { MessageId }

// The most messages that one listener can have been handed and not yet acknowledged.
pub const max_held = 256

// Each connection has its own.
pub type MemberId = Int

// - `adopts`: it takes over what other members leave behind, even if that's out of order.
// - `credit`: how many more messages it has asked for.
// - `position`: it's only offered messages that come after this one.
// - `held`: what it has been handed and hasn't acknowledged, in that order.
// - `least_backlog`: the shortest that its queue has been since it joined.
// - `history`: all that it has ever been handed, in that order.
pub type Member {
  pub readonly id: MemberId,
  pub readonly adopts: Bool,
  pub readonly credit: Size = 0,
  pub readonly position: MessageId = 0,
  pub readonly held: List<MessageId> = [],
  pub readonly least_backlog: Size,
  pub readonly history: ProofOnly<List<MessageId>> = proof_only([]),
}
  // **Order.** A listener is handed messages in publication order, and none of them twice.
  claim @adopts or every i in 1..@history.size { @history[i - 1] < @history[i] }
  claim @adopts or every id in @history { id <= @position }
  claim @adopts or every i in 1..@held.size { @held[i - 1] < @held[i] }
  claim @adopts or every id in @held { id <= @position }
  claim @held.all_distinct(id => id)

  // It only moves on by being handed a message.
  claim @adopts or @position == (@history.last() else 0)

pub fn Member.room(self) -> Int { min(@credit, max_held - @held.size) }

fn Member.receive(edit self, id: MessageId) {
  proved require id > @position and @credit > 0 and not @held.has(id)
  claim @held == old @held + [id] and @history == old @history + [id]

  @credit -= 1
  @position = id
  @held.push(id)
  @history = proof_only(@history + [id])
}

// The member that has waited longest for a message comes first. `left_behind` is all that members
// still held when they left.
pub type Team {
  pub readonly members: List<Member> = [],
  pub readonly left_behind: ProofOnly<List<MessageId>> = proof_only([]),
}
  claim @members.all_distinct(member => member.id)

  // **Division.** No two members hold the same message.
  claim every i in 0..@members.size {
    every j in 0..@members.size {
      i == j or every id in @members[i].held { not @members[j].held.has(id) }
    }
  }

pub fn Team.new() -> Team { Team {} }

pub fn Team.member(self, id: MemberId) -> read Member? { @members.first_where(it => it.id == id) }

fn Team.place_of(self, id: MemberId) -> Size? { @members.find_where(it => it.id == id) }

pub fn Team.holds(self, id: MessageId) -> Bool { @members.any(member => member.held.has(id)) }

pub spec fn Team.is_held_by(self, member_id: MemberId, id: MessageId) -> Bool {
  @member(member_id) is some(member) and member.held.has(id)
}

pub fn Team.held_count(self) -> i128 { @members.sum(member => i128(member.held.size)) }

pub spec fn Team.has_reached(self, id: MessageId) -> Bool {
  any member in @members { id <= member.position }
}

// Whether a member has gone past a message that nobody holds. That's only fair if another member
// left it behind, and this one doesn't adopt.
pub spec fn Team.has_skipped(self, id: MessageId) -> Bool {
  not @holds(id) and any member in @members {
    id <= member.position and (member.adopts or not @left_behind.has(id))
  }
}

pub spec fn Team.could_take(self, member_id: MemberId, id: MessageId) -> Bool {
  @member(member_id) is some(member)
    and member.credit > 0
    and member.held.size < max_held
    and id > member.position
    and not @holds(id)
}

// Whether it has one member, to whom nobody has left a message.
pub spec fn Team.is_solo(self) -> Bool { @members.size == 1 and @left_behind.size == 0 }

// Whether nothing has been handed out or taken back since `earlier`.
pub spec fn Team.stands_as(self, earlier: Team) -> Bool {
  every id: MessageId {
    @holds(id) == earlier.holds(id)
      and (id < 1
        or (@has_reached(id) == earlier.has_reached(id)
          and @has_skipped(id) == earlier.has_skipped(id)))
  }
}

// Whether nobody has come or gone since `earlier`, or changed whether they adopt.
pub spec fn Team.has_same_members(self, earlier: Team) -> Bool {
  every id: MemberId { @member(id)?.adopts == earlier.member(id)?.adopts }
}

pub fn Team.join(edit self, id: MemberId, adopts: Bool, backlog: Size) {
  claim @member(id) is some(member) and member.adopts == adopts and member.credit == 0
  claim every other: MemberId {
    other == id or identical(@member(other), (old self).member(other))
  }

  claim @stands_as(old self)

  if @member(id) is not none { panic("each connection has its own id") }
  @members.push(Member { id, adopts, least_backlog: backlog })
}

// What the member held is free again, for those who haven't passed it and those who adopt.
pub fn Team.leave(edit self, id: MemberId) {
  claim every each: MemberId {
    (@member(each) is none) == (each == id or (old self).member(each) is none)
  }

  claim every each: MessageId {
    @holds(each) == ((old self).holds(each) and not (old self).is_held_by(id, each))
  }

  claim every each: MessageId {
    if @has_reached(each) { (old self).has_reached(each) }
  }

  claim every each: MessageId {
    if @has_skipped(each) { (old self).has_skipped(each) }
  }

  claim if (old self).is_solo() { @is_solo() or @members.is_empty() }

  leaver = @members.remove(@place_of(id) else return)
  @left_behind = proof_only(@left_behind + leaver.held)
  oldest = leaver.held.min() else return
  if oldest < 1 { panic("messages are numbered from 1") }
  for edit member in @members {
    if member.adopts { member.position = min(member.position, oldest - 1) }
  }
}

// Credit beyond the largest Size could never be used up, so it's the same as that much.
pub fn Team.add_credit(edit self, member_id: MemberId, count: Size) {
  claim @stands_as(old self) and @is_solo() == (old self).is_solo()

  place = @place_of(member_id) else return
  @members[place].credit += min(count, Size.max_items() - @members[place].credit)
}

// Hands a message to a member, if it has room and that breaks no rule. Returns whether it did.
pub fn Team.offer(edit self, member_id: MemberId, id: MessageId) -> Bool {
  claim result == (old self).could_take(member_id, id)
  claim result or identical(self, old self)
  claim @has_same_members(old self)
  claim @is_solo() == (old self).is_solo()
  claim if result {
    @members.last() is some(member) and member.id == member_id and member.held.last() == id
  }

  claim every each: MessageId {
    @holds(each) == ((old self).holds(each) or (result and each == id))
  }

  claim every each: MessageId {
    if @has_reached(each) { (old self).has_reached(each) or each <= id }
  }

  claim every each: MessageId {
    if @has_skipped(each) {
      (old self).has_skipped(each) or (each < id and (old self).could_take(member_id, each))
    }
  }

  claim if result {
    @held_count() == (old self).held_count() + 1
      and (old self).member(member_id) is some(was)
      and @member(member_id)?.room() == was.room() - 1
  }

  claim every taker: MemberId {
    every each: MessageId {
      if @could_take(taker, each) { (old self).could_take(taker, each) }
    }
  }

  place = @place_of(member_id) else return false
  if @members[place].room() <= 0 or id <= @members[place].position or @holds(id) { return false }
  var member = @members.remove(place)
  member.receive(id)
  @members.push(member)
  true
}

// Takes a message back from a member that has acknowledged it. Returns whether the member had it.
pub fn Team.release(edit self, member_id: MemberId, id: MessageId) -> Bool {
  claim result == (old self).is_held_by(member_id, id)
  claim every other: MessageId {
    @is_held_by(member_id, other) == ((old self).is_held_by(member_id, other) and other != id)
  }

  claim every other: MessageId {
    @holds(other) == ((old self).holds(other) and not (result and other == id))
  }

  claim @is_solo() == (old self).is_solo()
  claim every other: MessageId { @has_reached(other) == (old self).has_reached(other) }
  claim every other: MessageId {
    if @has_skipped(other) { (old self).has_skipped(other) or (result and other == id) }
  }

  place = @place_of(member_id) else return false
  if not @members[place].held.has(id) { return false }
  @members[place].held.retain(held => held != id)
  true
}

pub fn Team.note_backlog(edit self, backlog: Size) {
  claim @stands_as(old self) and @is_solo() == (old self).is_solo()

  for edit member in @members { member.least_backlog = min(member.least_backlog, backlog) }
}

// Returns the members that have lost more than `limit` messages of ground. A backlog that was there
// when one joined doesn't count, or it could never come back to work through it.
pub fn Team.laggards(self, backlog: Size, limit: Int) -> List<MemberId> {
  @members.filter(member => backlog - member.least_backlog > limit).map(member => member.id)
}

// A team that holds only some of `ids` holds fewer than there are.
pub proof fn holds_fewer(team: Team, ids: [MessageId], free: MessageId) {
  require ids.has(free), not team.holds(free)
  require every id: MessageId {
    if team.holds(id) { ids.has(id) }
  }

  claim team.members.sum(member => member.held.size) < ids.size

  all_held_is_distinct(team.members)
  pigeonhole(all_held(team.members) + [free], id => id, ids)
}

spec fn all_held(members: [Member]) -> [MessageId] {
  claim result.size == members.sum(member => member.held.size)
  claim every id in result {
    any member in members { member.held.has(id) }
  }

  last = members.last() else return []
  all_held(members[..members.size - 1]) + last.held
}

proof fn all_held_is_distinct(members: [Member]) {
  require every i in 0..members.size {
    every j in 0..members.size {
      i == j or every id in members[i].held { not members[j].held.has(id) }
    }
  }

  claim all_held(members).all_distinct(id => id)

  if members.size > 0 { all_held_is_distinct(members[..members.size - 1]) }
}
