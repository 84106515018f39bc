// Parks waiting messages by hand, without their listener.
part of state

// Why a message can't be parked by hand.
pub type ParkError = not_queued | already_parked | held | outdated

// A held message is left to its listener. Otherwise a retry could give it to a second member while
// the first still had it, or repeat it after it was confirmed.
fn State.obstacle_to_parking(self, queue_id: QueueId, id: MessageId) -> ParkError? {
  entry = @entries.get((queue_id, id)) else return :not_queued
  if entry.is_parked { return :already_parked }
  if @is_held(queue_id, id) { return :held }

  // Only an older build left such a message waiting. It wouldn't stay parked through a restart.
  if @has_newer((queue_id, id)) { return :outdated }
  none
}

pub fn State.set_aside(edit self, name: Name, id: MessageId) {
  queue_id = @queue_named(name) else fail NameError.unknown
  if @obstacle_to_parking(queue_id, id) is some(obstacle) { fail obstacle }
  @park(queue_id, id)
  @note_backlog(queue_id)
}

// Parks those of these messages that `set_aside` would, and returns their numbers.
pub fn State.set_aside_all(edit self, name: Name, ids: [MessageId]) -> List<MessageId> {
  queue_id = @queue_named(name) else fail NameError.unknown
  var parked = List<MessageId>()
  for id in ids {
    if @obstacle_to_parking(queue_id, id) is not none { continue }
    @park(queue_id, id)
    parked.push(id)
  }

  @note_backlog(queue_id)
  parked
}

// Returns the numbers of the first `count` messages in that part of a name's queue, parked or not.
pub fn State.find_queued(
  self,
  name: Name,
  after: MessageId,
  through: MessageId,
  count: Size,
) -> List<MessageId> {
  queue_id = @queue_named(name) else fail NameError.unknown
  keys = @entries.all().after((queue_id, after)).through((queue_id, through)).limit(count).keys()
  keys.map(key => key.1)
}

// A `disconnect` listener's lag is measured from the shortest that its backlog has been.
fn State.note_backlog(edit self, queue_id: QueueId) {
  var team = @teams.get(queue_id) else return
  team.note_backlog(@queue(queue_id).backlog)
  @teams.put(queue_id, team)
}
