// What the daemon saves, and the rules that every change has to follow.
//
// A message is stored once. Each subscription has a queue, with an entry for every message that it
// has yet to acknowledge, and a message is deleted along with its last entry.
//
// Where the code and the claims ask the same question, as `is_held` and `is_held_spec` do, the
// claims have a twin that ends in `_spec`. Don't merge the two, or one slip would change both.
part publishing
part listening
part outdated
part parking
part retrying
part abandoning
part promises
part bookkeeping
part validity

import server/saved_state
import server/store
import ./portions
import ./subscriptions { Name, Policy, Subscription }
import ./teams { Member, MemberId, Team }
import ./topics { Topic }

// Messages are numbered from 1, in publication order.
pub type MessageId = Int
pub type QueueId = Int

pub data Message { topic: Topic, body: List<u8> }

// How much of the storage a message takes. The extra is for the store's own records, so that empty
// messages can fill it too.
pub fn Message.cost(self) -> Size { @topic.size + @body.size + 100 }

// `parked` counts the queue's parked entries, and `backlog` the others. `bytes` adds up the costs
// of both.
pub data Queue { subscription: Subscription, backlog: Size = 0, bytes: Size = 0, parked: Size = 0 }

pub fn Queue.is_empty(self) -> Bool { @backlog == 0 and @parked == 0 }

// An entry repeats what's needed to remove its message, which may be large, without reading it.
// It has a topic only if it's listed in `State.newest`, or once was.
data Entry { message_id: MessageId, cost: Size, topic: Topic?, is_parked: Bool = false }

type EntryKey = (QueueId, MessageId)
type EntryCount = Int where it >= 1

pub data Totals { last_id: MessageId = 0, last_queue_id: QueueId = 0, used_bytes: Size = 0 }

pub type State {
  // This has one row. A change to a field that isn't a table would wake every listener.
  totals_row: store.Table<Int, Totals> = store.Table(),
  pub readonly messages: store.Table<MessageId, Message, store.OnDisk> = store.Table(),
  pub readonly queues: store.Table<QueueId, Queue> = store.Table(),
  entries: store.Table<(QueueId, MessageId), Entry, store.OnDisk> = store.Table(),

  // How many entries each stored message has.
  entry_counts: store.Table<MessageId, EntryCount, store.OnDisk> = store.Table(),

  // The last entry of each topic, in the queues that keep only the newest.
  newest: store.Table<(QueueId, Topic), MessageId, store.OnDisk> = store.Table(),

  // A queue has a team while anyone is connected to it. Teams aren't saved, so a restart frees
  // whatever was handed out and not acknowledged. The daemon then drops the outdated part of that.
  pub readonly teams: store.Table<QueueId, Team, store.Unsaved> = store.Table(),
}

pub State is store.Tables

pub const database = saved_state.Database<State>.new()

pub State is saved_state.Stored {
  fn rules(before: State, after: State, edit tx: saved_state.Tx) {
    kept_ids = tx.keeps_rule(
      "a message's number is never used again",
      after.totals().last_id >= before.totals().last_id,
    )
    proved require kept_ids

    only_settled_are_removed = after.entries.all_changes(before.entries, (key, was, now) => {
      entry = was else return true
      if now is some(changed) {
        return changed == Entry { ..entry, is_parked: true }
          and (could_park_by_hand(before, after, key) or is_let_go(before, after, key))
      }

      is_let_go(before, after, key)
        or entry.is_parked
        or before.is_abandoned(key.0)
        or is_replaced(before, after, key, entry)
        or is_left_outdated(before, after, key)
    })

    tx.guard_rule(
      "a listener only loses a message that it acknowledged or parked, or has a newer one for",
      only_settled_are_removed,
    )

    counts_add_up = after.entries.totals_match(
      before.entries,
      key: entry => entry.message_id,
      amount: _ => 1,
      totals: after.entry_counts,
      totals_before: before.entry_counts,
      total: count => count,
    )
    kept_counts = tx.keeps_rule("each message's entries are counted", counts_add_up)
    proved require kept_counts

    only_unwanted_are_deleted = after.messages.all_changes(before.messages, (id, _, now) => {
      now is not none or not after.entry_counts.has(id)
    })

    kept_messages =
      tx.keeps_rule("a message is only deleted once no queue has it", only_unwanted_are_deleted)
    proved require kept_messages

    if not tx.skips_proof {
      proved require if before.is_valid() { rewrites_nothing(before, after) }
      proved require if before.is_valid() { after.is_valid() }
      proved require if before.is_valid() and before.is_fresh() { after.is_fresh() }
    }
  }
}

// Whether the member that held the message has let go of it, and not by leaving.
fn is_let_go(before: State, after: State, key: EntryKey) -> Bool {
  before.teams.get(key.0) is some(was)
    and after.teams.get(key.0) is some(now)
    and was.members.any(holder => holder.held.has(key.1) and now.member(holder.id) is not none)
    and not now.holds(key.1)
}

// Whether a message could have been parked by hand: its queue has a name, and nobody holds it.
fn could_park_by_hand(before: State, after: State, key: EntryKey) -> Bool {
  not before.is_held(key)
    and not after.is_held(key)
    and after.queue(key.0).subscription.owner is not :unnamed
}

// Whether a message that nobody held has given way to a newer one of its topic, under `latest`.
fn is_replaced(before: State, after: State, key: EntryKey, entry: Entry) -> Bool {
  before.queue(key.0).subscription.policy is :latest
    and not before.is_held(key)
    and entry.topic is some(topic)
    and after.newest.get((key.0, topic)) is some(newer)
    and newer > key.1
    and after.entries.get((key.0, newer))?.topic == topic
}

// Whether a message already had a newer one in a queue that chose that, and nobody holds it now.
fn is_left_outdated(before: State, after: State, key: EntryKey) -> Bool {
  before.is_outdated_in_latest(key) and not after.is_held(key)
}

pub fn State.new() -> State { State {} }

pub fn State.totals(self) -> Totals { @totals_row.get(0) else Totals {} }

fn State.set_totals(edit self, totals: Totals) { @totals_row.put(0, totals) }

fn State.queue(self, id: QueueId) -> Queue { @queues.get(id) else panic("the queue exists") }

fn State.cost_in(self, queue_id: QueueId, id: MessageId) -> Size {
  @entries.get((queue_id, id))?.cost else panic("the queue has the message")
}

fn State.has_policy(self, queue_id: QueueId, policy: Policy) -> Bool {
  claim result == @has_policy_spec(queue_id, policy)

  @queues.get(queue_id)?.subscription.policy == policy
}

spec fn State.has_policy_spec(self, queue_id: QueueId, policy: Policy) -> Bool {
  @queues.row(queue_id)?.subscription.policy == policy
}

// Whether a listener holds this entry's message.
fn State.is_held(self, key: EntryKey) -> Bool {
  claim result == @is_held_spec(key)

  @teams.get(key.0) is some(team) and team.holds(key.1)
}

spec fn State.is_held_spec(self, key: EntryKey) -> Bool {
  @teams.row(key.0) is some(team) and team.holds(key.1)
}

// The message that a queue has under this number, if any.
spec fn State.queued(self, key: EntryKey) -> Message? {
  if @entries.row(key) is none { none } else { @messages.row(key.1) }
}

// This is the only place where an entry or a message is deleted.
fn State.dequeue(edit self, queue_id: QueueId, id: MessageId) {
  claim @entries.row((queue_id, id)) is none
    and @entries.differs_only_at(old @entries, (queue_id, id))

  // Any other queue that has the message can still read it.
  claim if (old self).counts_entries() {
    every key: EntryKey {
      key == (queue_id, id) or identical(@queued(key), (old self).queued(key))
    }
  }

  // Bookkeeping.
  claim keeps_books(old self, self) and @queues.differs_only_at(old @queues, queue_id)

  entry = @entries.get((queue_id, id)) else panic("the queue has the message")
  if entry.message_id != id { panic("an entry is filed under its message") }
  @entries.remove((queue_id, id))
  if entry.topic is some(topic) and @newest.get((queue_id, topic)) == id {
    @newest.remove((queue_id, topic))
  }

  _ = @queues.update(queue_id, queue => {
    if entry.is_parked { queue.parked -= 1 } else { queue.backlog -= 1 }
    queue.bytes -= entry.cost
  })

  count = @entry_counts.get(id) else panic("the entry was counted")
  if count > 1 { return @entry_counts.put(id, count - 1) }
  @entry_counts.remove(id)

  // Removing a row that's on the disk can unpack many of its neighbors, which takes 40 ms if
  // they're large and repetitive. Removing one that has just been overwritten doesn't.
  @messages.put(id, Message { topic: "deleted", body: [] })
  @messages.remove(id)
  totals = @totals()
  @set_totals(Totals { ..totals, used_bytes: totals.used_bytes - entry.cost })
}
