// What the daemon saves, and the rules that every change has to follow.
//
// A message is stored once. Each subscription has a queue, with an entry for every message that it
// has yet to acknowledge, and a message is deleted along with its last entry.
part publishing, listening, abandoning

import server/saved_state
import server/store
import ./subscriptions { Name, Subscription }
import ./teams { MemberId, Team }
import ./topics { Topic }

// Messages are numbered from 1, in publication order.
pub type MessageId = Int
pub type QueueId = Int

pub data Message { topic: Topic, body: List<u8> }

// How much of the storage a message takes. The extra is for the store's own records, so that empty
// messages can fill it too.
pub fn Message.cost(self) -> Size { @topic.size + @body.size + 100 }

// `backlog` counts the queue's entries, and `bytes` adds up their costs.
pub data Queue { subscription: Subscription, backlog: Size = 0, bytes: Size = 0 }

// An entry repeats what's needed to remove its message, which may be large, without reading it.
// It has a topic only if it's listed in `State.newest`, or once was.
data Entry { cost: Size, topic: Topic? }
data EntryIndexes { by_queue: store.Index<(QueueId, MessageId)> }

EntryIndexes is store.Indexes<(MessageId, QueueId), Entry> {
  fn add_keys(edit self, key: (MessageId, QueueId), _entry: Entry) { @by_queue.add((key.1, key.0)) }
}

pub type State {
  pub readonly last_id: MessageId = 0,
  pub readonly used_bytes: Size = 0,
  last_queue_id: QueueId = 0,
  pub readonly messages: store.Table<MessageId, Message, store.OnDisk> = store.Table(),
  pub readonly queues: store.Table<QueueId, Queue> = store.Table(),
  entries: store.Table<(MessageId, QueueId), Entry, store.OnDisk, EntryIndexes> = store.Table(),

  // The last entry of each topic, in the queues that keep only the newest.
  newest: store.Table<(QueueId, Topic), MessageId, store.OnDisk> = store.Table(),

  // A queue has a team while anyone is connected to it. Teams aren't saved, so a restart frees
  // whatever was handed out and not acknowledged.
  pub readonly teams: store.Table<QueueId, Team, store.Unsaved> = store.Table(),
}

pub State is store.Tables

pub const database = saved_state.Database<State>.new()

pub State is saved_state.Stored {
  fn rules(before: State, after: State, edit tx: saved_state.Tx) {
    tx.guard_rule("a message's number is never used again", after.last_id >= before.last_id)

    only_unwanted_are_deleted = after.messages.all_changes(before.messages, (id, was, _) => {
      was is none or after.entries.count_under(id) == 0
    })

    tx.guard_rule("a message is only deleted once no queue has it", only_unwanted_are_deleted)
  }
}

pub fn State.new() -> State { State {} }

fn State.queue(self, id: QueueId) -> Queue { @queues.get(id) else panic("the queue exists") }

// This is the only place where an entry or a message is deleted.
fn State.dequeue(edit self, queue_id: QueueId, id: MessageId) {
  entry = @entries.get((id, queue_id)) else panic("the queue has the message")
  @entries.remove((id, queue_id))
  if entry.topic is some(topic) and @newest.get((queue_id, topic)) == id {
    @newest.remove((queue_id, topic))
  }

  _ = @queues.update(queue_id, queue => {
    queue.backlog -= 1
    queue.bytes -= entry.cost
  })

  if @entries.count_under(id) == 0 {
    @messages.remove(id)
    @used_bytes -= entry.cost
  }
}
