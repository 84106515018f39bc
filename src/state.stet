// What the daemon saves, and the rules that every change has to follow.
import server/saved_state
import server/store
import ./topics { Topic }

// Messages are numbered from 1, in publication order.
pub type MessageId = Int

pub data Message { topic: Topic, body: List<u8> }

pub type State {
  pub readonly last_id: MessageId = 0,
  messages: store.Table<MessageId, Message, store.OnDisk> = store.Table(),
}

pub State is store.Tables

pub const database = saved_state.Database<State>.new()

pub State is saved_state.Stored {
  fn rules(before: State, after: State, edit tx: saved_state.Tx) {
    tx.guard_rule("a message's number is never used again", after.last_id >= before.last_id)
  }
}

pub fn State.publish(edit self, message: Message) -> MessageId {
  @last_id += 1
  @messages.insert(@last_id, message)
  @last_id
}
