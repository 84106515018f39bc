// Makes sure that a listener leaves its team however its connection ends, or its name and the
// messages that it holds would stay taken until the next restart.
import tasks
import ./saving
import ./teams { MemberId }

const straggler_added = tasks.Notify.new()

// A straggler has left, but the store couldn't be told at the time.
pub shared port Roster = Register { next_id, add_straggler, first_straggler, remove_straggler }
pub type Register { last_id: MemberId = 0, stragglers: Deque<MemberId> = Deque() }

default Roster = Register {}

fn Register.next_id(edit self) -> MemberId {
  @last_id += 1
  @last_id
}

fn Register.add_straggler(edit self, id: MemberId) {
  @stragglers.push_back(id)
  straggler_added.wake_all()
}

fn Register.first_straggler(self) -> MemberId? { @stragglers.first() }

fn Register.remove_straggler(edit self) { _ = @stragglers.pop_front() }

pub unique type Membership { pub readonly id: MemberId } cleanup end(id)

pub fn Membership.new() -> Membership { Membership { id: Roster.next_id() } }

// It does no harm to end one twice.
pub fn end(id: MemberId) {
  leave(id) catch _ { Roster.add_straggler(id) }
}

fn leave(id: MemberId) {
  loop {
    has_left = saving.save(:leave, state => {
      if state.shed_outdated(id) { return false }
      state.leave(id)
      true
    })

    if has_left { return }
  }
}

// Keeps trying until the task is canceled. The store logs what's wrong with it.
pub fn release_stragglers() {
  while not tasks.is_canceled() {
    :ok(id) = straggler_added.wait_for_item(() => Roster.first_straggler()) else continue
    leave(id) catch _ {
      _ = tasks.sleep(1s)
      continue
    }

    Roster.remove_straggler()
  }
}
