// Frees the storage that abandoned queues and outdated messages hold.
import tasks
import server/store
import ./portions
import ./saving
import ./state { database, QueueId }

// Returns once the queue is gone.
pub fn sweep(queue_id: QueueId) {
  while database.state().queues.has(queue_id) {
    saving.save(:sweep, state => state.sweep(queue_id, portions.entries_to_change))
  }
}

// Sweeps each queue that's abandoned, until the task is canceled.
pub fn run() {
  while not tasks.is_canceled() {
    sweep_next() catch e {
      if tasks.is_canceled() { return }
      Log.line("can't delete a departed listener's messages yet: {e}")
      _ = tasks.sleep(5s)
    }
  }
}

fn sweep_next() {
  if database.state().first_abandoned() is some(queue_id) { return sweep(queue_id) }
  news = database.watch(state => state.first_abandoned() is not none)
  _ = news.key.wait_until(forever, () => news.is_due())

  // Any change to a queue ends that wait, and looking at every queue each time would be costly.
  _ = tasks.sleep(50ms)
}

// Does for the last daemon's connections what their leaving would have. This has to finish before
// anyone connects, or they could be handed one of these messages.
pub fn drop_outdated() {
  for queue_id in database.state().queues.all().keys() {
    outdated = store.read_state(database.state(), state => state.find_outdated(queue_id))
    var done = 0
    while done < outdated.size {
      ids = outdated[done..].first_items(portions.entries_to_change)
      done += saving.save(:drop_outdated, state => {
        portion = state.first_portion(queue_id, ids)
        state.drop_outdated(queue_id, portion)
        portion.size
      })
    }
  }
}
