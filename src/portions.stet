// The daemon does a long job a portion at a time, with a change, a read or a write for each. That
// bounds its memory, and gives other clients their turn in between. These are the portions' sizes.
// One that goes by bytes ends with the message that brings it to that many.

// The store keeps the messages that a change deletes in memory until it's saved. This applies to
// whatever may delete many: sweeping, a listener's report, leaving, starting and publishing.
pub const bytes_to_delete = 8 << 20

// Sweeping, dropping at a start and parking by hand don't read the messages, and go by their count.
pub const entries_to_change = 1000

// Each new message may make an entry in every queue.
pub const entries_to_publish = 10_000

// Listing and retrying read each parked message, and go by the storage that those take.
pub const bytes_to_list_or_retry = 128 << 10

// A listener's messages are read from the disk and sent to it.
pub const bytes_to_send = 64 << 10

// Returns how many of the first items make a portion, if each deletes `cost` bytes.
pub fn count_to_delete<T>(items: [T], cost: fn(T) -> Int) -> Size {
  var bytes = 0
  for at, item in items {
    if bytes >= bytes_to_delete { return at }
    bytes += cost(item)
  }

  items.size
}
