// Topic names, such as `build.app.failed`.
must only panic explicitly

pub const max_topic_size = 1024

// A word has no space or control character, so it can't break a line of the protocol, and no `*`,
// so it can't be mistaken for a wildcard.
pub fn is_word(text: Str) -> Bool {
  not text.is_empty() and text.bytes.all(byte => byte > ' ' and byte is not '.' | '*' | 127)
}

pub type Topic = Text
  where it.size <= max_topic_size and it.split('.').all(word => is_word(word)),
    "has to be words with dots between them, and no spaces or stars"
