// Topic names, such as `build.app.failed`, and the patterns that match them.
must only panic explicitly

pub const max_topic_size = 1024
const max_pattern_words = 32

// A word has no space or control character, so it can't break a line of the protocol, and no `*`,
// so it can't be mistaken for a wildcard.
pub fn is_word(text: Str) -> Bool {
  not text.is_empty() and text.bytes.all(byte => byte > ' ' and byte is not '.' | '*' | 127)
}

pub type Topic = Text where it.size <= max_topic_size and it.split('.').all(word => is_word(word))

// In a pattern, `*` stands for one word, and `**` for any number of them, even none.
pub type Pattern = Text
  where it.size <= max_topic_size and it.split('.').all(word => word is "*" | "**" or is_word(word))

// Matching takes time for each of a pattern's words. Their limit isn't part of the type, since a
// longer pattern that's already stored has to go on working.
pub fn parse_pattern(text: Str) -> Pattern? {
  claim if result is some(pattern) { words_of(pattern).size <= max_pattern_words }

  pattern = try Pattern.of(text)
  if words_of(pattern).size <= max_pattern_words { pattern } else { none }
}

pub fn words_of(name: Str) -> List<Text> { name.split('.').map(word => copy word) }

// What a pattern means, in the plainest terms. It can take exponential time.
spec fn describes(pattern: [Text], topic: [Text]) -> Bool {
  if pattern.size == 0 { return topic.size == 0 }
  if pattern[0] == "**" {
    return describes(pattern[1..], topic) or (topic.size > 0 and describes(pattern, topic[1..]))
  }

  topic.size > 0
    and (pattern[0] == "*" or pattern[0] == topic[0])
    and describes(pattern[1..], topic[1..])
}

// Takes a pattern's words and a topic's.
pub fn matches(pattern: [Text], topic: [Text]) -> Bool {
  claim result == describes(pattern, topic)

  // `fits[at]` says whether the pattern's words so far, counting from its end, match `topic[at..]`.
  var fits = List.filled_by(topic.size + 1, at => at == topic.size)
  for index, word in reverse pattern {
    invariant fits.size == topic.size + 1
    invariant every at in 0..=topic.size { fits[at] == describes(pattern[index..], topic[at..]) }

    fits = fits_with(word, topic, fits)
  }

  fits[0]
}

// Works out `fits` for a pattern that has one more word in front.
fn fits_with(word: Str, topic: [Text], fits: [Bool]) -> List<Bool> {
  require fits.size == topic.size + 1

  if word == "**" {
    last = fits.find_last_where(fit => fit)
    List.filled_by(fits.size, at => last is some(end) and at <= end)
  } else {
    List.filled_by(
      fits.size,
      at => at < topic.size and fits[at + 1] and (word == "*" or word == topic[at]),
    )
  }
}
