// What a listener asks for when it subscribes.
must only panic explicitly

import ./topics { Pattern }

pub type Name = Text where 1 <= it.size <= 255 and it.bytes.all(byte => byte > ' ' and byte != 127)

pub const max_patterns = 256
pub type Patterns = List<Pattern> where 1 <= it.size <= max_patterns

// Whose subscription it is. One that has a name is durable, and outlasts its connections.
pub type Owner = unnamed | listener(Name) | group(Name)

// What happens when a listener falls behind.
pub type Policy =
  | keep        // keep every message on disk
  | latest      // keep only the newest message of each topic
  | disconnect  // be disconnected

// How many messages a listener may fall behind by, before it's disconnected.
pub type Limit = Int where 1 <= it, "has to be at least 1"
pub const default_limit = 1000

pub data Subscription {
  owner: Owner,
  patterns: Patterns,
  policy: Policy = :keep,
  limit: Limit = default_limit,
}

pub fn Subscription.name(self) -> Name? {
  claim if result is some(name) {
    @owner == :listener(name) or @owner == :group(name)
  } else {
    @owner is :unnamed
  }

  match @owner {
    :unnamed => none
    :listener(name) | :group(name) => name
  }
}

// Takes a topic's words. The answer is one yes or no, so overlapping patterns can't make a copy.
pub fn Subscription.wants(self, topic: [Text]) -> Bool {
  claim result == any pattern in @patterns { topics.matches(topics.words_of(pattern), topic) }

  @patterns.any(pattern => topics.matches(topics.words_of(pattern), topic))
}

// A group has one queue, so its members have to agree on what goes in it.
pub fn Subscription.is_like(self, other: Subscription) -> Bool {
  claim result == @agrees_with(other)

  Set.of(@patterns) == Set.of(other.patterns)
    and @policy == other.policy
    and (@policy is not :disconnect or @limit == other.limit)
}

pub spec fn Subscription.agrees_with(self, other: Subscription) -> Bool {
  every pattern in @patterns { other.patterns.has(pattern) }
    and every pattern in other.patterns { @patterns.has(pattern) }
    and @policy == other.policy
    and (@policy is not :disconnect or @limit == other.limit)
}
