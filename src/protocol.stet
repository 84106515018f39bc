// Writes and reads every line that clients and the daemon exchange. PROTOCOL.md describes them.
must only panic explicitly

import ./state { Message, MessageId, Move, State }
import ./subscriptions { Limit, Name, Owner, Patterns, Policy, Subscription }
import ./topics { Pattern, Topic }

pub const max_body_size = 1 << 20
pub const max_line_size = max_body_size + 2 * topics.max_topic_size

pub type Request =
  | publish(Message)
  | subscribe(Subscription, adopts: Bool)
  | forget(Name)
  | status
  | park(Name, only: MessageId?)
  | parked(Name)
  | retry(Name, only: MessageId?)
  | drop(Name, MessageId)

// What a listener may say once it has subscribed.
pub type Feedback = more(Credit) | acknowledge(MessageId) | park(MessageId) | bye
pub type Credit = Int where 1 <= it <= 1_000_000_000

// The daemon closes the connection after a refusal, so nothing that was sent behind it is run.
pub table Refusal | explanation: Str {
  bad_request     | "that isn't a valid request here"
  bad_topic       | "a topic is up to 1024 bytes of words with dots between them, and no spaces or stars"
  bad_pattern     | "a subscription has 1 to 256 patterns, each of up to 32 words, * or ** with dots between them"
  in_use          | "another listener is connected under that name"
  mismatch        | "the group's connected members have other patterns, or another policy or limit"
  unknown_name    | "no listener has that name"
  not_sent        | "that message isn't waiting for this connection's acknowledgment"
  not_parked      | "no message with that number is parked under that name"
  not_queued      | "no message with that number is in that name's queue"
  already_parked  | "that message is parked already"
  held            | "a connected listener holds that message, and hasn't acknowledged it yet"
  outdated        | "that message is outdated by a newer one of its topic"
  too_slow        | "this listener fell too far behind, and was disconnected"
  too_large       | "a message can be 1 MiB at most"
  full            | "storage is full, so the request was refused"
  denied          | "the bus belongs to another user"
  busy            | "the daemon has too many connections"
  unavailable     | "the daemon can't use its storage, so the request may or may not have been saved"
}

pub fn Refusal.line(self) -> Text { "ERR {@name} {@explanation}\n" }

pub fn parse_refusal(line: [u8]) -> Refusal? {
  (name, _) = (try line.strip_prefix("ERR ")).cut(' ')
  Refusal.from_name(name.utf8_lossy()) else :bad_request
}

pub fn publish_line(topic: Topic, body: [u8]) -> List<u8> {
  require not body.has('\n')  // What followed it would be taken for another request.

  concat(["PUB {topic} ", body, "\n"])
}

pub fn Request.line(self) -> List<u8> {
  require self is not :publish(message) or not message.body.has('\n')

  text = match self {
    :publish(message) => return publish_line(message.topic, message.body)
    :subscribe(subscription, false) => "SUB {subscription_words(subscription)}\n"
    :subscribe(subscription, true) => "SUB {subscription_words(subscription)} adopt\n"
    :forget(name) => "FORGET {name}\n"
    :status => "STATUS\n"
    :park(name, none) => "SETASIDE {name}\n"
    :park(name, some(id)) => "SETASIDE {name} {id}\n"
    :parked(name) => "PARKED {name}\n"
    :retry(name, none) => "RETRY {name}\n"
    :retry(name, some(id)) => "RETRY {name} {id}\n"
    :drop(name, id) => "DROP {name} {id}\n"
  }

  text.into_bytes()
}

pub fn parse_request(line: [u8]) -> Request fails Refusal {
  // Every message is matched against each word of each pattern, while other clients wait.
  claim if succeeds and result is :subscribe(subscription, _) {
    every pattern in subscription.patterns { topics.words_of(pattern).size <= 32 }
  }

  (verb, rest) = line.cut(' ')
  match (verb.utf8_lossy(), rest) {
    ("PUB", some(arguments)) => :publish(parse_topic_and_body(arguments))
    ("SUB", some(arguments)) => parse_subscribe(arguments)
    ("FORGET", some(name)) => :forget(parse_name(name.utf8() else fail Refusal.bad_request))
    ("STATUS", none) => :status
    // This parks by hand. It isn't PARK, or a listener's line that came without its SUB could be
    // taken for a name.
    ("SETASIDE", some(arguments)) => {
      (name, only) = parse_selection(arguments)
      :park(name, only)
    }
    ("PARKED", some(arguments)) => {
      (name, none) = parse_selection(arguments) else fail Refusal.bad_request
      :parked(name)
    }
    ("RETRY", some(arguments)) => {
      (name, only) = parse_selection(arguments)
      :retry(name, only)
    }
    ("DROP", some(arguments)) => {
      (name, some(id)) = parse_selection(arguments) else fail Refusal.bad_request
      :drop(name, id)
    }
    else => fail Refusal.bad_request
  }
}

fn parse_topic_and_body(arguments: [u8]) -> Message fails Refusal {
  (name, rest) = arguments.cut(' ')
  topic = Topic.of(name.utf8() else fail Refusal.bad_topic) else fail Refusal.bad_topic
  body = rest else []
  if body.size > max_body_size { fail Refusal.too_large }
  Message { topic, body }
}

fn parse_subscribe(arguments: [u8]) -> Request fails Refusal {
  var owner = Owner.unnamed, policy = Policy.keep, patterns = List<Pattern>()
  var limit: Limit = subscriptions.default_limit, adopts = false
  for word in (arguments.utf8() else fail Refusal.bad_request).words() {
    match word.cut('=') {
      ("match", some(text)) =>
        patterns.push(topics.parse_pattern(text) else fail Refusal.bad_pattern)
      ("name", some(text)) if owner is :unnamed => owner = :listener(parse_name(text))
      ("group", some(text)) if owner is :unnamed => owner = :group(parse_name(text))
      ("adopt", none) => adopts = true
      ("slow", some(text)) => policy = Policy.from_name(text) else fail Refusal.bad_request
      ("limit", some(text)) => limit = parse_limit(text) else fail Refusal.bad_request
      else => fail Refusal.bad_request
    }
  }

  subscription = Subscription {
    owner,
    patterns: Patterns.of(patterns) else fail Refusal.bad_pattern,
    policy,
    limit,
  }

  :subscribe(subscription, adopts)
}

// Reads a name, and the number that may follow it.
fn parse_selection(arguments: [u8]) -> (Name, MessageId?) fails Refusal {
  (name, number) = (arguments.utf8() else fail Refusal.bad_request).cut(' ')
  digits = number else return (parse_name(name), none)
  (parse_name(name), digits.parse_digits(10) else fail Refusal.bad_request)
}

fn parse_limit(text: Str) -> Limit? { Limit.of(try text.parse_digits(10)) }

fn parse_name(text: Str) -> Name fails Refusal { Name.of(text) else fail Refusal.bad_request }

pub fn Feedback.line(self) -> Text {
  match self {
    :more(count) => "MORE {count}\n"
    :acknowledge(id) => "ACK {id}\n"
    :park(id) => "PARK {id}\n"
    :bye => "BYE\n"
  }
}

pub fn parse_feedback(line: [u8]) -> Feedback? {
  match (try line.utf8()).cut(' ') {
    ("MORE", some(count)) => :more(try Credit.of(try count.parse_digits(10)))
    ("ACK", some(id)) => :acknowledge(try id.parse_digits(10))
    ("PARK", some(id)) => :park(try id.parse_digits(10))
    ("BYE", none) => :bye
    else => none
  }
}

// This ends a reply. For a PUB, `accepted_line` takes its place.
pub const ok_line = "OK\n"

pub fn accepted_line(id: MessageId) -> Text { "OK {id}\n" }

pub fn is_ok(line: [u8]) -> Bool { line.starts_with("OK") }

// The lines that tell of one message each. The commands print them without their prefix.
pub table Notice | prefix: Str {
  message        | "MSG "
  parked         | "PARKED "
  retried        | "RETRIED "
}

// Returns what a command prints for a line, or none if it isn't of this kind.
pub fn Notice.printout(self, line: [u8]) -> [u8]? { line.strip_prefix(@prefix) }

pub fn parked_line(id: MessageId) -> Text { "{Notice.parked.prefix}{id}\n" }

pub fn retried_line(move: Move) -> Text { "{Notice.retried.prefix}{move.was} {move.now}\n" }

pub fn message_line(id: MessageId, message: Message) -> List<u8> {
  concat(["{Notice.message.prefix}{id} {message.topic} ", message.body, "\n"])
}

// Reads a MSG line for a listener that prints it, and so needn't take the rest apart.
pub fn parse_id_and_printout(line: [u8]) -> (MessageId, [u8])? {
  printout = try Notice.message.printout(line)
  (try printout.cut(' ').0.parse_digits(10), printout)
}

// Reads a MSG line for a listener that needs the topic and the text apart.
pub fn parse_id_and_message(line: [u8]) -> (MessageId, Message)? {
  (id, printout) = try parse_id_and_printout(line)
  (id, parse_topic_and_body(try printout.cut(' ').1) catch _ { return none })
}

// The subscription as SUB takes it.
fn subscription_words(subscription: Subscription) -> Text {
  var words = List<Text>()
  match subscription.owner {
    :unnamed => {}
    :listener(name) => words.push("name={name}")
    :group(name) => words.push("group={name}")
  }

  words.push("slow={subscription.policy.name}")
  if subscription.policy is :disconnect { words.push("limit={subscription.limit}") }
  for pattern in subscription.patterns { words.push("match={pattern}") }
  words.join(" ")
}

pub fn status_lines(state: State, capacity: Size) -> Text {
  totals = state.totals()
  var lines = "STORAGE used={totals.used_bytes} max={capacity} last_id={totals.last_id}\n"
  for (queue_id, queue) in state.queues.all().to_list() {
    // The sweeper is about to remove it, and it's in nobody's way.
    if queue.is_empty() and state.is_abandoned(queue_id) { continue }

    connected = state.teams.get(queue_id)?.members.size else 0
    lines.add("QUEUE connected={connected} backlog={queue.backlog} bytes={queue.bytes} ")
    if queue.parked > 0 { lines.add("parked={queue.parked} ") }
    lines.add("{subscription_words(queue.subscription)}\n")
  }

  lines
}
