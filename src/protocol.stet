// The lines that clients and the daemon exchange. README.md describes them.
must only panic explicitly

import ./state { Message }
import ./topics { Topic }

pub const max_body_size = 1 << 20
pub const max_line_size = max_body_size + 2 * topics.max_topic_size

pub type Request = publish(Message)

// The daemon closes the connection after a refusal, so nothing that was sent behind it is run.
pub table Refusal | explanation: Str {
  bad_request     | "that isn't a valid request here"
  bad_topic       | "a topic is up to 1024 bytes of words with dots between them, and no spaces or stars"
  too_large       | "a message can be 1 MiB at most"
  full            | "storage is full, so the request was refused"
  busy            | "the daemon has too many connections"
  unavailable     | "the daemon can't use its storage, so the request may or may not have been saved"
}

pub fn Refusal.line(self) -> Text { "ERR {@name} {@explanation}\n" }

pub fn parse_request(line: [u8]) -> Request fails Refusal {
  (verb, rest) = line.cut(' ')
  match (verb.utf8_lossy(), rest) {
    ("PUB", some(arguments)) => :publish(parse_message(arguments))
    else => fail Refusal.bad_request
  }
}

fn parse_message(arguments: [u8]) -> Message fails Refusal {
  (name, rest) = arguments.cut(' ')
  topic = Topic.of(name.utf8() else fail Refusal.bad_topic) else fail Refusal.bad_topic
  body = rest else []
  if body.size > max_body_size { fail Refusal.too_large }
  Message { topic, body }
}
