// The scenes check each line's exact words, as the daemon reads and writes them.

fn without_lf(line: [u8]) -> [u8] { line.strip_suffix("\n") else panic("a line ends with LF") }

test "a request is read as it was written" {
  owner = each(Owner.unnamed, :listener("w"), :group("w"))
  only = each<MessageId?>(none, 7)
  subscription = Subscription { owner, patterns: ["a.*", "b"], policy: :disconnect, limit: 5 }
  for request in [
    Request.publish(Message { topic: "a.b", body: " two words\r".bytes }),
    :subscribe(subscription, adopts: false),
    :subscribe(subscription, adopts: true),
    :forget("w"),
    :status,
    :park("w", only),
    :parked("w"),
    :retry("w", only),
    :drop("w", 7),
  ] {
    expect parse_request(without_lf(request.line())) == request
  }
}

test "a listener's feedback is read as it was written" (feedback: Feedback) {
  is_numbered = feedback is not :acknowledge(..0) | :park(..0)
  expect (parse_feedback(without_lf(feedback.line())) == feedback) == is_numbered
}
