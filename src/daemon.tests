// These tests speak the protocol to the real daemon, on a simulated machine.
import server/scenarios { kill, power_loss, run_command, send_sigterm, set_disk_fault, start, wait }
import ./scenes { ask, receive, send, status, subscribe, subscribe_and_leave, with_daemon }
import ./subscriptions { Owner }

with scenarios

test "messages are numbered in order, even across a power cut" {
  with_daemon(() => {
    expect ask("PUB build.started\nPUB build.done in 3 s\n") == "OK 1\nOK 2\n"
    power_loss()
    start([])
    expect ask("PUB build.started\n") == "OK 3\n"
  })
}

test "a refusal ends the connection, and nothing behind it is run" {
  with_daemon(() => {
    expect ask("PUB a\nPUB a.*\nPUB a\n") == "OK 1\n{Refusal.bad_topic.line()}<closed>"
    expect ask("HELLO\nPUB a\n") == "ERR bad_request that isn't a valid request here\n<closed>"
    expect ask("PUB a\n") == "OK 2\n"
  })
}

test "a second daemon leaves the first alone" {
  with_daemon(() => {
    expect run_command("serve").exit_code == 3
    expect ask("PUB a\n") == "OK 1\n"
  })
}

test "a listener gets one copy of each message that it wants, byte for byte" {
  with_daemon(() => {
    ann = subscribe("name=ann match=build.* match=**.done")
    expect send(ann, "MORE 10\n") == ""
    _ = ask("PUB build.done  in 3 s\r\nPUB edit.saved\nPUB test.done\n")
    expect receive(ann) == "MSG 1 build.done  in 3 s\r\nMSG 3 test.done \n"
  })
}

test "a named listener resumes where it left off" {
  with_daemon(() => {
    first = subscribe("name=ann match=a")
    _ = ask("PUB a one\nPUB a two\n")
    expect send(first, "MORE 2\n") == "MSG 1 a one\nMSG 2 a two\n"
    expect ask("SUB name=ann match=a\n") == "{Refusal.in_use.line()}<closed>"
    expect send(first, "ACK 1\n") == ""

    match each("bye", "close", "power cut") {
      "bye" => expect send(first, "BYE\n") == "OK\n<closed>"
      "close" => Net.close(first)
      else => {
        power_loss()
        start([])
      }
    }

    _ = ask("PUB a three\n")
    expect send(subscribe("name=ann match=a"), "MORE 9\n") == "MSG 2 a two\nMSG 3 a three\n"
  })
}

test "a listener can't acknowledge what it wasn't sent, but its earlier lines count" {
  with_daemon(() => {
    ann = subscribe("name=ann match=a")
    _ = ask("PUB a\nPUB a\n")
    expect send(ann, "MORE 1\n") == "MSG 1 a \n"
    expect send(ann, "ACK 1\nACK 2\n") == "{Refusal.not_sent.line()}<closed>"
    expect send(subscribe("name=ann match=a"), "MORE 9\n") == "MSG 2 a \n"
  })
}

test "a listener that stops reading holds up nobody, and misses nothing" {
  with_daemon(() => {
    body = "x".repeat(100_000)
    asleep = subscribe("name=asleep match=a")
    awake = subscribe("name=awake match=a")
    _ = send(asleep, "MORE 9\n")
    _ = send(awake, "MORE 9\n")
    expect ask("PUB a {body}\n".repeat(3)) == "OK 1\nOK 2\nOK 3\n"

    all_three = "MSG 1 a {body}\nMSG 2 a {body}\nMSG 3 a {body}\n"
    expect receive(awake) == all_three
    wait(2h, jumps: 4)
    expect receive(asleep) == all_three
  })
}

test "publishers are refused while storage is full, until a listener catches up" {
  with_daemon(() => {
    start(["serve", "--max-storage", "1K"])
    ann = subscribe("name=ann match=a")
    large = "PUB a {"x".repeat(800)}\n"
    expect ask(large) == "OK 1\n"
    expect ask("{large}PUB a small\n")
      == "ERR full storage is full, so the request was refused\n<closed>"
    expect ask("PUB unwanted {"x".repeat(800)}\n") == "OK 2\n"

    expect send(ann, "MORE 9\n").lines().size == 1
    _ = send(ann, "ACK 1\n")
    expect ask(large) == "OK 3\n"
  })
}

test "publishers get the same refusal when the disk itself is full" {
  with_daemon(() => {
    ann = subscribe("name=ann match=a")
    expect ask("PUB a one\n") == "OK 1\n"
    set_disk_fault(:full)
    expect ask("PUB a two\n") == "{Refusal.full.line()}<closed>"
    expect send(ann, "MORE 9\n") == "MSG 1 a one\n"

    set_disk_fault(:ok)
    wait(1m)
    expect ask("PUB a three\n") == "OK 2\n"
    expect receive(ann) == "MSG 2 a three\n"
  })
}

test "messages that arrive together are accepted up to the first that doesn't fit" {
  with_daemon(() => {
    start(["serve", "--max-storage", "250"])
    ann = subscribe("name=ann match=a")
    expect ask("PUB a 1\nPUB b\nPUB a {"x".repeat(99)}\nPUB a 2\n")
      == "OK 1\nOK 2\n{Refusal.full.line()}<closed>"
    expect send(ann, "MORE 9\n") == "MSG 1 a 1\n"
  })
}

test "a connection may publish and then subscribe" {
  with_daemon(() => {
    expect ask("PUB a\nPUB a\nSUB name=ann match=a\nBYE\n") == "OK 1\nOK 2\nOK\nOK\n<closed>"
  })
}

test "an unnamed listener gets what's published while it's connected, and leaves nothing behind" {
  with_daemon(() => {
    start(["serve", "--max-storage", "250"])
    _ = ask("PUB a early\n")
    guest = subscribe("match=a")
    expect ask("PUB a\nPUB a\nPUB a\n") == "OK 2\nOK 3\n{Refusal.full.line()}<closed>"
    expect send(guest, "MORE 1\n") == "MSG 2 a \n"

    if each(true, false) {
      Net.close(guest)
    } else {
      kill()
      start([])
    }

    _ = subscribe("name=ann match=a")
    expect ask("PUB a\nPUB a\n") == "OK 4\nOK 5\n"
  })
}

test "forgetting a name frees its backlog" {
  with_daemon(() => {
    start(["serve", "--max-storage", "150"])
    ann = subscribe("name=ann match=a")
    _ = subscribe("name=bo match=b")
    expect ask("PUB a\n") == "OK 1\n"
    expect ask("FORGET ann\n") == "{Refusal.in_use.line()}<closed>"
    expect ask("FORGET cy\n") == "{Refusal.unknown_name.line()}<closed>"

    _ = send(ann, "BYE\n")
    expect ask("FORGET ann\nPUB a\nPUB b\n") == "OK\nOK 2\nOK 3\n"
    expect send(subscribe("name=ann match=a"), "MORE 9\n") == ""
  })
}

test "a listener that keeps only the newest skips messages only while it's behind" {
  with_daemon(() => {
    latest = subscribe("match=* slow=latest")
    keep = subscribe("match=*")
    _ = send(latest, "MORE 2\n")
    _ = ask("PUB a 1\nPUB a 2\nPUB a 3\nPUB b 4\nPUB a 5\n")
    expect receive(latest) == "MSG 1 a 1\nMSG 2 a 2\n"
    expect send(latest, "ACK 1\nACK 2\nMORE 9\n") == "MSG 4 b 4\nMSG 5 a 5\n"
    expect send(keep, "MORE 9\n").lines().size == 5
  })
}

test "a named listener that keeps only the newest takes little room while it's away" {
  with_daemon(() => {
    start(["serve", "--max-storage", "250"])
    subscribe_and_leave("name=ann match=* slow=latest")
    expect ask("PUB a old\n".repeat(20)).ends_with("OK 20\n")
    start([])
    expect ask("PUB a new\n") == "OK 21\n"
    expect send(subscribe("name=ann match=* slow=latest"), "MORE 9\n") == "MSG 21 a new\n"
  })
}

test "only the listener that chose it is disconnected, once it's over its limit" {
  with_daemon(() => {
    strict = subscribe("match=a slow=disconnect limit=2")
    patient = subscribe("match=a limit=2")
    _ = send(strict, "MORE 1\n")
    _ = ask("PUB a\nPUB a\nPUB b\n")
    expect send(strict, "") == "MSG 1 a \n"
    _ = send(strict, "ACK 1\n")
    _ = ask("PUB a\n")
    expect receive(strict) == ""

    expect ask("PUB a\n") == "OK 5\n"
    expect receive(strict) == "{Refusal.too_slow.line()}<closed>"
    expect send(patient, "MORE 9\n").lines().size == 4
  })
}

test "a named listener that's disconnected loses nothing, and may come back to catch up" {
  with_daemon(() => {
    first = subscribe("name=ann match=a slow=disconnect limit=1")
    _ = ask("PUB a\nPUB a\nPUB a\n")
    expect receive(first) == "{Refusal.too_slow.line()}<closed>"

    second = subscribe("name=ann match=a slow=disconnect limit=1")
    _ = ask("PUB a\n")
    expect send(second, "MORE 9\n") == "MSG 1 a \nMSG 2 a \nMSG 3 a \nMSG 4 a \n"

    // It's now measured from an empty queue.
    _ = send(second, "ACK 1\nACK 2\nACK 3\nACK 4\n")
    _ = ask("PUB a\nPUB a\n")
    expect receive(second) == "{Refusal.too_slow.line()}<closed>"
  })
}

test "a stuck listener that chose to be disconnected can't fill the storage" {
  with_daemon(() => {
    start(["serve", "--max-storage", "1M"])
    stuck = subscribe("match=a slow=disconnect")
    _ = send(stuck, "MORE 99\n")
    for id in 1..=12 { expect ask("PUB a {"x".repeat(100_000)}\n") == "OK {id}\n" }
    wait(2m)
    expect receive(stuck).ends_with("<closed>")
  })
}

test "a listener that's disconnected behind a full socket is told why, however late it reads" {
  with_daemon(() => {
    stuck = subscribe("match=a slow=disconnect limit=9")
    _ = send(stuck, "MORE 99\n")
    for _ in 0..10 { _ = ask("PUB a {"x".repeat(100_000)}\n") }
    wait(2m)
    expect receive(stuck).ends_with("x\n{Refusal.too_slow.line()}<closed>")
  })
}

test "a listener that stalls gets whole messages, and then either the rest or the reason why not" {
  set_time_limit(120s)
  with_daemon(() => {
    owner = each("", "name=ann", "group=ann")
    (policy, limit) = each(("keep", 5), ("disconnect", 5), ("disconnect", 99))
    stall = each(10s, 2m)
    stuck = subscribe("{owner} match=a slow={policy} limit={limit}")
    _ = send(stuck, "MORE 99\n")
    body = "x".repeat(100_000)
    for _ in 0..6 { _ = ask("PUB a {body}\n") }
    wait(stall)

    // It loses its place without having to read anything.
    is_cut = policy == "disconnect" and (limit < 6 or stall > 1m)
    expect status().contains("connected=1") != is_cut

    received = receive(stuck)
    count = if is_cut { received.count("MSG") } else { 6 }
    ending = if is_cut { "{Refusal.too_slow.line()}<closed>" } else { "" }
    expect received.replace(body, "…")
      == List.filled_by(count, i => "MSG {i + 1} a …\n").join("") + ending
  })
}

fn worker(options: Str = "") -> net.Conn {
  subscribe("group=workers match=job.* match=job.a {options}")
}

test "a group's members take turns, and other listeners still get everything" {
  with_daemon(() => {
    (ann, bo, other) = (worker(), worker(), subscribe("group=others match=job.*"))
    _ = send(ann, "MORE 9\n")
    _ = send(bo, "MORE 9\n")
    _ = ask("PUB job.a\n".repeat(4))
    expect receive(ann) == "MSG 1 job.a \nMSG 3 job.a \n"
    expect receive(bo) == "MSG 2 job.a \nMSG 4 job.a \n"
    expect send(other, "MORE 9\n").lines().size == 4
    expect send(bo, "ACK 1\n") == "{Refusal.not_sent.line()}<closed>"
  })
}

test "a departed member's message goes to one who can take it in order, or who adopts" {
  adopts = each(true, false)
  with_daemon(() => {
    (ann, bo) = (worker(), worker(if adopts { "adopt" } else { "" }))
    _ = ask("PUB job.a\nPUB job.b\n")
    expect send(ann, "MORE 1\n") == "MSG 1 job.a \n"
    expect send(bo, "MORE 9\n") == "MSG 2 job.b \n"

    Net.close(ann)
    expect receive(bo) == if adopts { "MSG 1 job.a \n" } else { "" }
    expect send(worker(), "MORE 9\n") == if adopts { "" } else { "MSG 1 job.a \n" }
  })
}

test "a newcomer can't change what a connected group wants" {
  with_daemon(() => {
    _ann = worker()
    mismatch = "{Refusal.mismatch.line()}<closed>"
    expect ask("SUB group=workers match=job.*\n") == mismatch
    expect ask("SUB group=workers match=job.* match=job.a slow=latest\n") == mismatch
    expect ask("SUB name=workers match=job.* match=job.a\n") == "{Refusal.in_use.line()}<closed>"
    expect ask("SUB group=workers match=job.a match=job.*\n") == "OK\n"
  })
}

test "the status shows who is holding the storage" {
  with_daemon(() => {
    subscribe_and_leave("name=ann match=a match=b.*")
    _bo = subscribe("group=bo match=a slow=disconnect limit=5")
    _guest = subscribe("match=c slow=latest")
    _ = ask("PUB a hello\nPUB b.c\n")
    expect status().lines() == [
      "STORAGE used=209 max=1073741824 last_id=2",
      "QUEUE connected=0 backlog=2 bytes=209 name=ann slow=keep match=a match=b.*",
      "QUEUE connected=1 backlog=1 bytes=106 group=bo slow=disconnect limit=5 match=a",
      "QUEUE connected=1 backlog=0 bytes=0 slow=latest match=c",
      "OK",
    ]
  })
}

test "the status only shows a departed listener's queue while it holds storage" {
  with_daemon(() => {
    has_backlog = each(false, true)
    guest = subscribe("match=a")
    if has_backlog { _ = ask("PUB a\n") }

    // This asks as soon as the listener is told that it has left, before the sweeper has run.
    _ = Net.write(guest, "BYE\n")
    _ = Net.wait_for_close(guest)
    expect status().contains("QUEUE") == has_backlog
    expect not status().contains("QUEUE")  // This is a second later.
  })
}

// The status leaves out a departed listener's empty queue, so this kills the daemon and reads its
// store. Restarting it wouldn't do, since it sweeps as it starts.
fn owners_left_on_disk() -> List<Owner> {
  kill()
  with saved_state.Store = saved_state_disk.open_in(database, "bus/data") {
    database.state().queues.all().values().map(queue => queue.subscription.owner)
  }
}

test "the running daemon sweeps each departed listener's empty queue, and no other" {
  with_daemon(() => {
    subscribe_and_leave("name=ann match=a")
    _staying = subscribe("match=a")
    says_bye = each(true, false)
    for _ in 0..2 {
      guests = [subscribe("match=a"), subscribe("match=a")]
      for guest in take guests {
        if says_bye { _ = Net.write(guest, "BYE\n") }
        Net.close(guest)
      }

      wait(1s)
    }

    expect owners_left_on_disk() == [:listener("ann"), :unnamed]
  })
}

// A connection's first line is the one that could be taken for another protocol's.
test "a connection's first message arrives as it was sent, whatever it looks like" {
  with_daemon(() => {
    ann = subscribe("match=**")
    _ = send(ann, "MORE 999\n")
    words: List<Text> = [
      "",
      "GET",
      "/",
      "HTTP/1.0",
      "HTTP/1.1",
      "HTTP/2.0",
      "\u{16}\u{3}\u{1}",
      "Host:",
    ]
    topic = each("log", "/", "http://a.b/c")
    ending = each("", "\r")
    for index, text in words + words.map(word => "{word} HTTP/1.1") {
      expect ask("PUB {topic} {text}{ending}\n") == "OK {index + 1}\n"
      expect receive(ann) == "MSG {index + 1} {topic} {text}{ending}\n"
    }
  })
}

test "a full bus refuses even a message that would replace another" {
  with_daemon(() => {
    start(["serve", "--max-storage", "150"])
    ann = subscribe("name=ann match=a slow=latest")
    expect ask("PUB a old\nPUB a new\n") == "OK 1\n{Refusal.full.line()}<closed>"
    expect send(ann, "MORE 9\n") == "MSG 1 a old\n"
  })
}

const status_light = "match=s group=g slow=latest"

// Returns a member that still holds `1 s red`, and one that has acknowledged `2 s green`.
fn red_and_green() -> (net.Conn, net.Conn) {
  (ann, bo) = (subscribe(status_light), subscribe(status_light))
  _ = ask("PUB s red\n")
  expect send(ann, "MORE 1\n") == "MSG 1 s red\n"
  _ = ask("PUB s green\n")
  expect send(bo, "MORE 1\n") == "MSG 2 s green\n"
  expect send(bo, "ACK 2\n") == ""
  (ann, bo)
}

test "a latest group doesn't go back to the value that a departed member held" {
  with_daemon(() => {
    (ann, bo) = red_and_green()
    _ = send(bo, "MORE 1\n")
    Net.close(ann)
    wait(1s)
    expect status().lines() == [
      "STORAGE used=0 max=1073741824 last_id=2",
      "QUEUE connected=1 backlog=0 bytes=0 group=g slow=latest match=s",
      "OK",
    ]

    newcomer = subscribe("{status_light} {each("", "adopt")}")
    expect send(newcomer, "MORE 1\n") == ""
    _ = run_command("publish s blue")
    expect receive(bo) == "MSG 3 s blue\n"
  })
}

test "a named latest listener resumes with just the newest of each topic" {
  with_daemon(() => {
    first = subscribe("match=** name=n slow=latest")
    _ = send(first, "MORE 3\n")
    for index, message in ["a x", "b x", "a y"] {
      _ = ask("PUB {message}\n")
      expect receive(first) == "MSG {index + 1} {message}\n"
    }

    expect send(first, "BYE\n") == "OK\n<closed>"
    expect status().contains(" backlog=2 ")
    _ = run_command("publish a z")
    expect send(subscribe("match=** name=n slow=latest"), "MORE 9\n") == "MSG 2 b x\nMSG 4 a z\n"
  })
}

test "an outdated message doesn't outlast the daemon, except in a queue that keeps everything" {
  with_daemon(() => {
    subscribe_and_leave("match=s name=k")
    (_ann, bo) = red_and_green()
    expect send(bo, "BYE\n") == "OK\n<closed>"
    match each("kill", "power cut", "stop") {
      "kill" => kill()
      "power cut" => power_loss()
      else => send_sigterm()
    }

    start([])
    expect status().lines() == [
      "STORAGE used=210 max=1073741824 last_id=2",
      "QUEUE connected=0 backlog=2 bytes=210 name=k slow=keep match=s",
      "QUEUE connected=0 backlog=0 bytes=0 group=g slow=latest match=s",
      "OK",
    ]

    expect send(subscribe(status_light), "MORE 9\n") == ""
    expect send(subscribe("match=s name=k"), "MORE 9\n") == "MSG 1 s red\nMSG 2 s green\n"
  })
}

test "a latest listener can acknowledge an outdated message, and the newest still comes again" {
  with_daemon(() => {
    first = subscribe("match=s name=n slow=latest")
    _ = send(first, "MORE 1\n")
    _ = ask("PUB s red\nPUB s green\n")
    expect receive(first) == "MSG 1 s red\n"
    expect send(first, "ACK 1\nMORE 1\n") == "MSG 2 s green\n"
    Net.close(first)
    wait(1s)
    expect send(subscribe("match=s name=n slow=latest"), "MORE 9\n") == "MSG 2 s green\n"
  })
}

test "a subscription that's malformed, or an ACK without one, is refused and leaves no queue" {
  with_daemon(() => {
    (request, refusal) = each(
      ("SUB match=a name=x group=y", Refusal.bad_request),
      ("SUB match=a slow=fast", :bad_request),
      ("SUB match=a slow=disconnect limit=0", :bad_request),
      ("ACK 1", :bad_request),
      ("SUB name=x", :bad_pattern),
    )

    expect ask("{request}\n") == "{refusal.line()}<closed>"
    expect status() == "STORAGE used=0 max=1073741824 last_id=0\nOK\n"
  })
}

test "a listener can ask for 1 to a billion more messages, and can't make other requests" {
  with_daemon(() => {
    expect send(subscribe("match=a"), "MORE 1000000000\n") == ""
    expect send(subscribe("match=a"), each("MORE 0\n", "MORE 1000000001\n", "STATUS\n"))
      == "{Refusal.bad_request.line()}<closed>"
  })
}
