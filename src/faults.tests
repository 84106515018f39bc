// Each `simulate` here runs many times, with another order of tasks or another failure: a crash, a
// power cut, a full disk or a failed sync, at each write in turn.
import net
import random
import sim
import tasks
import server/scenarios { DiskFault, kill, power_loss, set_disk_fault, start, wait }
import ./scenes { ask, connect, receive, send, status, subscribe, subscribe_and_leave, with_daemon }

with scenarios

fn ids_after(prefix: Str, text: Str) -> List<Int> {
  text.lines().filter_map(line => (try line.strip_prefix(prefix)).cut(' ').0.to_int())
}

// The daemon may be down, and then there's no reply.
fn try_to_ask(text: Str) -> Text {
  ask(text) catch _ { "" }
}

fn backlog_of(name: Str) -> Text { send(subscribe("name={name} match=a"), "MORE 99\n") }

test "whatever fails, an accepted message reaches every durable listener, and a refused one none" {
  set_time_limit(120s)
  with_daemon(() => {
    for name in ["ann", "bo"] { subscribe_and_leave("name={name} match=a") }
    replies = simulate(() => [try_to_ask("PUB a one\n"), try_to_ask("PUB a two\n")])

    wait(1m)
    expect ask("PUB a three\n").starts_with("OK ")
    power_loss()
    start([])

    backlog = backlog_of("ann")
    expect backlog_of("bo") == backlog and backlog.ends_with(" a three\n")
    for index, body in ["one", "two"] {
      for id in ids_after("OK ", replies[index]) { expect backlog.contains("MSG {id} a {body}\n") }
      expect backlog.count(body) <= if replies[index].starts_with("ERR full") { 0 } else { 1 }
    }
  })
}

test "whatever fails, one listener's acknowledgment takes nothing from another" {
  set_time_limit(120s)
  with_daemon(() => {
    subscribe_and_leave("name=bo match=a")
    ann = subscribe("name=ann match=a")
    _ = ask("PUB a one\nPUB a two\n")
    (one, two) = ("MSG 1 a one\n", "MSG 2 a two\n")
    expect send(ann, "MORE 2\n") == one + two

    reply = simulate(() => send(ann, "ACK 1\nBYE\n"))
    Net.close(ann)
    wait(1m)

    backlog = backlog_of("ann")
    expect backlog == two or (backlog == one + two and not reply.starts_with("OK"))
    expect backlog_of("bo") == one + two
  })
}

test "whatever fails, a forgotten name's backlog is kept whole or freed whole" {
  set_time_limit(120s)
  with_daemon(() => {
    subscribe_and_leave("name=ann match=a")
    _ = ask("PUB a\nPUB a\n")
    reply = simulate(() => try_to_ask("FORGET ann\n"))
    wait(1m)

    shown = status()
    is_freed = shown == "STORAGE used=0 max=1073741824 last_id=2\nOK\n"
    expect is_freed or (shown.contains("backlog=2 bytes=202 name=ann") and reply != "OK\n")
  })
}

// A simulation can pause a task for seconds, so a second of silence doesn't mean that no more is
// coming. This waits until `count` lines have arrived, or for much longer than any pause.
fn exchange(connection: net.Conn, text: Str, count: Int = 1) -> Text {
  _ = Net.write(connection, text)
  var received = List<u8>()
  while received.count(byte => byte == '\n') < count {
    if tasks.limit_waits(30s, () => Net.read(connection, edit received, 4096)) is not :ok(_) {
      break
    }
  }

  received.utf8_lossy()
}

// A scene only gets some dozens of orders, but it gets that many for each choice here. Short delays
// make tasks meet inside one sync, and long ones let them overtake each other.
fn in_many_orders<T, E>(race: fn() -> T fails E) -> T {
  if each<Duration?>(none, 0ms, 1ms, 2ms, 5ms, 20ms, 100ms, 1s) is some(delay) {
    sim.set_max_delay(delay)
  }

  simulate(only: [], race)
}

// Takes one message at a time until one says "stop", and returns the others' numbers. Waiting for
// silence instead would make each run too long to try many orders.
fn work(connection: net.Conn) -> List<Int> {
  var ids = List<Int>(), reply = exchange(connection, "MORE 1\n")
  loop {
    [id] = ids_after("MSG ", reply) else panic("one message comes at a time")
    if reply.ends_with(" stop\n") {
      expect exchange(connection, "ACK {id}\nBYE\n") == "OK\n"
      return ids
    }

    ids.push(id)
    reply = exchange(connection, "ACK {id}\nMORE 1\n")
  }
}

test "when publishers and listeners act at once, each gets its share in order" {
  set_time_limit(120s)
  with_daemon(() => {
    member = "group=g match=*"
    listeners = [subscribe("match=a match=b match=a.*"), subscribe(member), subscribe(member)]
    (accepted, received) = in_many_orders(
      () => tasks.all(
        () => {
          ids = tasks.map(
            ["a", "b"],
            topic => ids_after("OK ", exchange(connect(), "PUB {topic}\nPUB {topic}\n", 2)),
          )

          // The unnamed listener wants just the first of these, and the group the other two.
          _ = exchange(connect(), "PUB a.z stop\nPUB z stop\nPUB z stop\n", 3)
          ids
        },
        () => tasks.map_index(3, i => work(listeners[i])),
      )
    )

    expect (accepted + received).all(ids => ids.is_sorted())
    expect (accepted[0] + accepted[1]).sorted() == [1, 2, 3, 4]
    expect received[0] == [1, 2, 3, 4]
    expect (received[1] + received[2]).sorted() == [1, 2, 3, 4]
    expect exchange(connect(), "STATUS\n").starts_with("STORAGE used=0 ")
  })
}

test "of those who race for a name or for the last room, one wins" {
  set_time_limit(120s)
  with_daemon(() => {
    start(["serve", "--max-storage", "150"])
    rivals = [connect(), connect()]
    (names, rooms) = in_many_orders(
      () => (
        tasks.map_index(2, i => exchange(rivals[i], "SUB name=ann match=a\n")),
        tasks.map_index(2, _ => exchange(connect(), "PUB a\n")),
      )
    )

    expect names.sorted()[0].starts_with("ERR in_use") and names.has("OK\n")
    expect rooms.sorted()[0].starts_with("ERR full") and rooms.has("OK 1\n")
  })
}

test "a name that's forgotten as it reconnects has its whole backlog or none" {
  set_time_limit(120s)
  with_daemon(() => {
    subscribe_and_leave("name=ann match=a")
    _ = ask("PUB a\nPUB a\n")
    ann = connect()
    (forgotten, subscribed) = in_many_orders(
      () => tasks.all(
        () => exchange(connect(), "FORGET ann\n"),
        () => exchange(ann, "SUB name=ann match=a\n"),
      )
    )

    expect subscribed == "OK\n" and (forgotten == "OK\n" or forgotten.starts_with("ERR in_use"))
    expect send(ann, "MORE 9\n") == if forgotten == "OK\n" { "" } else { "MSG 1 a \nMSG 2 a \n" }
  })
}

test "a listener that asks while its message is being replaced still gets the newest" {
  set_time_limit(120s)
  with_daemon(() => {
    ann = subscribe("name=ann match=a slow=latest")
    _ = ask("PUB a old\n")
    (first, _) = in_many_orders(
      () => tasks.all(() => exchange(ann, "MORE 1\n"), () => exchange(connect(), "PUB a new\n"))
    )

    expect first + send(ann, "MORE 9\n") is "MSG 2 a new\n" | "MSG 1 a old\nMSG 2 a new\n"
  })
}

test "a message that's published as a group's member goes reaches the other" {
  set_time_limit(120s)
  with_daemon(() => {
    (ann, bo) = (subscribe("group=g match=a"), subscribe("group=g match=a"))
    _ = send(ann, "MORE 1\n")
    _ = send(bo, "MORE 1\n")
    _ = in_many_orders(
      () => tasks.all(() => exchange(ann, "BYE\n"), () => exchange(connect(), "PUB a\n"))
    )

    expect send(bo, "") == "MSG 1 a \n"
  })
}

test "a listener that's disconnected as it leaves is only told OK if its acknowledgment was saved" {
  set_time_limit(120s)
  with_daemon(() => {
    ann = subscribe("name=ann match=a slow=disconnect limit=1")
    _ = ask("PUB a one\n")
    (one, two) = ("MSG 1 a one\n", "MSG 2 a two\n")
    expect send(ann, "MORE 1\n") == one
    (_, reply) = in_many_orders(
      () => tasks.all(() => exchange(connect(), "PUB a two\n"), () => exchange(ann, "ACK 1\nBYE\n"))
    )

    wait(1s)
    expect reply == "OK\n" or reply.starts_with("ERR too_slow")
    expect backlog_of("ann") == if reply == "OK\n" { two } else { one + two }
  })
}

test "a listener that leaves during a long disk failure can come back, and one that stays carries on" {
  with_daemon(() => {
    ann = subscribe("name=ann match=a")
    guest = subscribe("match=b")
    _ = send(guest, "MORE 1\n")
    _ = ask("PUB a one\n")
    _ = send(ann, "MORE 1\n")
    set_disk_fault(each(DiskFault.full, :error))
    expect send(ann, "ACK 1\nBYE\n").starts_with("ERR ")
    expect ask("PUB a two\n").starts_with("ERR ")
    wait(15m, jumps: 30)

    set_disk_fault(:ok)
    wait(2m)
    expect ask("SUB name=ann match=a\n") == "OK\n"
    expect ask("PUB b\n") == "OK 2\n"
    expect send(guest, "") == "MSG 2 b \n"
  })
}

test "however connections end, a latest group is handed only the newest, and ends on it" {
  set_time_limit(120s)
  var dice = random.new(each(0..20))
  with_daemon(() => {
    member = "group=g match=* slow=latest"
    subscribe_and_leave("name=archive match=*")
    var members = [subscribe(member), subscribe(member), subscribe(member)]
    var published = "", newest = Map<Text, Text>(), acknowledged = List<Text>()
    for _ in 0..40 {
      at = dice.below(3)
      match dice.below(12) {
        0..=3 => {
          topic = ["a", "b"][dice.below(2)]
          line = "MSG {ids_after("OK ", ask("PUB {topic}\n"))[0]} {topic} \n"
          newest[topic] = line
          published += line
        }
        4..=8 => _ = Net.write(members[at], "MORE 1\n")
        9..=10 => {
          _ = Net.write(members[at], ["", "BYE\n", "NONSENSE\n"][dice.below(3)])
          members[at] = subscribe("{member} {["", "adopt"][dice.below(2)]}")
        }
        else => {
          if dice.below(2) == 0 { kill() }
          start([])
          for edit connection in members { connection = subscribe(member) }
        }
      }

      for connection in members {
        for line in receive(connection).lines() {
          expect newest.values().has("{line}\n")
          if dice.below(3) > 0 { continue }
          _ = Net.write(connection, "ACK {ids_after("MSG ", line)[0]}\n")
          acknowledged.push("{line}\n")
        }
      }

      wait(1s)
    }

    start([])
    owed = newest.values().filter(line => not acknowledged.has(line)).join("")
    expect send(subscribe(member), "MORE 99\n").lines().sorted() == owed.lines().sorted()
    expect backlog_of("archive") == published
  })
}

test "whatever fails as a latest listener leaves or the daemon starts, it resumes with the newest" {
  set_time_limit(120s)
  with_daemon(() => {
    light = "name=ann match=a slow=latest"
    subscribe_and_leave("name=bo match=a")
    ann = subscribe(light)
    _ = send(ann, "MORE 1\n")
    _ = ask("PUB a old\nPUB a new\n")
    if each(true, false) {
      _ = simulate(() => send(ann, "BYE\n"))
    } else {
      kill()
      simulate(() => start([]))
    }

    Net.close(ann)
    wait(1m)
    expect send(subscribe(light), "MORE 9\n") == "MSG 2 a new\n"
    expect backlog_of("bo") == "MSG 1 a old\nMSG 2 a new\n"
  })
}

test "a member that adopts ends on the newest, when that's published as another member goes" {
  set_time_limit(120s)
  with_daemon(() => {
    member = "group=g match=a slow=latest adopt"
    (ann, bo) = (subscribe(member), subscribe(member))
    _ = ask("PUB a old\n")
    expect send(ann, "MORE 1\n") == "MSG 1 a old\n"
    _ = send(bo, "MORE 9\n")
    _ = in_many_orders(
      () => tasks.all(() => exchange(ann, "BYE\n"), () => exchange(connect(), "PUB a new\n"))
    )

    expect receive(bo) is "MSG 2 a new\n" | "MSG 1 a old\nMSG 2 a new\n"
  })
}

// Returns a listener that holds `1 a one` and `2 a two`, which Bo has yet to read.
fn holding_two() -> net.Conn {
  subscribe_and_leave("name=bo match=a")
  ann = subscribe("name=ann match=a")
  _ = ask("PUB a one\nPUB a two\n")
  expect send(ann, "MORE 2\n") == "MSG 1 a one\nMSG 2 a two\n"
  ann
}

test "whatever fails, a failed message is either parked or queued, and nobody else notices" {
  set_time_limit(120s)
  with_daemon(() => {
    ann = holding_two()
    is_retrying = each(false, true)
    reply = if is_retrying {
      _ = send(ann, "PARK 1\nPARK 2\nBYE\n")
      simulate(() => try_to_ask("RETRY ann\n"))
    } else {
      simulate(() => send(ann, "PARK 1\nPARK 2\nBYE\n"))
    }

    Net.close(ann)
    wait(1m)
    power_loss()
    start([])

    (parked, queued) = (ask("PARKED ann\n"), backlog_of("ann"))
    for body in ["one", "two"] { expect (parked + queued).count(body) == 1 }
    if reply.contains("RETRIED") { expect queued == "MSG 3 a one\nMSG 4 a two\n" }
    if reply.starts_with("OK") { expect parked == "MSG 1 a one\nMSG 2 a two\nOK\n" }
    expect backlog_of("bo") == "MSG 1 a one\nMSG 2 a two\n"
  })
}

test "of those who race to retry or drop a message, one wins" {
  set_time_limit(120s)
  with_daemon(() => {
    _ = send(holding_two(), "PARK 1\nACK 2\nBYE\n")
    requests = ["RETRY ann\n", "RETRY ann 1\n", "DROP ann 1\n"]
    replies = in_many_orders(() => tasks.map_index(3, i => exchange(connect(), requests[i])))

    retries = replies.count(reply => reply.starts_with("RETRIED 1 3\n"))
    expect retries == if replies[2] == "OK\n" { 0 } else { 1 }
    expect ask("PARKED ann\n") == "OK\n"
    expect backlog_of("ann") == "MSG 3 a one\n".repeat(retries)
    expect backlog_of("bo") == "MSG 1 a one\nMSG 2 a two\n"
  })
}

test "a message that's parked again during a retry isn't retried twice" {
  set_time_limit(120s)
  with_daemon(() => {
    ann = subscribe("name=ann match=a")
    _ = ask("PUB a {"x".repeat(140_000)}\nPUB a\n")  // The first is a portion by itself.
    _ = send(ann, "MORE 2\n")
    _ = send(ann, "PARK 1\nPARK 2\nMORE 1\n")
    set_disk_fault(:slow(100ms))
    (reply, _) = in_many_orders(
      () => tasks.all(
        () => exchange(connect(), "RETRY ann\n", 3),
        () => {
          _ = exchange(ann, "")
          expect exchange(ann, "PARK 3\nBYE\n") == "OK\n"
        },
      )
    )

    expect reply == "RETRIED 1 3\nRETRIED 2 4\nOK\n"
    expect ids_after("MSG ", ask("PARKED ann\n")) == [3]
  })
}

test "whatever fails, what park has printed is parked, the rest is kept, and nobody else notices" {
  set_time_limit(120s)
  with_daemon(() => {
    for name in ["ann", "bo"] { subscribe_and_leave("name={name} match=a") }
    _ = ask("PUB a one\nPUB a two\n")
    request = each("SETASIDE ann\n", "SETASIDE ann 2\n")
    reply = simulate(() => try_to_ask(request))
    wait(1m)
    power_loss()
    start([])

    (parked, queued) = (ask("PARKED ann\n"), backlog_of("ann"))
    for body in ["one", "two"] { expect (parked + queued).count(body) == 1 }
    for id in ids_after("PARKED ", reply) { expect ids_after("MSG ", parked).has(id) }
    expect backlog_of("bo") == "MSG 1 a one\nMSG 2 a two\n"
  })
}

test "when two park a message as a member asks for it, just one of the three gets it" {
  set_time_limit(120s)
  with_daemon(() => {
    member = subscribe("group=g match=a")
    _ = ask("PUB a one\n")
    requests = ["SETASIDE g\n", "SETASIDE g 1\n"]
    (replies, _) = in_many_orders(
      () => tasks.all(
        () => tasks.map_index(2, i => exchange(connect(), requests[i])),
        () => { _ = Net.write(member, "MORE 1\n") },
      )
    )

    winners = replies.count(reply => reply.starts_with("PARKED 1\n"))
    expect (winners, ask("PARKED g\n"), receive(member)) is (1, "MSG 1 a one\nOK\n", "")
      | (0, "OK\n", "MSG 1 a one\n")
  })
}
