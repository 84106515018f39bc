// Each `simulate` here runs many times, with another order of tasks or another failure: a crash, a
// power cut, a full disk or a failed sync, at each write in turn.
import net
import tasks
import server/scenarios { DiskFault, power_loss, set_disk_fault, start, wait }
import ./scenes { ask, connect, send, subscribe, with_daemon }

with scenarios

fn ids_after(prefix: Str, text: Str) -> List<Int> {
  text.lines().filter_map(line => (try line.strip_prefix(prefix)).cut(' ').0.to_int())
}

// The daemon may be down, and then there's no reply.
fn try_to_ask(text: Str) -> Text {
  ask(text) catch _ { "" }
}

fn backlog_of(name: Str) -> Text { send(subscribe("name={name} match=a"), "MORE 99\n") }

test "whatever fails, an accepted message reaches every durable listener, and a refused one none" {
  set_time_limit(120s)
  with_daemon(() => {
    for name in ["ann", "bo"] { _ = ask("SUB name={name} match=a\nBYE\n") }
    replies = simulate(() => [try_to_ask("PUB a one\n"), try_to_ask("PUB a two\n")])

    wait(1m)
    expect ask("PUB a three\n").starts_with("OK ")
    power_loss()
    start([])

    backlog = backlog_of("ann")
    expect backlog_of("bo") == backlog and backlog.ends_with(" a three\n")
    for index, body in ["one", "two"] {
      for id in ids_after("OK ", replies[index]) { expect backlog.contains("MSG {id} a {body}\n") }
      expect backlog.count(body) <= if replies[index].starts_with("ERR full") { 0 } else { 1 }
    }
  })
}

test "whatever fails, one listener's acknowledgment takes nothing from another" {
  set_time_limit(120s)
  with_daemon(() => {
    _ = ask("SUB name=bo match=a\nBYE\n")
    ann = subscribe("name=ann match=a")
    _ = ask("PUB a one\nPUB a two\n")
    (one, two) = ("MSG 1 a one\n", "MSG 2 a two\n")
    expect send(ann, "MORE 2\n") == one + two

    reply = simulate(() => send(ann, "ACK 1\nBYE\n"))
    Net.close(ann)
    wait(1m)

    backlog = backlog_of("ann")
    expect backlog == two or (backlog == one + two and not reply.starts_with("OK"))
    expect backlog_of("bo") == one + two
  })
}

test "whatever fails, a forgotten name's backlog is kept whole or freed whole" {
  set_time_limit(120s)
  with_daemon(() => {
    _ = ask("SUB name=ann match=a\nBYE\n")
    _ = ask("PUB a\nPUB a\n")
    reply = simulate(() => try_to_ask("FORGET ann\n"))
    wait(1m)

    status = ask("STATUS\n")
    is_freed = status == "STORAGE used=0 max=1073741824 last_id=2\nOK\n"
    expect is_freed or (status.contains("backlog=2 bytes=202 name=ann") and reply != "OK\n")
  })
}

// A simulation can pause a task for seconds, so a second of silence doesn't mean that no more is
// coming. This waits until `count` lines have arrived, or for much longer than any pause.
fn exchange(connection: net.Conn, text: Str, count: Int = 1) -> Text {
  _ = Net.write(connection, text)
  var received = List<u8>()
  while received.count(byte => byte == '\n') < count {
    if tasks.limit_waits(30s, () => Net.read(connection, edit received, 4096)) is not :ok(_) {
      break
    }
  }

  received.utf8_lossy()
}

// Takes one message at a time until no more come, and returns their numbers.
fn work(connection: net.Conn) -> List<Int> {
  var ids = List<Int>(), reply = exchange(connection, "MORE 1\n")
  while ids_after("MSG ", reply) is [id] {
    ids.push(id)
    reply = exchange(connection, "ACK {id}\nMORE 1\n")
  }

  ids
}

test "when publishers and listeners act at once, each gets its share in order" {
  with_daemon(() => {
    listeners = [subscribe("match=*"), subscribe("group=g match=*"), subscribe("group=g match=*")]
    (accepted, received) = simulate(
      only: [],
      () => tasks.all(
        () => tasks.map(
          ["a", "b"],
          topic => ids_after("OK ", exchange(connect(), "PUB {topic}\nPUB {topic}\n", 2)),
        ),
        () => tasks.map_index(3, i => work(listeners[i])),
      ),
    )

    expect (accepted + received).all(ids => ids.is_sorted())
    expect (accepted[0] + accepted[1]).sorted() == [1, 2, 3, 4]
    expect received[0] == [1, 2, 3, 4]
    expect (received[1] + received[2]).sorted() == [1, 2, 3, 4]
    expect exchange(connect(), "STATUS\n").starts_with("STORAGE used=0 ")
  })
}

test "of those who race for a name or for the last room, one wins" {
  with_daemon(() => {
    start(["serve", "--max-storage", "150"])
    rivals = [connect(), connect()]
    (names, rooms) = simulate(
      only: [],
      () => (
        tasks.map_index(2, i => exchange(rivals[i], "SUB name=ann match=a\n")),
        tasks.map_index(2, _ => exchange(connect(), "PUB a\n")),
      ),
    )

    expect names.sorted()[0].starts_with("ERR in_use") and names.has("OK\n")
    expect rooms.sorted()[0].starts_with("ERR full") and rooms.has("OK 1\n")
  })
}

test "a listener that leaves during a long disk failure can come back, and one that stays carries on" {
  with_daemon(() => {
    ann = subscribe("name=ann match=a")
    guest = subscribe("match=b")
    _ = send(guest, "MORE 1\n")
    _ = ask("PUB a one\n")
    _ = send(ann, "MORE 1\n")
    set_disk_fault(each(DiskFault.full, :error))
    expect send(ann, "ACK 1\nBYE\n").starts_with("ERR ")
    expect ask("PUB a two\n").starts_with("ERR ")
    wait(15m, jumps: 30)

    set_disk_fault(:ok)
    wait(2m)
    expect ask("SUB name=ann match=a\n") == "OK\n"
    expect ask("PUB b\n") == "OK 2\n"
    expect send(guest, "") == "MSG 2 b \n"
  })
}
