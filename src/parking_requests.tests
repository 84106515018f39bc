// These tests park, list, retry and drop messages, with the real daemon on a simulated machine.
import net
import server/scenarios {
  CommandResult, kill, power_loss, run_command, set_disk_fault, start, wait,
}
import ./protocol { Refusal }
import ./scenes { ask, connect, receive, send, status, subscribe, subscribe_and_leave, with_daemon }

with scenarios

// Has a listener take the next message, which has to be this one, and park it.
fn park_next(connection: net.Conn, id: Int) {
  expect send(connection, "MORE 1\n").starts_with("MSG {id} ")
  expect send(connection, "PARK {id}\n") == ""
}

test "a parked message outlasts a crash, goes to nobody under its name, and costs others nothing" {
  with_daemon(() => {
    owner = each("name=w", "group=w")
    subscribe_and_leave("name=k match=j")
    w = subscribe("{owner} match=j")
    _ = ask("PUB j bad\nPUB j c\n")
    park_next(w, 1)
    if each(true, false) { kill() } else { power_loss() }

    start([])
    expect status().lines() == [
      "STORAGE used=206 max=1073741824 last_id=2",
      "QUEUE connected=0 backlog=2 bytes=206 name=k slow=keep match=j",
      "QUEUE connected=0 backlog=1 bytes=206 parked=1 {owner} slow=keep match=j",
      "OK",
    ]

    expect send(subscribe("{owner} match=j adopt"), "MORE 9\n") == "MSG 2 j c\n"
    expect send(subscribe("name=k match=j"), "MORE 9\n") == "MSG 1 j bad\nMSG 2 j c\n"
  })
}

test "a listener can only park what it holds, and only once, but its earlier lines count" {
  with_daemon(() => {
    w = subscribe("name=w match=j")
    _ = ask("PUB j\nPUB j\n")
    _ = send(w, "MORE 1\n")
    expect send(w, "PARK 1\n{each("PARK 1", "ACK 1", "PARK 2")}\n")
      == "{Refusal.not_sent.line()}<closed>"
    expect status().contains(" backlog=1 bytes=202 parked=1 ")
  })
}

test "an unnamed listener's parking discards the message" {
  with_daemon(() => {
    guest = subscribe("match=j")
    _ = ask("PUB j\n")
    park_next(guest, 1)
    expect status().starts_with("STORAGE used=0 ") and not status().contains("parked")
  })
}

test "under latest, a newer message drops a parked one, and parking an outdated one drops it" {
  with_daemon(() => {
    light = subscribe("match=s name=n slow=latest")
    _ = ask("PUB s red\n")
    park_next(light, 1)
    _ = ask("PUB s green\n")
    expect status().starts_with("STORAGE used=106 ")
      and status().contains(" backlog=1 bytes=106 name=n ")

    expect send(light, "MORE 1\n") == "MSG 2 s green\n"
    _ = ask("PUB s blue\n")
    _ = send(light, "PARK 2\n")
    expect status().starts_with("STORAGE used=105 ") and not status().contains("parked")
    expect send(light, "MORE 1\n") == "MSG 3 s blue\n"
    expect send(light, "PARK 9\n") == "{Refusal.not_sent.line()}<closed>"
  })
}

test "parked messages fill the storage but disconnect nobody, and are forgotten with their name" {
  with_daemon(() => {
    start(["serve", "--max-storage", "510"])
    w = subscribe("name=w match=j slow=disconnect limit=2")
    for id in 1..=5 {
      _ = ask("PUB j x\n")
      park_next(w, id)
    }

    expect ask("PUB j x\n") == "{Refusal.full.line()}<closed>"
    expect receive(w) == "" and status().contains("connected=1 backlog=0 bytes=510 parked=5 ")
    _ = send(w, "BYE\n")
    expect ask("FORGET w\nSTATUS\n") == "OK\nSTORAGE used=0 max=510 last_id=5\nOK\n"
  })
}

// Publishes these to `j`, and has a listener that's alone under its name park them all.
fn publish_and_park(connection: net.Conn, bodies: [Text]) {
  _ = ask(bodies.map(body => "PUB j {body}\n").join(""))
  ids = send(connection, "MORE {bodies.size}\n").lines().map(line => copy line.words().list()[1])
  expect ids.size == bodies.size
  expect send(connection, ids.reversed().map(id => "PARK {id}\n").join("")) == ""
}

test "parked prints a name's parked messages, oldest first, and drop deletes one for it alone" {
  with_daemon(() => {
    (w, k) = (subscribe("{each("name", "group")}=w match=j"), subscribe("name=k match=j"))
    publish_and_park(w, ["one", "", "three \r"])
    park_next(k, 1)
    _ = ask("PUB j waiting\n")
    if each(true, false) { _ = send(w, "BYE\n") }

    expect run_command("parked w") == CommandResult { stdout: "1 j one\n2 j \n3 j three \r\n" }
    expect run_command("drop w 1") == CommandResult {}
    expect ask("DROP w 3\nPARKED w\nPARKED k\n") == "OK\nMSG 2 j \nOK\nMSG 1 j one\nOK\n"
    expect send(k, "MORE 9\n") == "MSG 2 j \nMSG 3 j three \r\nMSG 4 j waiting\n"
  })
}

test "an unknown name, or a number that isn't parked there, exits with 1 and changes nothing" {
  with_daemon(() => {
    (w, _k) = (subscribe("name=w match=j"), subscribe("name=k match=j"))
    publish_and_park(w, ["parked"])
    _ = ask("PUB j held\nPUB j waiting\n")
    _ = send(w, "MORE 1\n")
    before = status()
    for (command, refusal) in [
      ("parked nobody", Refusal.unknown_name),
      ("drop nobody 1", :unknown_name),
      ("retry nobody", :unknown_name),
      ("retry nobody 1", :unknown_name),
      ("retry k 1", :not_parked),
      ("retry w 2", :not_parked),
      ("retry w 3", :not_parked),
      ("drop k 1", :not_parked),
      ("drop w 0", :not_parked),
      ("drop w 2", :not_parked),
      ("drop w 3", :not_parked),
      ("drop w 9223372036854775807", :not_parked),
    ] {
      expect run_command(command)
        == CommandResult { exit_code: 1, stderr: "bus: {refusal.explanation}\n" }
    }

    for request in [
      "PARKED", "PARKED w 1", "RETRY", "RETRY w x", "DROP w", "DROP w x", "DROP w 1 1",
    ] {
      expect ask("{request}\n") == "{Refusal.bad_request.line()}<closed>"
    }

    expect status() == before
  })
}

test "a long list waits for its reader, and leaves out what's dropped meanwhile" {
  with_daemon(() => {
    body = "x".repeat(200_000)
    publish_and_park(subscribe("name=w match=j"), List.filled(4, copy body))
    pager = connect()
    _ = Net.write(pager, "PARKED w\n")
    wait(5m)
    expect ask("DROP w 3\n") == "OK\n"
    expect receive(pager).replace(body, "…") == "MSG 1 j …\nMSG 2 j …\nMSG 4 j …\nOK\n"
  })
}

test "a retried message joins the end of its own queue alone, whatever the patterns are by now" {
  with_daemon(() => {
    first = subscribe("name=w match=j")
    publish_and_park(first, ["a", "b", "c"])
    _ = ask("PUB j waiting\n")
    _ = send(first, "BYE\n")
    (w, other) = (subscribe("name=w match=elsewhere"), subscribe("match=**"))
    _ = send(other, "MORE 9\n")

    expect run_command("retry w 2") == CommandResult { stdout: "2 5\n" }
    expect send(w, "MORE 9\n") == "MSG 4 j waiting\nMSG 5 j b\n"
    expect run_command("retry w") == CommandResult { stdout: "1 6\n3 7\n" }
    expect receive(w) == "MSG 6 j a\nMSG 7 j c\n" and receive(other) == ""
    expect run_command("retry w") == CommandResult {}
    expect run_command("retry w 2").exit_code == 1 and run_command("drop w 5").exit_code == 1
  })
}

test "a retry only needs room while another queue has the original" {
  with_daemon(() => {
    start(["serve", "--max-storage", "150"])
    (w, k) = (subscribe("name=w match=j"), subscribe("name=k match=j"))
    publish_and_park(w, ["bad"])
    expect run_command("retry w").exit_code == 5
    expect status().contains(" parked=1 ") and status().contains(" last_id=1\n")

    _ = send(k, "MORE 1\n")
    _ = send(k, "ACK 1\n")
    expect run_command("retry w") == CommandResult { stdout: "1 2\n" }
    expect status().starts_with("STORAGE used=104 ")
    park_next(w, 2)
    expect run_command("publish j x").exit_code == 5
    expect run_command("drop w 2") == CommandResult {}
    expect status().starts_with("STORAGE used=0 ")
    expect run_command("publish j x") == CommandResult {}
  })
}

test "a retry stops at the first message that doesn't fit, and prints those before it" {
  with_daemon(() => {
    start(["serve", "--max-storage", "650"])
    (w, _k) = (subscribe("name=w match=j"), subscribe("name=k match=j"))
    publish_and_park(w, ["a", "b".repeat(99), "c"])
    expect run_command("retry w") == CommandResult {
      exit_code: 5,
      stdout: "1 4\n",
      stderr: "bus: {Refusal.full.explanation}\n",
    }

    expect run_command("parked w").stdout == "2 j {"b".repeat(99)}\n3 j c\n"
  })
}

test "a retried message keeps the policy that it was queued under" {
  with_daemon(() => {
    policy = each("keep", "latest")
    first = subscribe("name=w match=j slow={policy}")
    publish_and_park(first, ["red"])
    _ = send(first, "BYE\n")
    subscribe_and_leave("name=w match=j slow={if policy == "keep" { "latest" } else { "keep" }}")
    _ = ask("PUB j green\n")

    w = subscribe("name=w match=j slow=latest")
    expect ask("RETRY w\n") == "RETRIED 1 3\nOK\n"
    expect status().contains(" backlog=2 ")
    _ = ask("PUB j blue\n")
    kept = if policy == "keep" { "MSG 3 j red\n" } else { "MSG 2 j green\n" }
    expect send(w, "MORE 9\n") == "{kept}MSG 4 j blue\n"
  })
}

fn publish_three() { _ = ask("PUB j a\nPUB j b\nPUB j c\n") }

fn refused(refusal: Refusal) -> CommandResult {
  CommandResult { exit_code: 1, stderr: "bus: {refusal.explanation}\n" }
}

test "park parks one message, and says why when it can't" {
  with_daemon(() => {
    subscribe_and_leave("name=w match=j")
    publish_three()
    expect run_command("park w 2") == CommandResult { stdout: "2\n" }
    expect run_command("status").stdout.lines() == [
      "STORAGE used=306 max=1073741824 last_id=3",
      "QUEUE connected=0 backlog=2 bytes=306 parked=1 name=w slow=keep match=j",
    ]

    expect run_command("listen j --name w -n 2").stdout == "1 j a\n3 j c\n"
    expect run_command("parked w").stdout == "2 j b\n"

    before = status()
    expect run_command("park w 2") == refused(:already_parked)
    for id in [0, 3, 9, Int.max_value()] {
      expect run_command("park w {id}") == refused(:not_queued)
    }

    expect run_command("park nobody 2") == refused(:unknown_name)
    expect run_command("park nobody") == refused(:unknown_name)
    for request in ["SETASIDE", "SETASIDE w x", "SETASIDE w 1 1", "PARK 2", "PARK w 2"] {
      expect ask("{request}\n") == "{Refusal.bad_request.line()}<closed>"
    }

    expect status() == before
    expect run_command("retry w").stdout == "2 4\n"
    expect run_command("park w 4") == CommandResult { stdout: "4\n" }
  })
}

test "a connected member isn't handed a message that's parked by hand, until it's retried" {
  with_daemon(() => {
    member = subscribe("match=j group=g")
    _ = ask("PUB j a\nPUB j b\n")
    expect run_command("park g 1") == CommandResult { stdout: "1\n" }
    expect send(member, "MORE 2\n") == "MSG 2 j b\n"
    expect run_command("retry g").stdout == "1 3\n"
    expect receive(member) == "MSG 3 j a\n"
  })
}

test "a held message can't be parked by hand until its member has left it behind" {
  with_daemon(() => {
    (ann, bo) = (subscribe("match=j group=g"), subscribe("match=j group=g"))
    publish_three()
    expect send(ann, "MORE 1\n") == "MSG 1 j a\n" and send(bo, "MORE 1\n") == "MSG 2 j b\n"
    before = status()
    for id in [1, 2] { expect run_command("park g {id}") == refused(:held) }
    expect status() == before

    _ = send(ann, "BYE\n")
    expect ask("SETASIDE g 1\n") == "PARKED 1\nOK\n"
    expect send(bo, "ACK 2\nMORE 9\n") == "MSG 3 j c\n"
  })
}

test "a disconnect listener's lag is measured from the backlog that parking by hand leaves" {
  with_daemon(() => {
    subscribe_and_leave("name=w match=j")
    publish_three()
    w = subscribe("name=w match=j slow=disconnect limit=1")
    _ = ask(each("SETASIDE w 1\n", "SETASIDE w\n"))
    _ = ask("PUB j\n")
    expect receive(w) == ""
    _ = ask("PUB j\n")
    expect receive(w) == "{Refusal.too_slow.line()}<closed>"
  })
}

test "park parks a whole backlog, through a crash, and for that name alone" {
  with_daemon(() => {
    for name in ["w", "k"] { subscribe_and_leave("name={name} match=j") }
    publish_three()
    expect run_command("park w") == CommandResult { stdout: "1\n2\n3\n" }
    if each(true, false) { kill() } else { power_loss() }

    start([])
    expect run_command("status").stdout.lines()[1..] == [
      "QUEUE connected=0 backlog=0 bytes=306 parked=3 name=w slow=keep match=j",
      "QUEUE connected=0 backlog=3 bytes=306 name=k slow=keep match=j",
    ]

    expect run_command("listen j --name k -n 3").stdout == "1 j a\n2 j b\n3 j c\n"
    expect run_command("park w") == CommandResult {} and run_command("park k") == CommandResult {}
    _ = ask("PUB j d\n")
    expect run_command("listen j --name w -n 1").stdout == "4 j d\n"
  })
}

test "park passes over what's held or parked already, and the listener carries on" {
  with_daemon(() => {
    w = subscribe("{each("name", "group")}=w match=j")
    publish_three()
    _ = ask("PUB j d\nSETASIDE w 3\n")
    expect send(w, "MORE 1\n") == "MSG 1 j a\n"
    expect run_command("park w") == CommandResult { stdout: "2\n4\n" }

    _ = ask("PUB j e\n")
    expect send(w, "ACK 1\nMORE 9\n") == "MSG 5 j e\n"
    expect run_command("parked w").stdout == "2 j b\n3 j c\n4 j d\n"
  })
}

test "park works on a full bus, and frees no room" {
  with_daemon(() => {
    start(["serve", "--max-storage", "150"])
    subscribe_and_leave("name=w match=j")
    _ = ask("PUB j a\n")
    expect run_command("publish j b").exit_code == 5
    expect run_command(each("park w", "park w 1")) == CommandResult { stdout: "1\n" }
    expect run_command("publish j b").exit_code == 5
    expect run_command("drop w 1") == CommandResult {}
    expect run_command("publish j b") == CommandResult {}
  })
}

test "under latest, a newer message drops one that was parked by hand" {
  with_daemon(() => {
    subscribe_and_leave("name=n match=s slow=latest")
    _ = ask("PUB s red\n")
    expect run_command("park n") == CommandResult { stdout: "1\n" }
    _ = ask("PUB s green\n")
    expect run_command("parked n") == CommandResult {}
    expect status().starts_with("STORAGE used=106 ")
      and status().contains(" backlog=1 bytes=106 name=n ")
  })
}

test "a long backlog is parked in order, and what's published or retried meanwhile stays queued" {
  with_daemon(() => {
    subscribe_and_leave("name=w match=j")
    _ = ask("PUB j\n".repeat(3500))
    set_disk_fault(:slow(100ms))
    parker = connect()
    _ = Net.write(parker, "SETASIDE w\n")
    wait(50ms)
    expect ask("RETRY w 1\nPUB j\n") == "RETRIED 1 3501\nOK\nOK 3502\n"
    expect receive(parker) == List.filled_by(3500, i => "PARKED {i + 1}\n").join("") + "OK\n"
    expect send(subscribe("name=w match=j"), "MORE 9\n") == "MSG 3501 j \nMSG 3502 j \n"
  })
}

// A simulated socket takes this many bytes before its writer has to wait.
const socket_size = 65_536

test "wherever a reply fills the socket, a pause of any length changes nothing" {
  set_time_limit(120s)
  with_daemon(() => {
    (request, reply) = each(
      ("SETASIDE w", "PARKED 4\nOK\n"),
      ("SETASIDE w 4", "PARKED 4\nOK\n"),
      ("SETASIDE w 2", "{Refusal.already_parked.line()}<closed>"),
      ("PARKED w", "MSG 2 j a\nMSG 3 j b\nOK\n"),
      ("RETRY w 2", "RETRIED 2 5\nOK\n"),
      ("RETRY w", "RETRIED 2 5\n{Refusal.full.line()}<closed>"),
      ("DROP w 2", "OK\n"),
      ("FORGET k", "OK\n"),
      ("PUB nowhere", "OK 5\n"),
    )

    // An earlier reply leaves this much room, which runs out at the start of a line or inside it.
    lines = reply.trim_suffix("<closed>").lines()
    room = lines[..each(0..lines.size)].sum(line => line.size + 1) + each(0, 1)
    padding = "x".repeat(socket_size - room - "MSG 1 j \nOK\n".size)

    // There's room to retry just one of the messages that k has too.
    start(["serve", "--max-storage", "{101 + padding.size + 4 * 102}"])
    pad = subscribe("name=pad match=j")
    publish_and_park(pad, [padding])
    _ = send(pad, "BYE\n")
    subscribe_and_leave("name=pad match=other")
    for name in ["w", "k"] { subscribe_and_leave("name={name} match=j") }
    publish_three()
    _ = ask("SETASIDE w 2\nSETASIDE w 3\n")

    pager = connect()
    for line in ["PARKED pad\n", "{request}\n"] {
      _ = Net.write(pager, line)
      wait(1s)
    }

    wait(24h)
    expect receive(pager).replace(padding, "…") == "MSG 1 j …\nOK\n{reply}"
  })
}
