// These tests run the real commands against the real daemon, on a simulated machine.
import sockets
import server/scenarios {
  HostProcess, becomes_true, CommandResult, run_command, send_sigterm, start, start_command, wait,
}
import server/rules
import server/saved_state
import server/saved_state_disk
import ./scenes { ask, receive, send, start_listener, subscribe, subscribe_and_leave, with_daemon }
import ./state { database }
import ./subscriptions { Subscription }
import ./topics { Pattern }

with scenarios

test "publish sends its argument, or each line of its input" {
  with_daemon(() => {
    ann = subscribe("match=**")
    expect run_command("publish build.done ok") == CommandResult {}
    expect run_command("publish build.started") == CommandResult {}
    expect run_command("publish log --lines", input: "one\r\n\nlast") == CommandResult {}
    expect send(ann, "MORE 9\n")
      == "MSG 1 build.done ok\nMSG 2 build.started \nMSG 3 log one\r\nMSG 4 log \nMSG 5 log last\n"
  })
}

test "a line is published without waiting for the next" {
  with_daemon(() => {
    ann = subscribe("match=log")
    _ = send(ann, "MORE 9\n")
    publisher = start_command("publish log --lines")
    publisher.type_text("one\ntw")
    expect receive(ann) == "MSG 1 log one\n"
    publisher.close_input()
    expect publisher.wait_for_exit(1s) == 0
  })
}

test "a publisher is told that storage is full, and how far it got" {
  with_daemon(() => {
    start(["serve", "--max-storage", "250"])
    subscribe_and_leave("name=ann match=a")
    full = "bus: storage is full, so the request was refused\n"
    expect run_command("publish a --lines", input: "1\n2\n3\n4\n") == CommandResult {
      exit_code: 5,
      stderr: "bus: the last line known to be published is number 2\n{full}",
    }

    expect run_command("publish a") == CommandResult { exit_code: 5, stderr: full }
    expect run_command("status").stdout
      == "STORAGE used=204 max=250 last_id=2\nQUEUE connected=0 backlog=2 bytes=204 name=ann slow=keep match=a\n"

    expect run_command("forget ann") == CommandResult {}
    expect run_command("forget ann")
      == CommandResult { exit_code: 1, stderr: "bus: no listener has that name\n" }
    expect run_command("publish a") == CommandResult {}
  })
}

test "a mistake in the command line exits with 2" {
  with_daemon(() => {
    expect run_command(
      each(
        "publish a.*",
        "publish a b --lines",
        "serve --max-storage lots",
        "listen",
        "listen a*",
        "listen a --name x --group y",
        "listen a --limit 5",
        "listen a --adopt",
        "listen a --exec true --confirm",
        "listen a --exec true --tries 0",
        "listen a --exec true --tries 101",
        "listen a --exec true --retry-delay -1",
        "listen a --exec true --retry-delay 3600001",
        "listen a --tries 2",
        "listen a --retry-delay 0",
        "park",
        "park w x",
        "retry w x",
        "drop w",
      )
    ).exit_code == 2
  })
}

test "a command says when the daemon isn't running" {
  with_daemon(() => {
    send_sigterm()
    result = run_command("publish a")
    expect result.exit_code == 1 and result.stderr.contains("bus serve")
  })
}

test "listen takes as many as it's told to, and the next run goes on from there" {
  with_daemon(() => {
    expect run_command("listen a b --name ann -n 0") == CommandResult {}
    _ = ask("PUB a one\nPUB c\nPUB b\nPUB a three\n")
    expect run_command("listen a b --name ann -n 2") == CommandResult { stdout: "1 a one\n3 b \n" }
    expect run_command("listen a b --name ann -n 1") == CommandResult { stdout: "4 a three\n" }
    expect run_command("status").stdout.starts_with("STORAGE used=0 ")
  })
}

test "a listener that's stopped by a signal repeats nothing" {
  with_daemon(() => {
    listener = start_listener("a --name ann")
    _ = ask("PUB a\n".repeat(600))
    listener.signal(each(:int, :term))
    expect listener.wait_for_exit(1s) is not none
    expect listener.stdout() == List.filled_by(600, i => "{i + 1} a \n").join("")

    _ = ask("PUB a next\n")
    expect run_command("listen a --name ann -n 1").stdout == "601 a next\n"
  })
}

test "a message that couldn't be printed isn't acknowledged" {
  with_daemon(() => {
    listener = start_listener("a --name ann")
    listener.close_output()
    _ = ask("PUB a one\n")
    expect listener.wait_for_exit(1s) == 141
    expect run_command("listen a --name ann -n 1").stdout == "1 a one\n"
  })
}

test "a message that the script didn't confirm comes again" {
  with_daemon(() => {
    listener = start_listener("a --group workers --confirm")
    _ = ask("PUB a one\nPUB a two\nPUB a three\n")
    listener.type_text("\n")
    wait(1s)
    expect listener.stdout() == "1 a one\n2 a two\n"

    if each(true, false) { listener.close_input() } else { listener.signal(:kill) }
    expect listener.wait_for_exit(1s) is not none
    expect run_command("listen a --group workers -n 2").stdout == "2 a two\n3 a three\n"
  })
}

test "a listener says why it was disconnected" {
  with_daemon(() => {
    slow = start_listener("a --slow disconnect --limit 2 --confirm")
    for _ in 0..3 { _ = ask("PUB a\n") }
    slow.type_text("\n")
    expect slow.wait_for_exit(1s) == 6 and slow.stderr().contains("too far behind")
  })
}

test "the daemon doesn't wait for its listeners when it stops, and they notice" {
  with_daemon(() => {
    // This reaches every process, so the test starts a daemon that it can single out.
    send_sigterm()
    daemon = start_command("serve")
    expect becomes_true(1s, () => daemon.stdout() == "ready\n")
    listener = start_listener("a")

    daemon.signal(:term)
    expect daemon.wait_for_exit(1s) == 0
    expect listener.wait_for_exit(1s) == 1 and listener.stderr().contains("was lost")
  })
}

test "neither end talks to another user" {
  with_daemon(() => {
    stranger = sockets.Credentials { process: 7, user: 4321, group: 4321 }
    Sockets.peer_credentials.answer_next(:known(stranger))
    expect ask("PUB a\n") == "ERR denied the bus belongs to another user\n<closed>"

    Sockets.peer_credentials.answer_next(:known(stranger))
    Sockets.peer_credentials.answer_next(:known(stranger))
    expect run_command("publish a")
      == CommandResult { exit_code: 1, stderr: "bus: the bus belongs to another user\n" }
    expect run_command("status").stdout.ends_with("last_id=0\n")
  })
}

test "a message that makes its request look like a browser's is published" {
  with_daemon(() => {
    expect run_command("publish web.version HTTP/1.1") == CommandResult {}
  })
}

fn dotted(word: Str, count: Size) -> Text { List.filled(count, copy word).join(".") }

test "a pattern of over 32 words is refused and changes nothing, but a topic may be longer" {
  with_daemon(() => {
    word = each("a", "*", "**")
    expect run_command("listen '{dotted(word, 32)}' --name n -n 0") == CommandResult {}
    refused = run_command("listen b '{dotted(word, 33)}' --name n -n 0")
    expect refused.exit_code == 2 and refused.stderr.contains("32 words")
    reply = ask("SUB name=n match=b match={dotted(word, 33)}\n")
    expect reply.starts_with("ERR bad_pattern ") and reply.contains("32 words")
    expect run_command("status").stdout.ends_with(" name=n slow=keep match={dotted(word, 32)}\n")

    ann = subscribe("match=**")
    expect run_command("publish {dotted("a", 500)}") == CommandResult {}
    expect send(ann, "MORE 1\n") == "MSG 1 {dotted("a", 500)} \n"
  })
}

test "a longer pattern that an older build stored still matches, until it's replaced" {
  with_daemon(() => {
    send_sigterm()
    pattern = Pattern.of(dotted("*", 40)) else panic("it can still be stored")
    stored = Subscription { owner: :listener("n"), patterns: [pattern] }
    with saved_state.Store = saved_state_disk.open_in(database, "bus/data") {
      _ = database.change(rules.no_caller(), (state, _) => state.subscribe(1, stored))
    }

    start([])
    (first, second) = (dotted("a", 40), dotted("b", 40))
    _ = ask("PUB {first}\n")
    start([])
    _ = ask("PUB {second}\nPUB c\n")
    expect run_command("status").stdout.contains(" backlog=2 ")
    expect run_command("listen '**' --name n -n 2").stdout == "1 {first} \n2 {second} \n"
    expect run_command("status").stdout.ends_with(" name=n slow=keep match=**\n")
  })
}

test "a message that begins with a dash is only published after --" {
  with_daemon(() => {
    expect run_command("listen j --name w -n 0") == CommandResult {}
    expect run_command("publish j -x").exit_code == 2
    expect run_command("status").stdout.contains(" last_id=0\n")
    expect run_command("publish j -- -x") == CommandResult {}
    expect run_command("listen j --name w -n 1") == CommandResult { stdout: "1 j -x\n" }
  })
}

test "a name can become a group, and keeps its messages" {
  with_daemon(() => {
    expect run_command("listen j --name w -n 0") == CommandResult {}
    _ = ask("PUB j a\nPUB j b\n")
    expect run_command("park w 1") == CommandResult { stdout: "1\n" }

    as_group = "listen k --group w --slow disconnect"
    expect run_command("{as_group} -n 0") == CommandResult {}
    _ = ask("PUB j c\nPUB k d\n")
    expect run_command("status").stdout.lines() == [
      "STORAGE used=306 max=1073741824 last_id=4",
      "QUEUE connected=0 backlog=2 bytes=306 parked=1 group=w slow=disconnect limit=1000 match=k",
    ]

    expect run_command("{as_group} -n 2") == CommandResult { stdout: "2 j b\n4 k d\n" }
    expect run_command("parked w") == CommandResult { stdout: "1 j a\n" }
  })
}

test "a subscription can have 256 patterns, and one more is refused and changes nothing" {
  with_daemon(() => {
    patterns = List.filled_by(256, i => "{i + 1}")
    expect run_command("listen {patterns.join(" ")} --name p -n 0") == CommandResult {}
    expect run_command("listen {patterns.join(" ")} 257 --name p -n 0").exit_code == 2
    expect run_command("status").stdout
      .ends_with(" name=p slow=keep match={patterns.join(" match=")}\n")
  })
}
