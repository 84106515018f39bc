// These tests run `listen --exec` against the real daemon, with a fake shell. test/exec.py has a
// real one.
import exec { Script }
import server/scenarios {
  CommandResult, HostProcess, becomes_true, run_command, start_command, wait,
}
import ./scenes { ask, start_listener, status, subscribe_and_leave, with_daemon }

with scenarios

fn start_worker(options: Str) -> HostProcess { start_listener("j --exec work {options}") }

fn runs() -> Int { Exec.calls.count(words => words == ["sh", "-c", "work"]) }

test "a message gets three tries a second apart, and later ones wait until it's parked" {
  with_daemon(() => {
    Exec.register("sh", Script { code: 7 })
    worker = start_worker("--name w -n 2")
    _ = Net.write(scenes.connect(), "PUB j bad\nPUB j good\n")
    for count in 1..=2 {
      wait(if count == 1 { 500ms } else { 1s })
      expect runs() == count
    }

    Exec.register_once("sh", Script { code: 8 })
    Exec.register("sh", Script {})
    expect worker.wait_for_exit(1s) == 0 and runs() == 4
    expect worker.stderr().lines()[1..] == [
      "bus: message 1 failed on try 1 of 3, with exit status 7",
      "bus: message 1 failed on try 2 of 3, with exit status 7",
      "bus: message 1 failed on try 3 of 3, with exit status 8",
      "bus: message 1 was parked",
    ]

    expect status().contains(" backlog=0 bytes=104 parked=1 ")
    expect run_command("parked w") == CommandResult { stdout: "1 j bad\n" }
  })
}

test "the most tries and the longest delay are allowed, and there's none after the last try" {
  with_daemon(() => {
    Exec.register("sh", Script { code: 1 })
    (tries, delay) = each((100, 0), (1, 3_600_000))
    worker = start_worker("--group w -n 1 --tries {tries} --retry-delay {delay}")
    _ = ask("PUB j\n")
    expect worker.wait_for_exit(10s) == 0 and runs() == tries
    expect status().contains(" parked=1 ")
  })
}

test "an unnamed listener discards a message that keeps failing" {
  with_daemon(() => {
    Exec.register("sh", Script { code: 1 })
    worker = start_worker("--tries 1 -n 1")
    _ = ask("PUB j\n")
    expect worker.wait_for_exit(1s) == 0 and worker.stderr().ends_with("message 1 was discarded\n")
    expect status().starts_with("STORAGE used=0 ")
  })
}

test "if no shell can start, the message stays, and earlier ones are still acknowledged" {
  with_daemon(() => {
    Exec.register_once("sh", Script {})
    Exec.register("sh", Script { runnable: false })
    worker = start_worker("--name w")
    _ = ask("PUB j one\nPUB j two\n")
    expect worker.wait_for_exit(1s) == 1 and worker.stderr().contains("can't start sh")
    expect run_command("listen j --name w -n 1").stdout == "2 j two\n"
  })
}

test "a signal stops a command or a delay at once, and that isn't a failed try" {
  with_daemon(() => {
    is_running = each(true, false)
    Exec.register(
      "sh",
      if is_running {
        Script { steps: [:sleep(1m)], ignores_signals: each(true, false) }
      } else {
        Script { code: 1 }
      },
    )
    worker = start_worker("--name w --retry-delay 3600000 --tries {if is_running { 1 } else { 2 }}")
    _ = ask("PUB j\n")
    worker.signal(each(:int, :term, :hup))
    expect worker.wait_for_exit(500ms) is not none and runs() == 1
    expect worker.stderr().count("failed") == if is_running { 0 } else { 1 }
    expect status().contains("connected=0 backlog=1 bytes=101 name=w ")
  })
}

test "a command that succeeds as it's being stopped is acknowledged, and no other starts" {
  with_daemon(() => {
    Exec.register("sh", Script { steps: [:sleep(1200ms)], ignores_signals: true })
    worker = start_worker("--name w --prefetch 2")
    _ = ask("PUB j one\nPUB j two\n")
    worker.signal(:term)
    expect worker.wait_for_exit(1s) is not none and runs() == 1
    expect run_command("listen j --name w -n 1").stdout == "2 j two\n"
  })
}

test "a worker that's disconnected stops its command, even with large messages unread" {
  with_daemon(() => {
    Exec.register("sh", Script { steps: [:sleep(1h)] })
    worker = start_worker("--name w --tries 1 --slow disconnect --limit 3 --prefetch 3")
    for _ in 0..4 { _ = ask("PUB j {"x".repeat(200_000)}\n") }
    expect worker.exit_code() == 6 and runs() == 1
    expect status().contains(" backlog=4 ") and not status().contains("parked")
  })
}

test "an empty command is refused, and costs no message and changes no subscription" {
  with_daemon(() => {
    Exec.register("sh", Script {})
    subscribe_and_leave("name=w match=j")
    _ = ask("PUB j a\nPUB j b\nPUB j c\n")
    for arguments in [
      "j --name w --exec ''",
      "other --name w --exec ' '",
      "j --name new --exec ''",
    ] {
      listener = start_command("listen {arguments}")
      expect listener.wait_for_exit(1s) == 2
        and listener.stderr().contains("--exec: can't be empty")
    }

    expect status().lines() == [
      "STORAGE used=306 max=1073741824 last_id=3",
      "QUEUE connected=0 backlog=3 bytes=306 name=w slow=keep match=j",
      "OK",
    ]

    expect run_command("listen j --name w -n 1 --exec true") == CommandResult {}
    expect status().contains(" backlog=2 ")
  })
}

test "a command is refused just when it has nothing but spaces, tabs and LFs" {
  with_daemon(() => {
    (command, code) = each(("\t", 2), ("\n", 2), (" \n\t ", 2), ("\r", 0), (" :\n", 0), ("#", 0))
    expect run_command("listen j --name w -n 0 --exec '{command}'").exit_code == code
    expect status().contains("name=w") == (code == 0)
  })
}
