// These tests run the real commands against the real daemon, on a simulated machine.
import server/scenarios {
  becomes_true, CommandResult, run_command, send_sigterm, start, start_command,
}
import ./scenes { receive, send, subscribe, with_daemon }

with scenarios

test "publish sends its argument, or each line of its input" {
  with_daemon(() => {
    ann = subscribe("match=**")
    expect run_command("publish build.done ok") == CommandResult {}
    expect run_command("publish build.started") == CommandResult {}
    expect run_command("publish log --lines", input: "one\r\n\nlast") == CommandResult {}
    expect send(ann, "MORE 9\n")
      == "MSG 1 build.done ok\nMSG 2 build.started \nMSG 3 log one\r\nMSG 4 log \nMSG 5 log last\n"
  })
}

test "a line is published without waiting for the next" {
  with_daemon(() => {
    ann = subscribe("match=log")
    _ = send(ann, "MORE 9\n")
    publisher = start_command("publish log --lines")
    publisher.type_text("one\ntw")
    expect receive(ann) == "MSG 1 log one\n"
    publisher.close_input()
    expect publisher.wait_for_exit(1s) == 0
  })
}

test "a publisher is told that storage is full, and how far it got" {
  with_daemon(() => {
    start(["serve", "--max-storage", "250"])
    _ = send(subscribe("name=ann match=a"), "BYE\n")
    full = "bus: storage is full, so the request was refused\n"
    expect run_command("publish a --lines", input: "1\n2\n3\n4\n") == CommandResult {
      exit_code: 5,
      stderr: "bus: the last line known to be published is number 2\n{full}",
    }

    expect run_command("publish a") == CommandResult { exit_code: 5, stderr: full }
    expect run_command("status").stdout
      == "STORAGE used=204 max=250 last_id=2\nQUEUE connected=0 backlog=2 bytes=204 name=ann slow=keep match=a\n"

    expect run_command("forget ann") == CommandResult {}
    expect run_command("forget ann")
      == CommandResult { exit_code: 1, stderr: "bus: no listener has that name\n" }
    expect run_command("publish a") == CommandResult {}
  })
}

test "a mistake in the command line exits with 2" {
  with_daemon(() => {
    expect run_command(
      each("publish a.*", "publish a b --lines", "serve --max-storage lots")
    ).exit_code == 2
  })
}

test "a command says when the daemon isn't running" {
  with_daemon(() => {
    send_sigterm()
    result = run_command("publish a")
    expect result.exit_code == 1 and result.stderr.contains("bus serve")
  })
}
