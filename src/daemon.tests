// These tests speak the protocol to the real daemon, on a simulated machine.
import server/scenarios { power_loss, run_command, start }
import ./scenes { ask, with_daemon }

with scenarios

test "messages are numbered in order, even across a power cut" {
  with_daemon(() => {
    expect ask("PUB build.started\nPUB build.done in 3 s\n") == "OK 1\nOK 2\n"
    power_loss()
    start([])
    expect ask("PUB build.started\n") == "OK 3\n"
  })
}

test "a refusal ends the connection, and nothing behind it is run" {
  with_daemon(() => {
    expect ask("PUB a\nPUB a.*\nPUB a\n") == "OK 1\n{Refusal.bad_topic.line()}<closed>"
    expect ask("HELLO\nPUB a\n") == "ERR bad_request that isn't a valid request here\n<closed>"
    expect ask("PUB a\n") == "OK 2\n"
  })
}

test "a second daemon leaves the first alone" {
  with_daemon(() => {
    expect run_command("serve").exit_code == 3
    expect ask("PUB a\n") == "OK 1\n"
  })
}
