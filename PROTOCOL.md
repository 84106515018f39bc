# The protocol

A program doesn't have to run the `bus` command. It can connect to `socket` in the bus's folder, and
send these requests itself. Each line ends with LF.

| Request | Reply |
|-|-|
| `PUB TOPIC MESSAGE` | `OK NUMBER` |
| `STATUS` | A `STORAGE` line, a `QUEUE` line for each subscription, and `OK` |
| `FORGET NAME` | `OK` |
| `SETASIDE NAME`, `SETASIDE NAME NUMBER` | Parks as `bus park` does. `PARKED NUMBER` for each message once it's saved, and `OK` |
| `PARKED NAME` | `MSG NUMBER TOPIC MESSAGE` for each parked message, and `OK` |
| `RETRY NAME`, `RETRY NAME NUMBER` | `RETRIED OLD NEW` for each message once it's saved, and `OK` |
| `DROP NAME NUMBER` | `OK` |
| `SUB match=PATTERN…`, with any of `name=NAME`, `group=NAME`, `slow=POLICY`, `limit=N`, `adopt` | `OK` |

After `SUB`, the connection takes only these:

| Request | Reply |
|-|-|
| `MORE N` | N more lines of `MSG NUMBER TOPIC MESSAGE`, as messages come, with at most 256 unacknowledged |
| `ACK NUMBER` | None |
| `PARK NUMBER` | None. It parks a message that could have been acknowledged, or discards it if the listener has no name |
| `BYE` | `OK`, once each `ACK` and `PARK` is saved |

A refusal is `ERR CODE EXPLANATION`, with a code from src/protocol.stet, such as `full`,
`not_parked`, `held` or `too_slow`. It ends the connection, and nothing that was sent behind it is run.

Read the last `OK` before you close the socket. Once the daemon can't write to a connection, it drops
the `PUB`, `ACK` and `PARK` lines that it hasn't run yet.
