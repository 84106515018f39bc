# Notes

## Open questions

None.

## Rules that must always hold

1. **Nothing that I was promised is lost.** Once a publisher is told that its message is accepted,
   it's kept for every durable listener that wants it until that listener acknowledges it, even
   through a crash or a power cut. The exceptions are one that a newer one outdates, under `latest`,
   and a parked one that I drop.
2. **I get my messages in the order that they were published,** unless I ask to adopt. A retried
   message takes its place in that order by its new number.
3. **I get each message once, and only if I asked for it,** however many of my patterns match it. It
   only comes again if my connection ended before my acknowledgment or parking was saved, or if
   it's retried.
4. **No two members of my group have the same message at once.**
5. **When storage is full I'm told so,** and my message goes to nobody. Nothing is deleted to make
   room, and room comes back as listeners catch up.
6. **Falling behind has the effect that I chose,** whatever other listeners chose. If I keep only
   the newest message of each topic, I never miss the newest. Of two that were both queued under
   `latest`, I'm never handed the older once the newer has come. What one queue drops costs no other
   listener anything.
7. **When my script, or my listener's pipe or terminal, has gone, its name is free within a second,**
   so that it can resume. No limit bounds the number of subscriptions, so a great many patterns can
   still delay that second.
8. **Leaving that way, or by SIGINT, SIGTERM or SIGHUP, loses nothing that wasn't acknowledged, and
   repeats nothing that was confirmed.** The exception is a message that I held, if my `latest` queue
   has since been given a newer one of its topic.
9. **A topic or a name comes back as I gave it, or I'm refused.**
10. **A message that fails, or that I park, is never lost to my name.** Even through a crash, it's
    either parked or queued, never both, until it's acknowledged, dropped, forgotten or outdated
    under `latest`.
11. **Parking and retrying give no other listener a copy, and cost it none.** Parking by hand changes
    no other name's queue.
12. **A message never becomes part of a command line.**
13. **Once `park` has printed a number, that message is parked,** even through a crash.
14. **A message is never acknowledged if its job could read only part of it.**
15. **`park`, `parked` and `retry` never fail just because I read slowly.**
16. **`park` never takes back a message that a listener holds.** A retry could then give it to a
    second member while the first still works on it, or repeat one that was confirmed.
17. **The memory that it takes to clear a backlog doesn't grow with that backlog's size.**

## Other rules

- A message is any bytes but LF. A CR is kept as part of it.
- A topic or a pattern can be 1,024 bytes, a name 255, and a subscription can have 256 patterns.
  Upper and lower case differ.
- A stored pattern of over 32 words still matches, until its name is forgotten or connects with other
  patterns. It can't be given again, even under that name.
- A subscription gets nothing that was published before it began. A message that nobody wants gets a
  number but isn't stored, so `--max-storage` doesn't refuse it.
- `--max-storage` counts a message once, however many queues have it, so it doesn't bound the files.
- A full bus refuses even a message that would replace another.
- After a lost connection or `ERR unavailable`, a message may or may not have been published.
- The daemon waits as long as it takes for a client to read a reply.
- `publish --lines` stops at the first refusal, and says how many lines were published.
- Named listeners and groups share one set of names. A named listener has one connection at a time,
  and a name can't be forgotten while anyone is connected under it.
- Connecting under a name that nobody is using replaces its patterns and its policy for later
  messages, and keeps its backlog. A group member is refused if it differs from those connected.
- Of a group's members that have asked for a message, the one that has gone longest since it joined
  or was handed one gets it.
- If a group member leaves without acknowledging a message, publication order wins: the message stays
  stored until a member that hasn't passed it can take it, such as the one that restarts. A member
  that would rather have it at once, out of order, can ask for that, by `--adopt`.
- A group's members share one queue, so the choice about falling behind is the group's, and its whole
  backlog is what counts against each member's limit.
- `listen` asks for 256 messages at a time, or for one with `--group`, `--slow latest`, `--confirm`
  or `--exec`.
- With `latest`, an older message that's waiting may be deleted without its acknowledgment, even for a
  durable listener.
- With `latest`, a listener keeps what it holds, and can acknowledge it. When its connection ends for
  any reason, the daemon's stop or crash included, each of those messages is dropped if the queue has
  since been given a newer one of its topic, whether that's waiting, held or acknowledged.
- A message that was queued under `keep` or `disconnect` is never dropped for a newer one, and never
  makes an older one drop, even if its queue changes to `latest`.
- The daemon drops outdated messages before it listens, and doesn't start if it can't save that. This
  covers those that an older build kept, in the queues that have `latest` at that start.
- With `disconnect`, a named listener's or a group member's connection is cut, and its messages are
  kept for the next one.
- With `disconnect`, only the backlog counts, and not how fast the listener is reading.
- With `disconnect`, being behind is measured from the shortest that the backlog has been since the
  listener connected, so it can come back to a long one. It's also disconnected if a full socket
  holds up a message for a minute, or if it has no name and a backlog of several messages takes over
  a quarter of the storage. It's told why whenever it reads again.
- Unnamed listeners' backlogs count against the storage too, until just after they leave. `status`
  leaves out a departed one that has no backlog.
- `listen` doesn't reconnect. It exits with 0 once it has taken all its `-n` messages, or if its input
  ends while it waits for a confirmation, leaving that message unacknowledged. That's so even if its
  reader has gone too. Once the reader has, or at a signal, a confirmation or the end of the input
  gets 250 ms to come.
- `listen` waits for the daemon to save its acknowledgments before it exits, however long that takes,
  or for 10 s after a signal. If they can't be saved, as when it has already been disconnected, it
  reports that in place of 141.
- At a signal, a pipe is left with whole lines, unless one of over 4 KiB has been begun and its reader
  doesn't take it within 2 s. That one is left without its LF, and comes again.
- A listener that starts after its terminal has gone still subscribes, and then leaves with 141. On a
  terminal with a driver of its own, such as a USB serial port, it only finds out at a failed print.
- A socket whose reader has stopped sending looks closed. So if `listen` prints to TCP, or to a Unix
  socket that looks closed when it starts (as under systemd or ksh), only a failed print shows that
  the reader has gone. On any other Unix socket, a reader that shuts down its sending side has gone.
  Over TCP the first print still succeeds, so without `--confirm` its messages are acknowledged.
- With `--exec`, a command that's being stopped gets 400 ms between SIGTERM and SIGKILL. The rest of
  its process group gets all of that time, even if the shell ends sooner. `listen` then waits up to
  250 ms for the shell's children to be gone. One that has left the group isn't signaled.
- What a command leaves running after its shell has ended by itself is left alone.
- A command's input is a pipe if the message fits in one (usually 64 KiB). Otherwise it's a private
  file with no name, in the bus's folder or, failing that, in /dev/shm. That takes room until its last
  reader closes it, and opening /dev/stdin reads it from the start. If neither place can hold it, no
  shell starts, so `listen` exits with 1 and the message stays.
- The shell is the `sh` on `listen`'s PATH. It doesn't inherit variables whose names begin with
  `STET_`, or descriptors above 2. It's in a background process group, so it can't read the terminal.
- With `--exec`, `listen` prints nothing itself. So where only a failed print would show that the
  reader has gone, it stays, and a command that fails for that reason has had a failed try.
- A member that's cut off, for falling behind or by the daemon's end, only learns of it afterwards.
  Its command may still be stopping when the message is handed out again.
- `PARK` has no reply, so `listen` reports a parking before it's saved, and also reports one that
  `latest` turns into a drop. From an unnamed listener, `PARK` discards the message.
- A retried message is one that comes, so it can disconnect a `disconnect` listener that's behind.
- A retried message that was queued under `keep` or `disconnect` is never dropped for a newer one,
  and one that was queued under `latest` still can be. A retry drops or outdates no other message.
- `retry` and `parked` cover the messages that are parked when they begin, and leave out any that
  have been dropped or retried by their turn.
- A retry writes its message again, so a full disk refuses even one that needs no room under
  `--max-storage`. The disk's reserve is kept for acknowledging, parking and dropping.
- `park NAME` covers the messages that are in the queue when it begins, and parks each that's waiting
  at its turn. A connected listener may be handed some first. One that's retried meanwhile stays
  queued. If `park` is cut short, it may have parked more than it printed.
- Parking by hand shortens the backlog, so a `disconnect` listener is measured from there.
- `park` refuses or passes over an outdated message that's waiting in a `latest` queue, since the next
  start would drop it. Only an older build's data can have one.
