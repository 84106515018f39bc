# Notes

## Open questions

None.

## Rules that must always hold

1. **Nothing that I was promised is lost.** Once a publisher is told that its message is accepted,
   it's kept for every durable listener that wants it until that listener acknowledges it, even
   through a crash or a power cut. The exceptions are one that a newer one outdates, under `latest`,
   and a parked one that I drop.
2. **I get my messages in the order that they were published,** unless I ask to adopt. A retried
   message takes its place in that order by its new number.
3. **I get each message once, and only if I asked for it,** however many of my patterns match it. It
   only comes again if my connection ended before my acknowledgment or parking was saved, or if it's
   retried.
4. **A message that I hold is mine alone.** No other member of my group has it at the same time, and
   `park` never takes it back.
5. **When storage is full I'm told so,** and my message goes to nobody. Nothing is deleted to make
   room, and room comes back as listeners catch up.
6. **Falling behind has the effect that I chose,** whatever other listeners chose. If I keep only
   the newest message of each topic, I never miss the newest. Of two that were both queued under
   `latest`, I'm never handed the older once the newer has come.
7. **What my queue drops, parks or retries gives no other listener a copy, and costs it none.**
   Parking by hand changes no other name's queue.
8. **When my script, or my listener's pipe or terminal, has gone, its name is free within a
   second,** though a great many patterns on the bus can delay that. Leaving that way, or by SIGINT,
   SIGTERM or SIGHUP, repeats nothing that was confirmed, and loses nothing that wasn't
   acknowledged, unless it's outdated under `latest`.
9. **A topic or a name comes back as I gave it, or I'm refused.**
10. **A message that fails, or that I park, is never lost to my name.** Even through a crash, it's
    either parked or queued, never both, until it's acknowledged, dropped, forgotten or outdated
    under `latest`. Once `park` has printed its number, it's parked.
11. **A message never becomes part of a command line.**
12. **A message is never acknowledged if its job could read only part of it.**
13. **`park`, `parked` and `retry` never fail just because I read slowly.** The daemon waits as long
    as it takes for a client to read a reply.
14. **The memory that it takes to clear a backlog doesn't grow with that backlog's size.**

## Other rules

### Messages and names

- A message is any bytes but LF, so a CR is part of it. In a topic, a pattern or a name, upper and
  lower case differ.
- A topic or a pattern can be 1,024 bytes, and a name 255. A subscription can have 256 patterns,
  each of up to 32 words, counting `*` and `**`. A topic may have more words. A command that's given
  more, or one of these that isn't UTF-8, exits with 2 and changes nothing.
- A subscription gets nothing that was published before it began. A message that nobody wants gets a
  number but isn't stored.
- `publish --lines` stops at the first refusal, and says how many lines were published. After a lost
  connection or `ERR unavailable`, a message may or may not have been published.
- Named listeners and groups share one set of names, and a named listener has one connection at a
  time. A name can't be forgotten while anyone is connected under it. Connecting under a name that
  nobody is using replaces its kind, patterns and policy, and keeps its messages. A group member is
  refused if its patterns, policy or limit differ from those connected.
- Of the members that have asked for a message, the one that has gone longest since it joined or was
  handed one gets it.

### Storage

- A full bus refuses even a `latest` update that needs no more room, so the old value stays.
- An unnamed listener's backlog counts against the storage until just after it leaves. `status`
  leaves out a departed one that has none.
- With a few listeners, the files take up to three times `--max-storage`. Each queue that has a
  message adds about 40 bytes that aren't counted, and a `latest` queue adds two copies of its topic
  too.
- A reserve of 50 to 350 MB more lets everything but publishing and retrying work on a full disk.
- Publishing hundreds of the largest messages can take a few hundred MB of memory.

### Falling behind

- A group's members share one queue and one policy, and its whole backlog counts against each one's
  limit.
- Under `latest`, an outdated message is dropped if it's waiting or parked. A listener that holds
  one can still acknowledge it, and otherwise it's dropped when that listener parks it or its
  connection ends, even by the daemon's stop or crash. The daemon doesn't start if it can't save
  that.
- A message that was queued under `keep` or `disconnect` is never dropped for a newer one, and never
  outdates an older one, even if its queue changes to `latest`.
- Under `disconnect`, being behind is measured from the shortest that the backlog has been since the
  listener connected, counting what `park` takes out. So it can come back to a long backlog.
- It's also cut off if a full socket holds up a message for a minute, or if it has no name and a
  backlog of several messages takes over a quarter of the storage. It's told why whenever it reads
  again, and a name's messages are kept.

### How `listen` ends

- `listen` asks for 256 messages at a time, or for one with `--group`, `--slow latest`, `--confirm`
  or `--exec`. It doesn't reconnect.
- It exits with 0 once it has taken all its `-n` messages, or if its input ends while it waits for a
  confirmation, leaving that message unacknowledged. That's so even if its reader has gone too. Once
  the reader has, or at a signal, a confirmation or the end of the input gets 250 ms to come.
- It waits for its acknowledgments to be saved before it exits, however long that takes, or for 10 s
  after a signal. If they can't be saved, it reports that in place of a quiet 141.
- At a signal, a pipe is left with whole lines, unless one of over 4 KiB has been begun and its
  reader doesn't take it within 2 s. That one is left without its LF, and comes again.
- A reader that's slow or stopped hasn't gone, and nor has a paused terminal. A background listener
  outlasts its terminal if it prints to a file.
- A listener that starts after its terminal has gone still subscribes, and then leaves with 141. On
  a terminal with a driver of its own, such as a USB serial port, it only finds out at a failed
  print.
- A socket whose reader has stopped sending looks closed. So if `listen` prints to TCP, or to a Unix
  socket that looks closed when it starts (as under systemd or ksh), only a failed print shows that
  the reader has gone. Over TCP the first print still succeeds, so without `--confirm` its messages
  are acknowledged. On any other Unix socket, a reader that shuts down its sending side has gone.
- With `--exec`, `listen` prints nothing itself. So where only a failed print would tell, it stays,
  and a command that fails for that reason has had a failed try.

### `--exec`

- A command that's empty, or only spaces, tabs and LFs, exits with 2 and changes no subscription.
- The shell is the `sh` on `listen`'s PATH. It inherits the output, error, folder and environment,
  but not descriptors above 2, or variables whose names begin with `STET_`.
- Its input is a pipe if the message fits in one (usually 64 KiB). Otherwise it's a private file
  with no name, in the bus's folder or else in /dev/shm. That takes room until its last reader
  closes it, and opening /dev/stdin reads it from the start. If there's no room for it, or no shell
  can start, `listen` exits with 1 and the message stays.
- A command needn't read its input, and only the shell is waited for. What it leaves running is left
  alone, and can read all of the input, however late.
- Each failed try is reported on standard error. There can be 100 tries, up to an hour apart, and
  they count from 1 whenever the message is handed out. `-n` counts a message that's parked or
  discarded.
- `listen` reports a parking before it's saved, and even if `latest` turns it into a drop.
- At a signal, or once the reader or the connection has gone, the command's process group gets
  SIGTERM, and SIGKILL 400 ms later. `listen` then waits up to 250 ms for the shell's children, and
  leaves. Exit 0 still acknowledges the message, if the connection is up, and any other end isn't a
  failed try. If `listen` is killed outright, so is the shell.
- A member that's cut off only learns of it afterwards, so its command may still be stopping when
  the message is handed out again.

### Parking and retrying

- A parked message keeps its number. It counts in the storage and in its queue's `bytes` and
  `parked`, but not in `backlog` or for `disconnect`. A held one does count in `backlog`. Parking
  needs no room, so it works on a full bus.
- An unknown name exits with 1. So does parking a number that isn't waiting, and retrying or
  dropping one that isn't parked. `forget` drops a name's parked messages too.
- `park`, `parked` and `retry` cover the messages that are there when they begin, and pass over any
  that have moved on by their turn. If `park` is cut short, it may have parked more than it printed.
- A retried message goes to its own queue, whatever the patterns now are, and keeps the policy that
  it was queued under. It replaces or outdates no other message. So one that was queued under `keep`
  can reach a `latest` listener after a newer value, and leave it with the old one.
- A retried message counts as one that comes, so a large retry can cut off the `disconnect` listener
  that it's meant for. The messages stay queued.
- A retry only needs room under `--max-storage` if another queue still has the original, but a full
  disk refuses any. At the first that doesn't fit, `retry` exits with 5, and the rest stay parked.
- Each new connection passes over its name's parked messages once, which holds up the daemon for
  about 0.2 s for each million.

### An older build's data

- A stored pattern of over 32 words still matches until it's replaced, but can't be given again.
- An outdated message that an older build left waiting is dropped at the first start at which its
  queue has `latest`. While it waits in such a queue, `park` refuses it or passes over it.
