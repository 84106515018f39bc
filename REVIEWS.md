# Reviews

## 2027-01-07, at 6d7036c

One small bug. I found no lost, repeated or misordered message.

### Bug: behind a slow reader, a command that has succeeded reports a lost connection

On a new bus, in bash:

    set -o pipefail
    bus listen j --name w -n 0
    seq 28000 | bus publish j --lines
    bus park w | (sleep 70; wc -l)

**The right answer** is `28000` and exit code 0. The daemon is up throughout, all 28,000 are parked
and printed, and README.md keeps exit code 1 for a failure. A reader may be as slow as this, as with
`| less`: the same pause gives 0 with 27,000 or 29,000 messages.

**The program** prints all the numbers, and then `bus: the connection to the daemon was lost`, and
exits with 1 (four runs of four). So the user is told that a finished job was cut short.

`bus retry w` does the same with 17,000 parked messages, and `bus parked w` with 330 to 340 of 1,000
bytes each, but not with 300, 400 or 1,000, or after a pause of 30 s. The sizes may differ on another
machine, so try a range.

### For the owner to decide

README.md or NOTES.md names each of these. I tried them, and each could hurt a user.

1. **`park NAME` passes over held messages without a word** (the open question in NOTES.md). With
   5,000 waiting and a slow script behind `bus listen j --name w |`, it parked 3,374 and exited with
   0. The script had read 144, and still got the oldest 1,626: 256 were held, and the rest were
   already in its pipe. And a bad job can't be parked between its tries, so it uses them all up.
2. **A retry can cut off the listener that it's meant for.** `bus retry w` with 3,000 parked made an
   idle `--slow disconnect` listener exit with 6 before it had been given one. They stay queued.
3. **A retry can leave a `latest` listener with an old value.** Queue `red` under `keep`, change to
   `latest`, park it, publish `green` and retry. The listener gets `green` and then `red`.
4. **A full bus refuses a `latest` update that needs no more room,** so the old value stays.
5. **Without `--adopt`, a departed member's job waits beside an idle member** that has had a later one,
   until another connects.
6. **After `kill -9` of a worker, its command's children carry on** while the message is handed out
   again.
7. **Many parked messages make every new connection under that name slow:** 2.3 s with the 10.5
   million that 1G holds. The daemon logs that it makes no other change meanwhile.

The documents don't mention that `--exec ''`, as from an unset variable, acknowledges every message
and does nothing with it.

### What I tried

- 40,000 random steps against a model of my own: publishing, all three policies, changing policy,
  both kinds of parking, retrying, dropping, forgetting, a full bus, stops and kills.
- Odd names, numbers, message bytes and folder names; requests that are cut short, sent together or
  half closed; and full or closed standard streams.
- Two `park`s at once, `park` piped into `retry` and `drop`, `parked` and `listen` piped into
  `publish`, and a stop or a kill partway through `park` and `retry`.
- `--exec` with bad jobs among good ones, unread input, and a daemon that stops meanwhile.
- The data removed or replaced while in use, which fails the next publish, and reached through a
  link, which works for the bus's folder and is refused for `data` alone.
- Each data file cut short or removed. The daemon either has everything or refuses to start (with 4,
  or in one case 2). The exception is a journal that's cut after a kill: it may then warn, and start
  without the changes that were cut off.
- Sizes: 1G of the shortest messages (199 s to publish and 186 s to park), 900 MB each of 4 kB, 60 kB
  and 1 MiB messages, 100,000 `latest` topics, and a group of 100.

I didn't try a full disk, a power cut or another user.

## 2027-01-07, at d20bce7

A second look, where the review above didn't go. Three bugs, worst first. Each example starts on a
new bus, in bash.

### Bug: what a command leaves running gets only 64 KiB of its message, which is then deleted

    bus listen j --name w -n 0
    head -c 100000 /dev/zero | tr '\0' x | bus publish j --lines
    bus listen j --name w -n 1 --exec 'setsid -f wc -c'

**The right answer** is `100001`, or at least an error. README.md says that the input is the message's
text and an LF, and only warns of a partial one when `listen` is killed outright. NOTES.md says that
what a command leaves running is left alone. A plain pipe into the same command gives it everything.

**The program** prints `65536`: the input just ends there. `listen` says nothing, exits with 0 and
acknowledges the message, so the rest is lost. That happened in every run with 65,536 bytes or more.
A shorter message arrives whole, so a user who tries out a detached job won't see it.

### Bug: a background listener doesn't leave when its terminal has gone

In a terminal, such as a tmux window:

    bus listen j --name w &
    bus listen e --group g --exec cat &
    exit

**The right answer** is that both leave within a second. README.md promises that "once nothing can
read its output", also for `--exec`, and the only exceptions are for sockets. See rule 7 too.

**The program** still shows `connected=1` for both, 30 s after the terminal has gone.
- `bus listen j --name w -n 0` and `bus forget w` exit with 1, and say that another listener is
  connected. The name stays locked until the next message on `j`.
- The worker goes on taking jobs, and parks each, since its command can't print. With a healthy
  member beside it and six good jobs, 2.5 s apart, jobs 1, 3 and 5 were parked. Its reports go to the
  same terminal, so nobody is told.

Closing the terminal while the shell is still running does free the name.

### Bug: `forget` needs as much memory as the messages that it drops, and fails without it

Start the daemon as `STET_MEMORY=1G bus serve`, which stands for a machine or a container with 1 GB.

    bus listen j --name w -n 0
    python3 -c 'for _ in range(1000): print("x" * 10**6)' | bus publish j --lines
    bus forget w

**The right answer** is exit code 0. The backlog is within the default `--max-storage`, and the same
messages can be published, or taken by a listener, in under 80 MB.

**The program** prints `bus: the connection to the daemon was lost` and exits with 1 (four runs of
four), and the daemon logs that it stopped a task for lack of memory. Yet the name is forgotten, and
the room is free within seconds. Other listeners stay connected, and nothing else is lost. With no
limit it succeeds, and the daemon's peak goes from 39 MB to 1 GB. With 256M, 1,000 messages of 300 kB
are enough, and a publish just afterwards was refused as if the storage were full.

### For the owner to decide

These follow from README.md or NOTES.md, and aren't in the list above. I tried each.

1. **A named listener loses what its script didn't read.** With 1,000 waiting,
   `bus listen j --name w | head -n 1` showed one message and acknowledged 256. A script that reads
   one line of 844 and ends a second later loses all the rest. Only `--confirm` and `--exec` are safe.
2. **Under `latest`, the busiest topic is hardly ever delivered,** since each update moves it to the
   back. With one topic updated ten times a second, ten others once a second, and a command that
   takes 0.3 s, the busy one came once in 29 s, and each of the others 9 or 10 times.
3. **A command that reads the terminal, as for a password, hangs its worker without a word.** With
   `--exec 'read x </dev/tty'`, the shell was still stopped after 20 s. It isn't a failed try, and the
   later messages wait.

### What I tried

All of this worked, apart from the above.

- A full disk, faked by failing the real daemon's system calls: filling it with small and large
  messages, and then listening, parking, forgetting, and restarting after a stop or a kill. Also syncs
  that fail for a while.
- Data that two older builds (ef67fbc and 9f40730) left at a kill. Going back to either is refused.
- Five `--exec` workers for 80 s, with failing jobs, signals, `park` and `retry` all at once. Of 6,599
  jobs none was lost, or run by two at once. Eight were repeated, and none before I began to stop and
  kill the daemon too.
- Waits of 700 s: an idle listener, a slow reader, command and confirmation, and half a line of input.
- Terminals that are closed or paused; `--exec` with SIGCHLD ignored or few descriptors; arguments
  that are empty or look like options; and a bus's folder that has other files in it.
- Sizes: 1,000 connected listeners, a group of 1,000 (slow, at 63 messages a second), groups with
  `--prefetch 256`, and taking and forgetting 1.5 million messages each.

I didn't try a real full disk, a power cut or another user.
