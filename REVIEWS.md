# Reviews

## 2027-01-07, at 6d7036c

One small bug. I found no lost, repeated or misordered message.

### Bug: behind a slow reader, a command that has succeeded reports a lost connection

On a new bus, in bash:

    set -o pipefail
    bus listen j --name w -n 0
    seq 28000 | bus publish j --lines
    bus park w | (sleep 70; wc -l)

**The right answer** is `28000` and exit code 0. The daemon is up throughout, all 28,000 are parked
and printed, and README.md keeps exit code 1 for a failure. A reader may be as slow as this, as with
`| less`: the same pause gives 0 with 27,000 or 29,000 messages.

**The program** prints all the numbers, and then `bus: the connection to the daemon was lost`, and
exits with 1 (four runs of four). So the user is told that a finished job was cut short.

`bus retry w` does the same with 17,000 parked messages, and `bus parked w` with 330 to 340 of 1,000
bytes each, but not with 300, 400 or 1,000, or after a pause of 30 s. The sizes may differ on another
machine, so try a range.

### For the owner to decide

README.md or NOTES.md names each of these. I tried them, and each could hurt a user.

1. **`park NAME` passes over held messages without a word** (the open question in NOTES.md). With
   5,000 waiting and a slow script behind `bus listen j --name w |`, it parked 3,374 and exited with
   0. The script had read 144, and still got the oldest 1,626: 256 were held, and the rest were
   already in its pipe. And a bad job can't be parked between its tries, so it uses them all up.
2. **A retry can cut off the listener that it's meant for.** `bus retry w` with 3,000 parked made an
   idle `--slow disconnect` listener exit with 6 before it had been given one. They stay queued.
3. **A retry can leave a `latest` listener with an old value.** Queue `red` under `keep`, change to
   `latest`, park it, publish `green` and retry. The listener gets `green` and then `red`.
4. **A full bus refuses a `latest` update that needs no more room,** so the old value stays.
5. **Without `--adopt`, a departed member's job waits beside an idle member** that has had a later one,
   until another connects.
6. **After `kill -9` of a worker, its command's children carry on** while the message is handed out
   again.
7. **Many parked messages make every new connection under that name slow:** 2.3 s with the 10.5
   million that 1G holds. The daemon logs that it makes no other change meanwhile.

The documents don't mention that `--exec ''`, as from an unset variable, acknowledges every message
and does nothing with it.

### What I tried

- 40,000 random steps against a model of my own: publishing, all three policies, changing policy,
  both kinds of parking, retrying, dropping, forgetting, a full bus, stops and kills.
- Odd names, numbers, message bytes and folder names; requests that are cut short, sent together or
  half closed; and full or closed standard streams.
- Two `park`s at once, `park` piped into `retry` and `drop`, `parked` and `listen` piped into
  `publish`, and a stop or a kill partway through `park` and `retry`.
- `--exec` with bad jobs among good ones, unread input, and a daemon that stops meanwhile.
- The data removed or replaced while in use, which fails the next publish, and reached through a
  link, which works for the bus's folder and is refused for `data` alone.
- Each data file cut short or removed. The daemon either has everything or refuses to start (with 4,
  or in one case 2). The exception is a journal that's cut after a kill: it may then warn, and start
  without the changes that were cut off.
- Sizes: 1G of the shortest messages (199 s to publish and 186 s to park), 900 MB each of 4 kB, 60 kB
  and 1 MiB messages, 100,000 `latest` topics, and a group of 100.

I didn't try a full disk, a power cut or another user.
