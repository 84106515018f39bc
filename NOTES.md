# Notes

## Open questions

1. **A group member leaves without acknowledging a message. Who gets it?** The other members may
   have received later ones, and the spec promises publication order. So order wins: the message
   stays stored until a member that hasn't passed it can take it, such as the one that restarts. A
   member that would rather have it at once, out of order, can ask for that.
2. **What does "be disconnected" mean for a named listener or a group?** The spec also says that a
   message is only deleted once its durable listeners have acknowledged it. So the connection is
   cut, and the messages are kept for the next one.
3. **Does a durable listener that keeps only the newest message still "want" an older one?** No:
   an older message that's waiting for it may be deleted without its acknowledgment.

## Rules that must always hold

1. **Nothing that I was promised is lost.** Once a publisher is told that its message is accepted,
   it's kept for every durable listener that wants it until that listener acknowledges it, even
   through a crash or a power cut.
2. **I get my messages in the order that they were published.**
3. **I get each message once, and only if I asked for it,** however many of my patterns match it. It
   only comes again if I left without acknowledging it.
4. **No two members of my group have the same message at once.**
5. **When storage is full I'm told so,** and my message goes to nobody. Nothing is deleted to make
   room, and room comes back as listeners catch up.
6. **Falling behind has the effect that I chose,** whatever other listeners chose. If I keep only
   the newest message of each topic, I never miss the newest.
