# Notes

## Open questions
- **What does a log look like?** The spec gives no format. It's CSV here, and each attempt has to
  say whether the app or a person started it, since timing alone can't tell.
- **Who states "the stated time", and when does it start?** Here it's `--stable`, 60 seconds unless
  it's given. It starts at the catch-up and not at the connection, which is the stricter reading.
- **Are disconnections logged?** The spec's list of inputs leaves them out. They're used where the
  log has them, and are otherwise inferred from the heartbeats and attempts.
- **Is there more than one server?** A log is taken to be about one server, or one pool.

## Rules that must always hold
1. No device is called recovered until it has caught up and then stayed connected for the stated
   time.
2. Every attempt belongs to exactly one episode.
3. A retry that someone prompted by opening the app never counts toward a version's rhythm.
4. A wave is never blamed for a disconnection that came before it.
5. The same rows give the same answer, in whatever order they come.
6. A row that can't be read is never skipped: the run stops and names its line.
