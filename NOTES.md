# Notes

## Open questions
- **Should drives stand idle for an overdue request?** The spec says that no tape is mounted solely
  for newer requests, and we take it at its word. While the oldest request is overdue and has pieces
  unread, only its tapes are mounted, even if they're all in drives already and another drive is
  free. So one long download holds up every other mount once it has run past the limit. The
  alternative is to let newer requests use the drives that no overdue request can.
- **Should a drive wind back for an overdue request?** The spec asks both for position order and for
  a limit on anyone's wait, and we keep the order. If the oldest request's piece is behind the head,
  it waits for the rest of the sweep, even one that's only for newer requests, and no other tape is
  mounted meanwhile. The alternative is to cut that sweep short.
- **How slow may a caller be?** The spec only speaks of stalled callers. One that acknowledges every
  piece just in time isn't stalled, and slows its drive, and those who share its reads, to
  `--staging` pieces for each `--ack-timeout`.
- **Should a caller on a slow link count as stalled?** A piece's timeout starts when it's queued, so
  it includes the time to send the pieces before it. With the default options and 1 MiB pieces, a
  caller needs about 2.2 Mbit/s for each drive that reads for it, or it's dropped though it
  acknowledges every piece on arrival. The alternative is to count from its last acknowledgment,
  which would let a slow caller keep a slot for longer.
- **Where do the files' bytes come from?** The library is simulated, so they're made up from the
  file's name and the piece's number.
- **Who may download?** The spec names no accounts, so anyone who can connect may.

## Rules that must always hold
1. I get every piece of my file exactly once, with the right bytes, or I'm told that it's lost. It's
   lost only if every copy of it is bad.
2. A piece that several of us are waiting for is read once for all of us.
3. A caller who stalls never holds a drive indefinitely.
4. Once my request has passed the waiting limit, no tape is mounted solely for newer requests.
5. A piece is held for me until I acknowledge it, leave or stall, and the staging area never holds
   more than it has room for.
6. A tape is in one drive at a time, and is swept in position order.

## Other rules that a user would notice
- A request's age counts from its GET. It stops holding up mounts once its pieces have all been read.
- A drive that's paused for a slow caller can take up to one `--ack-timeout` to notice that another
  request has become overdue.
- If the only drive to spare has full slots, it mounts the next tape anyway. The tape then waits
  for a slot, for up to twice `--ack-timeout`, even if another drive comes free first.
- A tape that's being changed stays in its drive until the new one is mounted, and no other drive
  can mount it before then.
- A new request is given the pieces of its file that are still staged, if they were read less than
  one `--ack-timeout` ago. It gets the others that it missed on the next sweep.
- Callers who share a read go at the pace of the slowest.
- A second copy is read only after the first has failed. Bad spots are logged but not remembered, so
  a later request tries the first copy again.
- An estimate assumes no more requests, no bad spots and prompt acknowledgments, so it can go up.
- A download can't be resumed, and no request survives a restart.
- A connection with no request open is closed after 60 s of silence. Any is closed if it stops for
  60 s in the middle of a line, reads nothing for 60 s while the server is blocked writing to it, or
  closes its sending side.
- A file's name is 1 to 200 visible ASCII characters, and a command's line is at most 512 bytes.
