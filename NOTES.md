# Notes

## Rules that must always hold
These hold alike for chosen pieces and for a plain `GET`, which chooses the whole file.
src/rules.tests refers to them by number.

1. I hear of each piece that I chose exactly once, of no other piece, and of my request's end once,
   however many share the read. A piece comes with the right bytes, or I'm told that it's lost. It's
   lost only if every copy of it is bad.
2. A piece that several of us are waiting for is read once for all of us.
3. A caller who stalls never holds a drive indefinitely. If I don't acknowledge every piece in time,
   I'm dropped, and sending other lines buys me no time. If I do, I'm never dropped, however busy the
   server is.
4. Once my request has passed the waiting limit, no tape is mounted solely for newer requests, and a
   drive that has a tape that I'm waiting for begins no read solely for requests that aren't overdue.
5. A piece is held for me until I acknowledge it, leave or stall, and the staging area never holds
   more than it has room for.
6. A tape is in one drive at a time, and is swept in position order.
7. A download that fails never harms the file that I already had. However often it's broken and
   resumed, OUTPUT is either what I had before or exactly the whole file.
8. No piece is read or held, and no tape is mounted, on my behalf unless I chose a piece that needs
   it.
9. With `--linger TIME`, a drive that has nothing to read keeps its tape while a piece that it has
   read since that mount is staged, and for TIME after the last one leaves. Only an overdue request
   takes it sooner. Once the time is up, it's as free as any other. With `0s`, no drive lingers.
   Lingering itself reads nothing, mounts nothing and holds no piece, and it never delays my `DONE`
   once I've acknowledged everything.

## Other rules that a user would notice
SPEC.md and README.md give the rest.

### Drives
- Each request has its own age. It doesn't inherit that of an older one whose pieces it shared.
- A read that's under way finishes, even if a request for another piece becomes overdue. After the
  overdue requests' pieces, the sweep goes on from where the head is.
- The oldest request takes a paused or lingering drive the moment that it's overdue, even if nobody
  speaks. Of the drives with nothing to read, it prefers one with room, and then one that isn't
  lingering.
- A drive lingers however its last piece leaves the staging area, even if the caller has stalled or
  hung up, or is itself waiting for the next tape. A read that stages nothing, because the spot is bad
  or its callers have gone, doesn't count.
- A tape that's being changed stays in its drive until the new one is mounted, and no other drive
  can mount it before then.
- Bad spots are logged but not remembered, so a later request tries the first copy again.

### Staging and stalls
- A new request is given its chosen pieces that are still staged, if they were read less than
  one `--ack-timeout` ago. It gets the others that it missed on the next sweep.
- Callers who share a read go at the pace of the slowest. Without stalling, that one can slow its
  drive to `--staging` pieces for each `--ack-timeout`.
- A piece's timeout starts when it's queued, so it includes the caller's time to read the pieces or the
  listing before it. It leaves out any time for which the piece was unsent while the caller had read
  all that it had been sent. If the server can't tell, the time is left out.
- An acknowledgment that's late still counts if it arrives before a busy server has looked.

### Connections
- Replies come in the order of their commands, apart from those that the drives or a stall cause. A
  command after a `LIST` waits for the listing to be sent, unless it's for a file that's requested
  already. Then it takes effect at once, and only its reply waits.
- An `ACK` for a piece that's queued and hasn't begun to be sent takes effect once it has.
- A connection with no request open is closed after 60 s of silence. Any is closed if it stops for
  60 s in the middle of a line, reads nothing for 60 s while the server is blocked writing to it, or
  closes its sending side.
- No request survives a restart. It's the caller who remembers which pieces it lacks.
- A file's name is 1 to 200 visible ASCII characters, and a command's line is at most 512 bytes,
  ranges included.
- A number in a range may have leading zeros, and be of any size. A huge one gets `no-such-piece`.

### The example client
- It gives the new OUTPUT the old one's permissions. If OUTPUT is a link, it's the link that's
  replaced.
- It fails after its last request if a piece is missing, if another client has since started the same
  `.part` file afresh or finished it, or if OUTPUT is a folder, a pipe or a device.
- Its `.part` file and record have OUTPUT's permissions, but their owner can always read and write
  them. `--resume` starts afresh if either is a symbolic link or has another hard link.
- `--resume` needs the server even if no piece is missing, to check the file by `LIST`. If another
  piece size would give the same number of pieces, it also asks for piece 0 and cancels at once,
  which may begin a mount or a read.
- With `--batch N`, a new download of a file with fewer than N pieces is first refused with
  `no-such-piece`. The client prints that, and then asks for the whole file.
