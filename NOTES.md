# Notes

## Open questions
- **May a caller have any number of commands unanswered?** The ticket says that an acknowledgment counts
  whatever commands came before it, and gives no limit. With none, a caller who sent commands and read
  no replies could use up the server's memory. So a connection reads ahead by up to 4 MiB of lines
  and short replies, which is 700,000 `LIST`s or over 100,000 refusals. An acknowledgment that's behind
  more than that is taken not to have reached the server yet.

## Rules that must always hold
1. I get every piece that I chose exactly once, with the right bytes, or I'm told that it's lost.
   It's lost only if every copy of it is bad. A plain `GET` chooses the whole file.
2. A piece that several of us are waiting for is read once for all of us.
3. A caller who stalls never holds a drive indefinitely.
4. Once my request has passed the waiting limit, no tape is mounted solely for newer requests.
5. A piece is held for me until I acknowledge it, leave or stall, and the staging area never holds
   more than it has room for.
6. A tape is in one drive at a time, and is swept in position order.
7. A download that fails never harms the file that I already had. However often it's broken and
   resumed, OUTPUT is either what I had before or exactly the whole file.
8. I hear of each piece that I chose once, as `PIECE` or as `LOST`, of no other piece, and of my
   request's end once, however many share the read.
9. No piece is read or held, and no tape is mounted, on my behalf unless I chose a piece that needs
   it.
10. Sharing, stalls and the waiting limit (2 to 4) hold for chosen pieces as they do for whole files.
11. With `--linger TIME`, a drive that has nothing to read keeps its tape while a piece that it has
    read since that mount is staged, and for TIME after the last one leaves. Only an overdue request
    takes it sooner. Once the time is up, it's as free as any other. With `0s`, no drive lingers.
12. Lingering itself reads nothing, mounts nothing and holds no piece, and it never delays my `DONE`
    once I've acknowledged everything.
13. While my request is overdue, a drive that has a tape that I'm waiting for begins no read solely
    for requests that aren't overdue.
14. If I acknowledge every piece in time, I'm never dropped, however busy the server is. If I don't, I
    still am, and sending other lines buys me no time.

## Other rules that a user would notice
- Drives stand idle for an overdue request. While the oldest request is overdue and has pieces
  unread, only its tapes are mounted, even if they're all in drives already and another is free.
- While overdue requests want pieces of a mounted tape, its drive reads just those, in position order,
  and winds back once none lies ahead. A read under way finishes, and every read serves all who want
  the piece. The sweep then goes on from where the head is, and what it passed over comes later.
- A caller who acknowledges every piece in time isn't stalled, however slow. It can slow its drive
  to `--staging` pieces for each `--ack-timeout`.
- Replies come in the order of their commands, apart from those that the drives or a stall cause. A
  command after a `LIST` waits for the listing to be sent, unless it's for a file that's requested
  already. Then it takes effect at once, and only its reply waits.
- An `ACK` for a piece that's queued and hasn't begun to be sent takes effect once it has.
- A piece's timeout starts when it's queued, so it includes the caller's time to read the pieces or the
  listing before it. A slow overdue download holds up everyone's mounts, so there has to be a least
  speed. It leaves out any time for which the piece was unsent while the caller had read all that it
  had been sent. If the server can't tell, the time is left out.
- An acknowledgment that's late still counts if it arrives before a busy server has looked.
- The contents are made up from the file's name and the piece's number.
- Anyone who can connect may download.
- A request's age counts from its GET. It stops holding up mounts once its pieces have all been read.
- The oldest request takes a paused drive the moment that it's overdue, on the same terms as any other
  drive in mid-sweep, even if nobody speaks.
- If the only drive to spare has full slots, it mounts the next tape anyway. The tape then waits
  for a slot, for up to twice `--ack-timeout`, even if another drive comes free first. A lingering
  drive isn't to spare until a request is overdue.
- The oldest request can take a lingering drive the moment that it's overdue. Of the drives with
  nothing to read, it prefers one with room, and then one that isn't lingering. It takes any of them
  before one that's in mid-sweep.
- A drive lingers however its last piece leaves the staging area, even if the caller has stalled or
  hung up. It also does so when it's that same caller who is waiting for the next tape.
- A read that stages nothing, because the spot is bad or its callers have gone, neither lengthens nor
  shortens the lingering.
- A tape that's being changed stays in its drive until the new one is mounted, and no other drive
  can mount it before then.
- A new request is given its chosen pieces that are still staged, if they were read less than
  one `--ack-timeout` ago. It gets the others that it missed on the next sweep.
- Callers who share a read go at the pace of the slowest.
- A second copy is read only after the first has failed. Bad spots are logged but not remembered, so
  a later request tries the first copy again.
- An estimate assumes no more requests, no bad spots and prompt acknowledgments, so it can go up.
- No request survives a restart. It's the caller who remembers which pieces it lacks.
- A connection with no request open is closed after 60 s of silence. Any is closed if it stops for
  60 s in the middle of a line, reads nothing for 60 s while the server is blocked writing to it, or
  closes its sending side.
- A file's name is 1 to 200 visible ASCII characters, and a command's line is at most 512 bytes,
  ranges included.
- A number in a range may have leading zeros, and be of any size. A huge one gets `no-such-piece`.
- The example client gives the new OUTPUT the old one's permissions. If OUTPUT is a link, it's the
  link that's replaced.
- The example client fails after its last request if a piece is missing, if another client has since
  started the same `.part` file afresh or finished it, or if OUTPUT is a folder, a pipe or a device.
- The client's `.part` file and record have OUTPUT's permissions, but their owner can always read and
  write them. `--resume` starts afresh if either is a symbolic link or has another hard link.
- `--resume` needs the server even if no piece is missing, to check the file by `LIST`. If another
  piece size would give the same number of pieces, it also asks for piece 0 and cancels at once,
  which may begin a mount or a read.
- With `--batch N`, a new download of a file with fewer than N pieces is first refused with
  `no-such-piece`. The client prints that, and then asks for the whole file.
