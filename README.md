# Downloads From Tape

This is a server that lets many people download research files from a tape library at once. Tapes are
slow to load and wind, and a large file can span several of them. So the server reads in the order
that suits the tapes, shares each read among everyone who is waiting for it, and limits how long a
request can be passed over. The library and its files' contents are simulated.

## Downloading a file
You need Stet, and Python 3.10 or later for the example client. From the project's folder, build the
server and start it:

    stet build
    tmp/main --listen 127.0.0.1:9000 --catalog examples/catalog.json

Then ask for a file from another terminal, in the same folder. The client takes the server's address,
the file's name, and the path to save it to, which this page calls OUTPUT.

    $ python3 examples/fetch.py 127.0.0.1:9000 ice-cores.csv tmp/ice-cores.csv
    ACCEPTED ice-cores.csv 10000 3 4096
    WAIT ice-cores.csv 6
    WAIT ice-cores.csv 2
    PIECE ice-cores.csv 0 4096
    PIECE ice-cores.csv 2 1808
    WAIT ice-cores.csv 2
    PIECE ice-cores.csv 1 4096
    DONE ice-cores.csv

After about 11 seconds, the file is in tmp/ice-cores.csv. The client prints what the server tells it.
This file has 10,000 bytes, in 3 pieces of up to 4,096. Each `WAIT` estimates the seconds that are
left, and the later ones differ from run to run. Piece 1 comes last because it lies on a bad spot, so
the server has to load another tape for a second copy of it. Press Ctrl-C to stop the server.

The client collects the pieces in OUTPUT.part, and records them in OUTPUT.part.pieces. It starts both
afresh at `ACCEPTED`. Once the whole file is there, it renames the `.part` file to OUTPUT and removes
the record. Bad arguments, a refusal or a failure give one line on standard error and exit code 1. That
leaves OUTPUT as it was, and keeps the other two files so that you can [resume](#resuming-a-download).

## How it works
**Pieces.** A file is cut into numbered *pieces* of the same size, though the last may be shorter. A
tape is a row of positions, each of which holds one piece. A *caller* is one connection to the server.
It makes a *request* for some or all of a file's pieces, and takes them in whatever order they're read.

**Sweeps.** A tape can be read only once it has been *mounted*, which means taken from the shelf and
loaded into one of a few drives. The drive then *sweeps* it: its head goes forward, and reads each piece
that someone wants, once for all who are waiting for it. If pieces behind the head are wanted by then,
it winds back and sweeps again.

**Staging.** A piece that has been read is *staged*, or held in memory, until every caller that it's
for has acknowledged it. Each drive has a few slots for that, and pauses while they're full. A caller
who leaves a piece unacknowledged for too long, which is 30 seconds by default, has *stalled*. The
server then drops all its requests, so that the drive can go on.

**Overdue requests.** The tape that the most requests want is usually mounted first, so a request for
an unpopular one could wait forever. To prevent that, a request is *overdue* while it has unread pieces
and was made longer ago than the waiting limit, which is 10 minutes by default. A drive reads overdue
requests' pieces first, and no tape is mounted except for the oldest of them.

## Resuming a download
Had the download above broken before piece 1 came, this would finish it:

    $ python3 examples/fetch.py --resume 127.0.0.1:9000 ice-cores.csv tmp/ice-cores.csv
    ACCEPTED ice-cores.csv 10000 3 4096
    WAIT ice-cores.csv 6
    PIECE ice-cores.csv 1 4096
    DONE ice-cores.csv

`--resume` asks only for the pieces that never came, or whose bytes have since changed or gone. With
no `.part` file or no usable record, it starts afresh. If the record is for another name, or the
server's file now has another size or piece size, it fails and changes nothing.

**`--resume` can't notice a file that was replaced by one with the same name, size and piece size,**
and would mix the two, since the protocol has no version or checksum. If the file may have been
replaced, download it without `--resume`.

## On a slow link
If a download ends with `STALLED`, your link may be too slow to bring all the staged pieces in time.
`--batch N` asks for at most N pieces in each request, lowest first, with or without `--resume`. The
link then has to carry only N pieces within the server's `--ack-timeout`. So **choose N below the
link's speed × `--ack-timeout` ÷ piece size**, and halve that to be safe. At 2 Mbit/s, with 1 MiB
pieces and the default timeout, that's 250 kB/s × 30 s ÷ 1 MiB, or 7 pieces, so use 3:

    $ python3 examples/fetch.py --resume --batch 3 127.0.0.1:9000 ice-cores.csv tmp/ice-cores.csv

Don't go much lower than you need. Each batch is a new request, and waits its turn again if its tape
has gone to the shelf in between, which the server's `--linger` is there to prevent. After a lost
piece, the client fetches the other batches and then fails. A stall or a broken connection ends the
run at once.

## The server's options
The server needs `--listen` and `--catalog`, as in the example above. These are optional:

| Option | Default | Meaning |
|-|-|-|
| `--drives` | 2 | How many tapes can be mounted at once, up to 64 |
| `--staging` | 8 | How many unacknowledged pieces are held for each drive, up to 256 |
| `--ack-timeout` | 30s | How long a caller has to acknowledge a piece |
| `--wait-limit` | 10m | How old a request is when it becomes overdue |
| `--linger` | 0s | How long a drive [keeps its tape](#keeping-a-tape-mounted) for a caller's next request, up to 1h. 0s turns that off |
| `--estimate-every` | 5s | How often waiting estimates are sent |
| `--mount-time` | 5s | Changing tapes, once the old one is rewound |
| `--wind-time` | 1ms | Winding past one piece |
| `--read-time` | 50ms | Reading one piece |

## Choosing the options
The times here and in the next section were measured over loopback on four cores, with 4-byte pieces.
Expect yours to differ.
- **`--wait-limit` should be longer than the longest ordinary download.** Once it's overdue, one long
  or slow download stops all other mounts until its pieces have been read, even if drives are free.
- **A caller needs a least speed** of piece size × `--staging` × the drives reading for it ÷
  `--ack-timeout`, or it can be dropped as stalled though it acknowledges each piece on arrival. With
  1 MiB pieces, the defaults and both drives, that's 1 MiB × 8 × 2 ÷ 30 s, or about 4.5 Mbit/s. The
  server's own delay doesn't count against a caller, however busy it is.
- **A large `--staging` slows the server when many callers leave together.** In the trial, 990 callers
  with the same 16 requests each let every slot of four drives fill, and then hung up. Another caller
  waited up to 0.7 s for a reply with 8 slots, and up to 34 s with 256.

## Keeping a tape mounted
**Set `--linger` if callers use `--batch` and more tapes are wanted than there are drives.** Without
it, a tape can go to the shelf just before its caller asks for the next batch. With `--linger TIME`,
a drive that has nothing to read keeps its tape while any piece that it has read since that mount is
staged, and for TIME after the last one leaves. Choose a little more than a caller's round trip, such
as `2s`. The trial had one drive, `--mount-time 1s`, and three other callers who kept asking for other
tapes. A file of 90 pieces took 6 s in one request, 138 s with `--batch 3`, and 6 s with `--batch 3` and
`--linger 2s`.

Lingering has these costs:
- **Each change of tape comes later,** by TIME and by however long the last pieces take to be
  acknowledged, even if nobody asks for more. A caller who stalls adds its whole `--ack-timeout`.
  Unless another drive is free, that also delays the next tape of a large file, and a second copy.
- **A caller who keeps asking keeps the drive,** so others can wait until `--wait-limit`. Then the
  oldest request takes the drive, lingering or not.

## The catalog
The catalog, such as [examples/catalog.json](examples/catalog.json), gives the piece size, which may be
up to 1 MiB, and the stretches of tape that hold each file's pieces, in the file's order. `second_copy`
and `bad_spots` are optional. The server exits with 2 if an option is out of range, two pieces overlap
or a copy doesn't match its file's size.

The contents are simulated: piece 7 of `ice` is the line `ice 7` over and over.

## The protocol
Every message is a line of words, and names the file that it's about. A connection may have 16
requests open, for different files, and 1,000 callers may connect. There's no sign-in.

| The caller sends | Meaning |
|-|-|
| `LIST` | The reply is `FILE name size pieces` for each file, and then `END` |
| `GET name` | Requests a file |
| `GET name ranges` | Requests chosen pieces of a file, as in `GET ice 7,3-9,290-` |
| `ACK name n` | Acknowledges piece n. There's no reply. It counts on arrival, even behind commands that have yet to be answered. But a connection reads ahead by at most 4 MiB of those and their refusals |
| `CANCEL name` | Ends a request. Closing the connection ends them all |

A range is one piece (`7`), has both its ends (`3-9`), or goes through the last piece (`290-`). A
request may have 16, separated by commas. They may overlap and come in any order, and each piece
still comes once. A malformed list or a backward range gets `BYE bad-command`. A plain `GET` chooses
every piece.

| The server sends | Meaning |
|-|-|
| `ACCEPTED name size pieces piece-size` | The request is open. The numbers are the whole file's. Piece n, counted from 0, begins at byte n × piece-size |
| `WAIT name seconds` | An estimate of how long it will be until the last chosen piece has been read. It assumes no more requests, no bad spots and prompt acknowledgments, so it can go up |
| `PIECE name n size` | That many bytes follow the line. Pieces come in any order |
| `LOST name n` | Every copy of piece n is bad. The other pieces still come |
| `DONE name` | The request has ended, with every chosen piece acknowledged |
| `INCOMPLETE name count` | The same, but for that many lost pieces |
| `CANCELED name` | The request has ended at the caller's wish |
| `STALLED name` | The request has ended, because the caller left a piece of any file unacknowledged for too long |
| `REFUSED name reason` | A command did nothing. The reason is the first that applies of `no-such-file`, `already-requested`, `too-many-requests`, `too-many-ranges`, `no-such-piece`, `not-requested` or `not-offered` |
| `BYE reason` | The connection is closing: `bad-command`, `idle`, `full` or `shutdown` |

## How it chooses what to read
- While overdue requests want pieces of its tape, a drive reads only those. It passes over the others,
  which come later, and winds back once no such piece lies ahead. That's what frees a drive from a
  caller who stalls and asks again.
- A drive with nothing left to read, once it has finished lingering, mounts the tape that the most
  requests want. A tie goes to the oldest request. A drive whose slots are full does so only if none
  with room is to spare.
- While the oldest request with unread pieces is overdue, only its tapes are mounted. It takes over
  a lingering drive, or else one in mid-sweep, paused or not, unless that sweep has a piece ahead for
  another overdue request, or is of a tape that it wants itself.

## Known limits
- With `--staging 1`, an estimate can be far out. One gave 8 s for a wait of 67 s.
- The choice between free drives ignores how long each would take to rewind.
- A drive finishes winding for a caller who has left.
- A tape can wait in a full drive beside one that has come free, for up to twice `--ack-timeout`.
- A caller who stalls and asks again slows those who share its pieces. It also keeps its place in the
  sweep if it's overdue itself.
- A long `LIST` in mid-download can get a slow reader dropped, since its pieces time out behind the
  listing.
- The client takes OUTPUT.part and OUTPUT.part.pieces as its own, and removes other files of those names.
- The client takes an IPv6 address as `::1:PORT`, but not as `[::1]:PORT`.
- A caller who sends commands and reads nothing can take about 5 MiB of the server's memory, so 1,000
  could take about 5 GiB.

## What's proved
These hold for the state that the server runs on, whatever callers send and in whatever order the
drives finish. The proofs begin once a connection hands a command to that state, and stop where a
message is queued for a caller, or a job is set for a drive. They don't say how long anyone waits.

The *backlog* is the pieces that requests are waiting for the drives to read.
- **Every chosen piece once.** A `GET` for a file in the catalog is accepted, unless it's a repeat or
  a 17th request, or has over 16 ranges or a number beyond the last piece. It's then owed just the
  pieces that it chose, once each, however its ranges overlap. Each stays on the backlog until it's
  queued or reported lost, and that happens once. `DONE` is queued just when all are acknowledged, or
  else `INCOMPLETE`, with the number lost. A request ends sooner only if its own caller cancels it,
  leaves or stalls.
- **Refusals.** A connection has two quick checks, by which it can refuse a command without trying it.
  One refuses just the `ACK`s that would be refused if they were tried, and for the same reason. The
  other refuses only a `GET` that would be refused as `already-requested`.
- **No other piece.** A piece that a request didn't choose is never queued, reported lost, held or on
  the backlog for it. A mount or a read begins only for a piece that's on the backlog.
- **Bad spots.** Pieces are read only where the catalog's listing puts them, and a second copy only
  after the first has failed. A piece is reported lost only after a read of every copy has failed. A
  simulated drive's read fails exactly at its bad spots.
- **Sharing.** The bytes of a good read are queued for every request that's owed the piece, and
  nobody is left waiting for it. However many share a read, it queues one `PIECE` for each, or one
  `LOST`, followed by `INCOMPLETE` if that ends the request. It queues nothing else for anyone, and
  nothing at all if it has failed and there's a second copy to try.
- **The waiting limit.** While a request is overdue, every mount that begins is for that request or an
  older one, and a drive with a tape that it wants begins reads only for pieces that overdue requests
  want. That's judged by the clock at the moment when the job is chosen.
- **Keeping the drives going.** A wanted tape is unloaded only for an overdue request that's older
  than all who want it, and never on its way to an overdue request's piece. After each change to the
  backlog, the drives or their room, and each check for stalls:
  - No drive is idle if it has room and its tape is wanted.
  - While nobody is overdue and a wanted tape is on the shelf, a drive is idle only if it's lingering,
    or is waiting for room to read more of its own tape.
  - The oldest overdue request's shelved tape isn't kept from an idle drive, unless that drive has
    another of its tapes, or a piece ahead for an overdue request.
  - A tape doesn't go into a drive whose slots are full while a drive with room is to spare. A
    lingering drive isn't to spare until a request is overdue.
- **Lingering.** A drive lingers just while a piece from its present mount is staged, and for
  `--linger` after the last one leaves. With `0s`, none does. A lingering drive's tape is unloaded only
  for one that an overdue request wants. The other rules here hold whatever `--linger` is, so
  lingering causes no read or mount, holds no piece and holds back no `DONE` after the last
  acknowledgment.
- **The alarm.** If time alone would give a lingering or paused drive to a waiting request, an alarm is
  set for no later than that.
- **No endless changing of tapes.** While the backlog stays the same, the planner unloads a tape that
  it has just mounted only if the first request has become overdue in between.
- **Sweeps.** A tape is in one drive at a time, even while it's being unloaded. A drive begins a read
  only for a wanted piece, passes no wanted piece, and winds back only when there's none ahead. While
  overdue requests want any of the tape, only their pieces count as wanted here.
- **Staging.** A piece is held for a request from when it's queued until it's acknowledged or the
  request ends. A drive has room for each piece that it reads, and never has more staged than it has
  slots.
- **Stalls.** A check for a stall is given a caller and a time. It drops that caller just if a piece
  was queued for it a whole timeout before then, and the server hasn't yet dealt with its
  acknowledgment. It drops nobody else. If nobody has stalled as of some time, no piece had been staged
  for twice the timeout by then, however callers come and go. Choosing the time, which leaves out the
  server's delay, is only tested.

## What's only tested
- That things happen in the end: a drive or a connection is woken for its work, the checks for stalls
  and the alarm run on time, and every download finishes. Nothing proves that a call returns without
  a panic.
- That a caller who acknowledges in time is never dropped, and that other lines buy no time. That
  rests on each connection reading all that has arrived before it checks for a stall, and on how it
  tells the server's delay from its caller's.
- Which commands go ahead of their turn, and that a connection passes on the quick checks' answers.
- That a connection sends what's queued for it, with the replies in order, and takes back the unsent
  pieces of a request that has ended.
- That a drive does the job that it's set, in the time that it should take, and reports what it read.
- That a piece has the right bytes, and that a new request is given the pieces that are still staged.
- Reading and writing the protocol's lines, ranges included, the limits on connections, which reason a
  refusal gives, and all messages but `PIECE`, `LOST`, `DONE` and `INCOMPLETE`.
- That the options and the listed bad spots reach the library, and which catalogs are refused.
- The choice among tapes, and estimates.
- The example client, and that a broken or resumed download leaves the old file or the whole new one.

## Working on it
| To change | Start in |
|-|-|
| A connection | src/talk.stet has its loop, incoming.stet splits its lines, and sender.stet writes to it. |
| The order of commands | `route` in src/commands.stet says which go ahead of their turn. |
| Stalls | src/stall_timer.stet times the checks, and stopwatch.stet leaves out the server's delay. |
| Requests and pieces | src/library.stet has the shared state, which is made of callers.stet, backlog.stet and staging.stet. |
| Mounts and reads | src/planner.stet chooses them, drives.stet hands them out, and forecast.stet estimates waits. |

A change has to pass `stet prove --thorough`, and then `stet test --thorough --scripts`. Beside the
modules' own tests, there are these:
- src/rules.tests plays random callers against the rules in NOTES.md.
- src/main.tests runs the server on a simulated network, with callers who overlap at random and with the
  server frozen at random moments. listings.tests builds its catalogs, and visits.tests plays its callers.
- test/run.stet runs the built server with 1,000 callers and one too many, 16 ranges to a request, 1 MiB
  pieces, lingering drives, and slow and stalled readers.
- test/stalls.py tries who is dropped over real sockets.
- test/crowds.py times crowds with a striped file and a large staging area. slow/crowds.py, which takes
  five minutes and is run by hand, does so with up to 990 callers.
- test/client.py runs the example client, with a connection that closes and a disk that fills at every
  byte. test/resume.py resumes it after a kill before each change to a file.
