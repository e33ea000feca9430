# Downloads From Tape

A TCP server that delivers research files from a simulated tape library. It reads in the order that
the tapes favor, shares each read among everyone who's waiting for it, and limits how long a request
can be passed over.

    stet build
    tmp/main --listen 127.0.0.1:9000 --catalog examples/catalog.json

Then, in another terminal:

    $ python3 examples/fetch.py 127.0.0.1:9000 ice-cores.csv tmp/ice-cores.csv
    ACCEPTED ice-cores.csv 10000 3 4096
    WAIT ice-cores.csv 6
    WAIT ice-cores.csv 3
    PIECE ice-cores.csv 0 4096
    PIECE ice-cores.csv 2 1808
    WAIT ice-cores.csv 3
    PIECE ice-cores.csv 1 4096
    DONE ice-cores.csv

Piece 1 comes last because it's on a bad spot, so a second tape is mounted for it. The later `WAIT`
lines differ from run to run.

| Option | Default | Meaning |
|-|-|-|
| `--drives` | 2 | How many tapes can be mounted at once, up to 64 |
| `--staging` | 8 | How many unacknowledged pieces are held for each drive, up to 256 |
| `--ack-timeout` | 30s | How long a caller has to acknowledge a piece |
| `--wait-limit` | 10m | How old a request is when it becomes overdue |
| `--estimate-every` | 5s | How often waiting estimates are sent |
| `--mount-time` | 5s | Changing tapes, once the old one is rewound |
| `--wind-time` | 1ms | Winding past one piece |
| `--read-time` | 50ms | Reading one piece |

## The catalog
A tape is a row of positions, each of which holds one piece of up to 1 MiB. The catalog, such as
[examples/catalog.json](examples/catalog.json), gives the stretches of tape that hold each file's
pieces, in the file's order. `second_copy` and `bad_spots` are optional. The server exits with 2 if
two pieces overlap or a copy doesn't match its file's size.

The contents are simulated: piece 7 of `ice` is the line `ice 7` over and over.

## The protocol
Every message is a line of words, and names the file that it's about. A connection may have 16
requests open, for different files, and 1,000 callers may connect. There's no sign-in.

| The caller sends | Meaning |
|-|-|
| `LIST` | The reply is `FILE name size pieces` for each file, and then `END` |
| `GET name` | Requests a file |
| `ACK name n` | Acknowledges piece n. There's no reply |
| `CANCEL name` | Ends a request. Closing the connection ends them all |

| The server sends | Meaning |
|-|-|
| `ACCEPTED name size pieces piece-size` | The request is open. Piece n, counted from 0, begins at byte n × piece-size |
| `WAIT name seconds` | An estimate of how long it will be until the last piece has been read |
| `PIECE name n size` | That many bytes follow the line. Pieces come in any order |
| `LOST name n` | Every copy of piece n is bad. The other pieces still come |
| `DONE name` | The request has ended, with every piece acknowledged |
| `INCOMPLETE name count` | The same, but for that many lost pieces |
| `CANCELED name` | The request has ended at the caller's wish |
| `STALLED name` | The request has ended, because the caller left a piece of any file unacknowledged for too long |
| `REFUSED name reason` | A command did nothing: `no-such-file`, `already-requested`, `too-many-requests`, `not-requested` or `not-offered` |
| `BYE reason` | The connection is closing: `bad-command`, `idle`, `full` or `shutdown` |

## How it chooses
- A drive sweeps its tape forward, and starts again if pieces behind the head are wanted. It pauses
  while its staging slots are full.
- A drive with nothing left to read mounts the tape that the most requests want. A tie goes to the
  oldest request.
- While the oldest request with unread pieces is overdue, only its tapes are mounted. It takes over
  a drive in mid-sweep, unless that sweep has a piece ahead for another overdue request.

## What's proved
These hold for the planner, the backlog and the staging area, on every input.
- Once a request has passed the waiting limit, the planner chooses no tape solely for newer requests.
  It never keeps the oldest overdue request from a drive that's between jobs and has nothing for an
  overdue request. While nobody is overdue, it leaves no drive without work if a wanted tape is on the
  shelf.
- The planner mounts only a wanted tape that isn't in a drive. A sweep reads only what's wanted,
  passes no wanted piece, and winds back only when there's none ahead.
- Taking a piece off the backlog yields exactly the requests that were waiting for it. It leaves
  nobody waiting for that piece, and everybody waiting for their others.
- No drive has more pieces staged than it has slots. Staging a piece, acknowledging one or ending a
  request never drops a piece that's held for someone else.
- A request is found stalled only if it has had a piece for the whole timeout. After each check for
  stalls, no piece has been staged for twice the timeout, however callers come and go.

## What's only tested
The server's use of those parts is only tested: that every piece arrives once with the right bytes,
that a read reaches everyone who shares it, that the drives follow the planner, and that the check
for stalls runs on time. So are bad spots, the choice among tapes, estimates, the catalog and the
protocol. That a drive has room for the piece it has read is checked on every read.

src/rules.tests plays random callers against the rules in NOTES.md, src/main.tests runs the server on
a simulated network, and test/run.stet runs the built one with 1,000 callers, 1 MiB pieces, and slow
and stalled readers.
