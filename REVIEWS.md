# Reviews

## 2027-01-08, at 486a1f2
I found two bugs, and both drop a caller who hasn't stalled. I saw no wrong bytes, no piece that was
missed or repeated, and no panic. All times are from the built server, over loopback, on four cores.

### Bug 1: a caller who acknowledges every piece in time gets `STALLED`
- **Input.** The default options, and 1 MiB pieces. File `big` has 80, with 40 on tape 1 and 40 on
  tape 2, each from position 0. Files `s0` to `s7` have 10 bytes each, at positions 40 to 47 of tape 1.
  A caller sends `GET big`, reads at a steady 750 kB/s (6 Mbit/s), and acknowledges each piece on
  arrival. After its 20th `ACK`, it sends `GET s0` to `GET s7`, and carries on.
- **The right answer** is `DONE` for all nine files. NOTES.md says that "a caller who acknowledges
  every piece in time isn't stalled, however slow", and this one is well above README.md's least speed
  of 4.5 Mbit/s. A piece can't be queued until an earlier `ACK` has freed a slot. Counting from that
  `ACK`, each piece was acknowledged within 22.4 s of the 30 s allowed, and none that was still to come
  was over 21 s old.
- **What it did.** It sent `STALLED big` at 44 s, after 28 pieces. Without the eight `GET`s, the same
  caller gets `DONE big`. At 875 kB/s, it's dropped if there are 15.
- **The example client meets it too,** with a single request, but only close to the least speed. A file
  of 30 such pieces on one tape needs 280 kB/s. Through a relay that passed 288 kB/s, the client got
  `STALLED` after 9 pieces, though no `ACK` took over 29.2 s. At 294 kB/s it finished.

### Bug 2: with a large `--staging`, a crowd of prompt callers is all dropped
- **Input.** `--drives 16 --staging 256`, and 4-byte pieces. Files `f0` to `f15` have 300 each, on
  tapes 0 to 15, from position 0. 300 callers connect together. Each requests all 16 files, reads at
  full speed and acknowledges each piece on arrival.
- **The right answer** is `DONE` for all 4,800 requests. Nobody is slow, the load is within every
  limit, and with `--staging 8` it's all done in 21 s. README.md warns only that a large `--staging`
  is slow when many callers *leave*.
- **What it did.** By 39 s, all 4,800 requests had ended with `STALLED`, and about 6% of the pieces
  had come. That happened in both of two runs. The program that played the callers used 1.5 s of
  processor time, so it was waiting for the server.
- **Other sizes.** 200 callers finished in 20 s. With 990, each asking for 16 files or all that there
  were, everyone was dropped at `--drives 8 --staging 256` and at `--drives 16 --staging 32`. With the
  default staging and 64 drives, 39 callers were dropped in the first 100 s.

### For the owner to decide
README.md or NOTES.md allows each of these, but I saw each one hurt a user.
1. **Should a caller who has stalled be able to ask again at once?** One who never acknowledges, and
   repeats its `GET` at each `STALLED`, slows everyone who shares that file. Once they're overdue, that
   stops all other mounts. With `--ack-timeout 1s --wait-limit 2s`, another caller's 200 pieces took 24 s
   instead of 2 s, and a third caller waited 22 s for another tape beside an empty drive. With the default
   timeout, that's 17 hours for 16,000 pieces. With `--linger`, such a caller keeps a drive until the
   waiting limit even if nobody shares its file.
2. **Should a drive wind back for an overdue request, or other drives go on mounting?** With
   `--wait-limit 2s`, a request for one piece just behind the head waited 20 s, while a *newer* request's
   390 pieces were read. A third caller waited 17 s beside an empty drive. So one small request and
   one large file on the same tape can stop all mounts for the length of that file, even if all are prompt.
3. **Should the example client remove an `OUTPUT.part` that it didn't make?** I downloaded a file
   named `x.part`, and then `x` into the same folder. Both runs exited with 0, and `x.part` was gone.
4. **Should accepting requests have a limit on its work?** 990 callers each asked for 16 files, with
   16 ranges over four tapes. With `--drives 4`, accepting them took about 55 s, where README.md's worst
   case is 18 s. In one of two runs, 90 requests of prompt callers also got `STALLED`.

### What else I tried, with nothing wrong
- 200 random catalogs and sets of options, each with 12 callers at once who chose ranges, canceled, hung
  up or stalled, with bad spots and second copies. I checked every piece's bytes, every `LOST` and every
  ending.
- Most of the ticket's cases in real time, and very small and very large times as options.
- Names that look like HTTP, options or replies, lines of 510 to 513 bytes, malformed ranges, half a line
  for a minute, a half-closed connection and a 1,001st caller.
- A catalog of a million files, one with a misspelled field, and a file with every other spot bad.
- The example client with an empty file and with a link as OUTPUT, and two clients resuming the same
  download while the server was stopped six times.

## 2027-01-08, second review, at 945a284
The code is unchanged, so bugs 1 and 2 are still open, and the numbers carry on from there. I looked
where that review didn't, and found three more bugs. I saw no wrong bytes and no panic. Pieces are
4 bytes, and callers acknowledge each on arrival, unless a case says otherwise.

### Bug 3: a stalled caller with two connections keeps a drive, and stops all mounts
- **Input.** `--wait-limit 1m`. File `a` has 400 pieces on tape 1 from position 0, `v` has one at
  position 400 of that tape, and `w` has one on tape 2. A caller opens two connections, at 0 s and
  20 s. On each, it sends `GET a`, never acknowledges, and sends `GET a` again at every `STALLED`.
  A second caller sends `GET v` at 1 s, and a third `GET w` at 70 s.
- **The right answer** is that `v` and `w` come within a few timeouts. SPEC.md says that "a stalled
  caller never holds a drive indefinitely", and nobody else wants any piece of `a`. If the stalled
  caller has only one connection, `v` comes at 36 s and `w` at 75 s.
- **What it did.** Neither had come when I gave up at 7 minutes, after 26 `STALLED`s and not one `ACK`.
  The second drive was empty throughout, and both callers were told `WAIT` 18 to 25 all along.
- **Only the length of the file that the stalled caller picks limits it.** With `--ack-timeout 1s
  --wait-limit 2s --mount-time 100ms --read-time 10ms`, both came after 99 timeouts. With 16,000 pieces
  in `a`, they came only once the stalled caller left, after 240. At that pace, the default timeout
  would make it 33 hours. Question 1 above is related, but needs someone to share the stalled file.

### Bug 4: a crowd of prompt callers is dropped if their file has many stretches
- **Input.** The default options. File `a` has 4,000 pieces, striped over two tapes: piece n is a
  stretch of its own, at position n ÷ 2 of tape n mod 2. 990 callers connect, and each sends `GET a`.
- **The right answer** is `DONE` for all at about 105 s, as the first `WAIT` says. Nobody is slow, and
  the load is within every limit. With the file in two stretches of 2,000, one on each tape, all were
  accepted in 1.2 s and done at 107 s.
- **What it did.** The last `ACCEPTED` came at 80 s. In two runs, 524 and 537 callers got `STALLED`.
  None of the others had finished when I gave up at 240 s. The server used a whole core throughout,
  and the callers about a tenth of one.
- **Other sizes.** With 2,000 such pieces, which should take 55 s, nobody was dropped, but 500 callers
  took 83 s and 990 took 188 s. Unlike bug 2 and question 4, this needs no option, no range and only
  one request from each caller.

### Bug 5 (minor): with `--staging 1`, an estimate can be far out though all that it assumes holds
- **Input.** `--staging 1 --wait-limit 2s`. File `x` has one piece at position 0 of tape 1, and `a` has
  100 right after it. `y` has one at position 60,000 of tape 2, and `c` has one at position 0 of tape 3.
  A caller sends `GET x` and then `GET y`, and has both by 66 s. Others send `GET a` at 70 s and `GET c`
  at 73 s.
- **The right answer** is an estimate for `c` that's within about a second of its wait. There are no
  more requests, no bad spots and no late acknowledgments, which is all that NOTES.md says an estimate
  assumes. With `--staging 2`, it hears `WAIT c 8`, and its piece comes 7.2 s later.
- **What it did.** It sent `WAIT c 8`, and the piece came 67 s later.

### For the owner to decide
README.md or NOTES.md allows each of these, or is silent on it, but I saw each one hurt a user.

5. **Should a paused drive give way at the moment that a request becomes overdue?** NOTES.md says that
   noticing can take one `--ack-timeout`, but the cost can be a whole sweep. With `--drives 1
   --wait-limit 10s` and tape 1 being mounted, I asked at 0.5 s for one piece of tape 2. A newer request,
   at 2 s, was for 400 pieces of tape 1, and took 4 s over each `ACK`. It too became overdue during
   the pause, and kept the drive. My piece came at 210 s. If that request is made at 4 s, it comes at 18 s.
6. **Should a tape wait in a full drive while another stands free?** With the defaults, one caller
   stalled on a file of 8 pieces. Another's single piece, on another tape, came at 35 s, though the
   second drive was free from 7 s. It heard `WAIT c 1` six times running.
7. **Should a drive go on winding for a caller who has left?** One asked for two files at position
   50,000 of two tapes, and hung up at 5.5 s. With `--wait-limit 10s`, the next caller waited 104 s for
   a third tape, while the drives wound out for nobody and one wound back.
8. **Should rewinding count in the choice between two free drives?** With one head at position 1 and
   the other at 60,001, a third tape took 5 s or 65 s, depending only on which drive had which tape.
9. **Should a `LIST` in mid-download count against the timeout?** With a million files, a caller who
   read at 6 Mbit/s got 39 s of listing and then `STALLED`. It had acknowledged every piece that it was sent.
10. **Should the example client take an IPv6 address as the server prints it?** `[::1]:PORT` fails with
    "Name or service not known", and `::1:PORT` works.

### What else I tried, with nothing wrong
- 9,841 estimates against the real waits, over 150 random catalogs and sets of options, with ranges,
  lingering and overdue requests. All were within 1.5 s, but for one run with `--staging 1`.
- Eleven stops of a busy server by SIGTERM, SIGINT and SIGKILL, under 18 example clients with `--resume`,
  half of them with `--batch`, and with bad spots. Every file was right, and none appeared early.
- Four connections flooding the server with `LIST`, `GET` and `CANCEL`, or refused commands, beside a
  download, which finished each time. 24,000 short connections, over which memory stayed at 4 MB.
- 500 callers sharing a file with every fourth spot bad.
- A reader at 3 kB/s with `--ack-timeout 1h`, half a line with a request open, and the extremes of
  `--linger` and `--wait-limit` together.
