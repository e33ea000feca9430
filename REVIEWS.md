# Reviews

## 2027-01-08, at 486a1f2
I found two bugs, and both drop a caller who hasn't stalled. I saw no wrong bytes, no piece that was
missed or repeated, and no panic. All times are from the built server, over loopback, on four cores.

### Bug 1: a caller who acknowledges every piece in time gets `STALLED`
- **Input.** The default options, and 1 MiB pieces. File `big` has 80, with 40 on tape 1 and 40 on
  tape 2, each from position 0. Files `s0` to `s7` have 10 bytes each, at positions 40 to 47 of tape 1.
  A caller sends `GET big`, reads at a steady 750 kB/s (6 Mbit/s), and acknowledges each piece on
  arrival. After its 20th `ACK`, it sends `GET s0` to `GET s7`, and carries on.
- **The right answer** is `DONE` for all nine files. NOTES.md says that "a caller who acknowledges
  every piece in time isn't stalled, however slow", and this one is well above README.md's least speed
  of 4.5 Mbit/s. A piece can't be queued until an earlier `ACK` has freed a slot. Counting from that
  `ACK`, each piece was acknowledged within 22.4 s of the 30 s allowed, and none that was still to come
  was over 21 s old.
- **What it did.** It sent `STALLED big` at 44 s, after 28 pieces. Without the eight `GET`s, the same
  caller gets `DONE big`. At 875 kB/s, it's dropped if there are 15.
- **The example client meets it too,** with a single request, but only close to the least speed. A file
  of 30 such pieces on one tape needs 280 kB/s. Through a relay that passed 288 kB/s, the client got
  `STALLED` after 9 pieces, though no `ACK` took over 29.2 s. At 294 kB/s it finished.

### Bug 2: with a large `--staging`, a crowd of prompt callers is all dropped
- **Input.** `--drives 16 --staging 256`, and 4-byte pieces. Files `f0` to `f15` have 300 each, on
  tapes 0 to 15, from position 0. 300 callers connect together. Each requests all 16 files, reads at
  full speed and acknowledges each piece on arrival.
- **The right answer** is `DONE` for all 4,800 requests. Nobody is slow, the load is within every
  limit, and with `--staging 8` it's all done in 21 s. README.md warns only that a large `--staging`
  is slow when many callers *leave*.
- **What it did.** By 39 s, all 4,800 requests had ended with `STALLED`, and about 6% of the pieces
  had come. That happened in both of two runs. The program that played the callers used 1.5 s of
  processor time, so it was waiting for the server.
- **Other sizes.** 200 callers finished in 20 s. With 990, each asking for 16 files or all that there
  were, everyone was dropped at `--drives 8 --staging 256` and at `--drives 16 --staging 32`. With the
  default staging and 64 drives, 39 callers were dropped in the first 100 s.

### For the owner to decide
README.md or NOTES.md allows each of these, but I saw each one hurt a user.
1. **Should a caller who has stalled be able to ask again at once?** One who never acknowledges, and
   repeats its `GET` at each `STALLED`, slows everyone who shares that file. Once they're overdue, that
   stops all other mounts. With `--ack-timeout 1s --wait-limit 2s`, another caller's 200 pieces took 24 s
   instead of 2 s, and a third caller waited 22 s for another tape beside an empty drive. With the default
   timeout, that's 17 hours for 16,000 pieces. With `--linger`, such a caller keeps a drive until the
   waiting limit even if nobody shares its file.
2. **Should a drive wind back for an overdue request, or other drives go on mounting?** With
   `--wait-limit 2s`, a request for one piece just behind the head waited 20 s, while a *newer* request's
   390 pieces were read. A third caller waited 17 s beside an empty drive. So one small request and
   one large file on the same tape can stop all mounts for the length of that file, even if all are prompt.
3. **Should the example client remove an `OUTPUT.part` that it didn't make?** I downloaded a file
   named `x.part`, and then `x` into the same folder. Both runs exited with 0, and `x.part` was gone.
4. **Should accepting requests have a limit on its work?** 990 callers each asked for 16 files, with
   16 ranges over four tapes. With `--drives 4`, accepting them took about 55 s, where README.md's worst
   case is 18 s. In one of two runs, 90 requests of prompt callers also got `STALLED`.

### What else I tried, with nothing wrong
- 200 random catalogs and sets of options, each with 12 callers at once who chose ranges, canceled, hung
  up or stalled, with bad spots and second copies. I checked every piece's bytes, every `LOST` and every
  ending.
- Most of the ticket's cases in real time, and very small and very large times as options.
- Names that look like HTTP, options or replies, lines of 510 to 513 bytes, malformed ranges, half a line
  for a minute, a half-closed connection and a 1,001st caller.
- A catalog of a million files, one with a misspelled field, and a file with every other spot bad.
- The example client with an empty file and with a link as OUTPUT, and two clients resuming the same
  download while the server was stopped six times.
