#!/usr/bin/env python3
"""Tries the --resume and --batch of examples/fetch.py."""
import itertools
import os
import re
import signal
import unittest

from fetching import ALL_BUT_DONE, DONE, QUICK, TIMEOUT, ClientTest, unfinished
from wire import catalog_of, file_at, file_contents, serving


def two_tapes(size=38, piece_size=4, bad=()):
    """File `a` has five pieces on tape 1, where those positions are bad, and the rest on tape 2."""
    lengths = [5, -(-size // piece_size) - 5]
    first_copy = [{"tape": 1 + i, "start": 0, "pieces": n} for i, n in enumerate(lengths)]
    files = [
        {"name": "a", "size": size, "first_copy": first_copy},
        {"name": "e", "size": 0, "first_copy": []},
    ]
    return catalog_of(files, piece_size, [(1, position) for position in bad])


def pieces_by_request(printed):
    """The pieces that each request was sent, or told were lost. They may come in any order."""
    return [
        sorted(map(int, re.findall(r"^(?:PIECE|LOST) \S+ (\d+)", request, re.M)))
        for request in printed.split("ACCEPTED")[1:]
    ]


class Resuming(ClientTest):
    def fetch(self, server, flags, name="a", contents=file_contents("a", 38)):
        """Expects a whole download, and returns the pieces of each request."""
        with self.client(server.address, name, flags) as client:
            printed = self.expect_success(client)
        self.expect_files({"out": contents})
        return pieces_by_request(printed)

    def lose_piece_3(self):
        """Returns the files that are left."""
        self.start_with({"out": b"precious"})
        with serving(QUICK, two_tapes(bad=[3])) as server:
            with self.client(server.address, "a") as client:
                self.expect_failure(client, names_part=True)
        return self.files()

    def fail_with_every_piece(self, catalog, name="a"):
        self.start_with({})
        (self.folder / "out").mkdir()
        with serving(QUICK, catalog) as server, self.client(server.address, name) as client:
            self.expect_failure(client, names_part=True)
        (self.folder / "out").rmdir()

    def expect_no_resume(self, catalog, name="a"):
        before = self.files()
        with serving(QUICK, catalog) as server:
            with self.client(server.address, name, "--resume") as client:
                self.expect_failure(client, names_part=True, saying="run without --resume")
        self.expect_files(before)

    def test_a_resume_asks_for_what_is_missing_changed_or_gone(self):
        left = self.lose_piece_3()
        part = left["out.part"]
        with serving(QUICK, two_tapes()) as server:
            for changed, pieces in [
                (part, [3]),
                (part[:25] + b"!" + part[26:], [3, 6]),
                (part[:35], [3, 8, 9]),
                (b"", list(range(10))),
                (part + b"more", [3]),
            ]:
                self.start_with(left | {"out.part": changed})
                self.assertEqual(self.fetch(server, "--resume"), [pieces])

    def test_a_resume_of_another_file_changes_nothing(self):
        left = self.lose_piece_3()
        self.expect_no_resume(two_tapes(), "e")
        self.expect_no_resume(two_tapes(piece_size=5))
        self.expect_no_resume(two_tapes(size=40))
        with serving(QUICK, two_tapes(size=40)) as server:
            self.assertEqual(self.fetch(server, "", "a", file_contents("a", 40)), [[*range(10)]])

        # The file no longer has the pieces that are missing.
        self.start_with(left | {"out.part": left["out.part"][:30]})
        self.expect_no_resume(two_tapes(size=24))

    def test_a_resume_with_every_piece_fetches_none_but_checks_the_file(self):
        for name, size, piece_size, requests, changed in [
            ("a", 38, 4, [], two_tapes(size=40)),
            ("a", 120, 20, [[]], two_tapes(120, piece_size=21)),
            ("e", 0, 4, [[]], two_tapes(piece_size=5)),
        ]:
            catalog = two_tapes(size or 38, piece_size)
            self.fail_with_every_piece(catalog, name)
            self.expect_no_resume(changed, name)
            with serving(QUICK, catalog) as server:
                contents = file_contents(name, size, piece_size)
                self.assertEqual(self.fetch(server, "--resume", name, contents), requests)

    def test_fifty_gaps_take_four_requests(self):
        odd = list(range(1, 100, 2))
        files = [file_at("b", 4, 0, 100)]
        catalog, damaged = catalog_of(files), catalog_of(files, bad=[(4, each) for each in odd])
        self.start_with({"out": b"precious"})
        with serving(QUICK, damaged) as server, self.client(server.address, "b") as client:
            printed = self.expect_failure(client, names_part=True)
        self.assertEqual(printed.splitlines()[-1], "INCOMPLETE b 50")
        with serving(QUICK, catalog) as server:
            requests = self.fetch(server, "--resume", "b", file_contents("b", 400))
        self.assertEqual(requests, [odd[:16], odd[16:32], odd[32:48], odd[48:]])

    def test_a_client_may_be_killed_at_any_moment(self):
        left, whole = self.lose_piece_3(), file_contents("a", 38)
        with serving(QUICK, two_tapes()) as server:
            for flags in ["", "--resume"]:
                for moment in itertools.count(1):
                    self.start_with(left | {"out.part": left["out.part"][:30]})
                    with self.client(server.address, "a", flags, killed_at=moment) as client:
                        printed, _ = client.communicate(timeout=TIMEOUT)
                    if client.returncode != -signal.SIGKILL:
                        break
                    out = self.files()["out"]
                    self.assertIn(out, [b"precious", whole])
                    fetched = sum(self.fetch(server, "--resume"), [])
                    # Only the last piece may have come too late to be kept.
                    kept = set(map(int, re.findall(r"PIECE a (\d+)", printed)[:-1]))
                    self.assertTrue(out == whole or kept.isdisjoint(fetched), (flags, moment))
                self.assertGreater(moment, 20)
                self.expect_files({"out": whole})

    def test_a_record_may_be_cut_or_changed(self):
        left = self.lose_piece_3()
        first, second = left["out.part.pieces"].splitlines(keepends=True)[:2]
        record = first + second
        with serving(QUICK, two_tapes()) as server:
            # These are each line's words and both ends of its hash.
            for at in [*range(16), *range(len(first) - 2, len(first) + 10), len(record) - 1]:
                byte = record[at]
                for damaged in [record[:at], record[:at] + bytes([byte ^ 1]) + record[at + 1 :]]:
                    self.start_with(left | {"out.part.pieces": damaged})
                    self.assertEqual(self.fetch(server, "--resume"), [[*range(10)]], damaged)

    def test_half_a_line_does_not_spoil_the_next(self):
        left = self.lose_piece_3()
        self.start_with(left | {"out.part.pieces": left["out.part.pieces"] + b"piece 3 ab"})
        with self.stand_in(request=b"GET a 3\n", flags="--resume") as (client, connection, _):
            connection.sendall(b"ACCEPTED a 38 10 4\nPIECE a 3 4\na 3\nSTALLED a\n")
            self.expect_failure(client, names_part=True)
        with serving(QUICK, two_tapes()) as server:
            self.assertEqual(self.fetch(server, "--resume"), [])

    def test_a_resume_starts_afresh_unless_it_has_both_files(self):
        left = self.lose_piece_3()
        with serving(QUICK, two_tapes()) as server:
            for names in [[], ["out.part"], ["out.part.pieces"]]:
                self.start_with({name: left[name] for name in names})
                self.assertEqual(self.fetch(server, "--resume"), [[*range(10)]])

    def test_a_resume_does_not_write_through_a_link_to_the_file(self):
        left = self.lose_piece_3()
        for link, name in itertools.product([os.link, os.symlink], ["out.part", "out.part.pieces"]):
            self.start_with(left)
            (self.folder / name).replace(self.folder / "out")
            link(self.folder.resolve() / "out", self.folder / name)
            with self.stand_in(flags="--resume") as (client, connection, _):
                connection.sendall(ALL_BUT_DONE + b"BYE shutdown\n")
                self.expect_failure(client, names_part=True)
            self.expect_files(unfinished(b"abcdefghij", {"out": left[name]}))

    def test_two_clients_may_resume_at_once(self):
        self.lose_piece_3()
        piece_3 = b"ACCEPTED a 38 10 4\nPIECE a 3 4\na 3\n" + DONE
        with self.stand_in(request=b"GET a 3\n", flags="--resume") as (first, to_first, _):
            with self.stand_in(request=b"GET a 3\n", flags="--resume") as (second, to_second, _):
                to_second.sendall(piece_3)
                self.expect_success(second)
            to_first.sendall(piece_3)
            self.expect_failure(first, names_part=True)
        self.expect_files({"out": file_contents("a", 38)})

    def test_the_part_of_a_read_only_file_can_be_reopened(self):
        self.start_with({"out": b"precious"})
        (self.folder / "out").chmod(0o400)
        with serving(QUICK, two_tapes(bad=[3])) as server:
            with self.client(server.address, "a") as client:
                self.expect_failure(client, names_part=True)
        for name in ["out.part", "out.part.pieces"]:
            self.assertEqual((self.folder / name).stat().st_mode & 0o777, 0o600)
        with serving(QUICK, two_tapes()) as server:
            self.assertEqual(self.fetch(server, "--resume"), [[3]])
        self.assertEqual((self.folder / "out").stat().st_mode & 0o777, 0o400)

    def test_a_request_fits_in_a_line(self):
        name, size = "n" * 200, 10**9
        numbers = [10**8 + 10 * i for i in range(20)]
        accepted = f"ACCEPTED {name} {size} {size} 1\n"
        self.start_with({})
        with self.stand_in(name, f"GET {name}\n".encode()) as (client, connection, _):
            pieces = "".join(f"PIECE {name} {number} 1\nx" for number in numbers)
            connection.sendall(f"{accepted}{pieces}BYE shutdown\n".encode())
            self.expect_failure(client, names_part=True)

        # A sixteenth range would make 515 bytes.
        gaps = [f"{a + 1}-{b - 1}" for a, b in itertools.pairwise([-1, *numbers, size])]
        first, second = (f"GET {name} {','.join(g)}\n".encode() for g in [gaps[:15], gaps[15:]])
        with self.stand_in(name, first, flags="--resume") as (_, connection, commands):
            connection.sendall(f"{accepted}INCOMPLETE {name} 1\n".encode())
            self.assertEqual(commands.readline(), second)

    # Batches

    def test_batches_go_on_after_a_lost_piece_and_then_fail(self):
        self.start_with({"out": b"precious"})
        with serving(QUICK, two_tapes(bad=[3])) as server:
            with self.client(server.address, "a", "--batch 4") as client:
                printed = self.expect_failure(client, names_part=True)
        self.assertEqual(pieces_by_request(printed), [[0, 1, 2, 3], [4, 5, 6, 7], [8, 9]])
        self.assertEqual(printed.splitlines()[-1], "DONE a")
        part = file_contents("a", 38).replace(b"a 3\n", bytes(4))
        self.expect_files(unfinished(part))

        left = self.files()
        with serving(QUICK, two_tapes()) as server:
            self.assertEqual(self.fetch(server, "--resume"), [[3]])
            self.start_with(left | {"out.part": part.replace(b"6", b"!")})
            self.assertEqual(self.fetch(server, "--resume"), [[3, 6]])

    def test_a_batch_may_be_of_any_size(self):
        pieces = list(range(10))
        with serving(QUICK, two_tapes()) as server:
            for size in [1, 3, 9, 10, 11, 2**56 - 1, 10**600]:
                self.start_with({"out": b"precious"})
                batches = [pieces[at : at + size] for at in range(0, 10, size)]
                self.assertEqual(self.fetch(server, f"--batch {size}"), batches)
                self.assertEqual(self.fetch(server, f"--batch {size}", "e", b""), [[]])

    def test_a_resume_keeps_to_the_batch(self):
        left = self.lose_piece_3()
        with serving(QUICK, two_tapes()) as server:
            for flags in ["--resume --batch 2", "--batch 2 --resume"]:
                self.start_with(left | {"out.part": left["out.part"][:24]})
                self.assertEqual(self.fetch(server, flags), [[3, 6], [7, 8], [9]])

    def test_a_stall_ends_the_run_with_batches_left(self):
        self.start_with({"out": b"precious"})
        stand_in = self.stand_in(request=b"GET a 0-1\n", flags="--batch 2")
        with stand_in as (client, connection, commands):
            connection.sendall(b"ACCEPTED a 38 10 4\nPIECE a 0 4\nabcdSTALLED a\n")
            self.assertEqual(commands.read(), b"ACK a 0\n")
            self.expect_failure(client, names_part=True)
        self.expect_files(unfinished(b"abcd"))


unittest.main()
