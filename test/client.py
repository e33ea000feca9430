#!/usr/bin/env python3
"""Tries examples/fetch.py against the built server, and against a stand-in that can misbehave."""
import contextlib
import itertools
import json
import os
import re
import resource
import signal
import socket
import struct
import subprocess
import sys
import tempfile
import unittest
from pathlib import Path
from subprocess import PIPE
from unittest.mock import ANY

from wire import catalog_of, file_at, file_contents, serving

EXAMPLES = Path(__file__).resolve().parent.parent / "examples"
EXAMPLE_CATALOG = json.loads((EXAMPLES / "catalog.json").read_text())
SMALL_CATALOG = catalog_of(
    [file_at("a", 1, 0, 3), {"name": "nil", "size": 0, "first_copy": []}], bad=[(1, 1)]
)
TIMEOUT = 60
QUICK = "--mount-time 10ms --read-time 0s"

# Each message of a download, with what out.part then holds and what the client answers.
DOWNLOAD = [
    (b"ACCEPTED a 10 3 4\n", b"", b""),
    (b"WAIT a 1\n", b"", b""),
    (b"PIECE a 1 4\nefgh", b"\0\0\0\0efgh", b"ACK a 1\n"),
    (b"PIECE a 2 2\nij", b"\0\0\0\0efghij", b"ACK a 2\n"),
    (b"PIECE a 0 4\nabcd", b"abcdefghij", b"ACK a 0\n"),
]
ALL_BUT_DONE = b"".join(message for message, _, _ in DOWNLOAD)
DONE = b"DONE a\n"

# Runs the script that's named second, and kills it just before its nth call that changes a file or
# sends a command.
KILLER = """
import os, runpy, signal, sys
left = int(sys.argv[1])
calls = {"open", "chmod", "write", "flush", "truncate", "remove", "replace", "sendall"}
def count(frame, event, function):
    global left
    if event == "c_call" and frame.f_code.co_filename == sys.argv[0] and function.__name__ in calls:
        left -= 1
        if left == 0:
            os.kill(os.getpid(), signal.SIGKILL)
del sys.argv[:2]
sys.setprofile(count)
runpy.run_path(sys.argv[0], run_name="__main__")
"""


@contextlib.contextmanager
def running(command, **options):
    with subprocess.Popen(command, text=True, **{"stdout": PIPE, **options}) as process:
        try:
            yield process
        finally:
            process.kill()


def two_tapes(size=38, piece_size=4, bad=()):
    """File `a` has five pieces on tape 1, where those positions are bad, and the rest on tape 2."""
    lengths = [5, -(-size // piece_size) - 5]
    first_copy = [{"tape": 1 + i, "start": 0, "pieces": n} for i, n in enumerate(lengths)]
    files = [
        {"name": "a", "size": size, "first_copy": first_copy},
        {"name": "e", "size": 0, "first_copy": []},
    ]
    return catalog_of(files, piece_size, [(1, position) for position in bad])


def pieces_by_request(printed):
    """The pieces that each request was sent, or told were lost. They may come in any order."""
    return [
        sorted(map(int, re.findall(r"^(?:PIECE|LOST) \S+ (\d+)", request, re.M)))
        for request in printed.split("ACCEPTED")[1:]
    ]


def unfinished(part, before={"out": b"precious"}):
    """The files that a download leaves if it fails."""
    return before | {"out.part": part, "out.part.pieces": ANY}


def send_all_but_done(connection, commands):
    for message, _, answer in DOWNLOAD:
        connection.sendall(message)
        assert commands.read(len(answer)) == answer


class ClientTest(unittest.TestCase):
    def start_with(self, files):
        """Gives the client a new folder, which holds just those files."""
        folder = tempfile.TemporaryDirectory(dir=".")
        self.addCleanup(folder.cleanup)
        self.folder = Path(folder.name)
        for name, contents in files.items():
            (self.folder / name).write_bytes(contents)

    def files(self):
        return {path.name: path.read_bytes() for path in self.folder.iterdir()}

    def expect_files(self, files):
        self.assertEqual(self.files(), files)

    def client(self, address, name, flags="", killed_at=None, **options):
        killer = ["-c", KILLER, str(killed_at)] if killed_at else []
        host, port = address
        arguments = [*flags.split(), f"{host}:{port}", name, "out"]
        command = [sys.executable, *killer, EXAMPLES / "fetch.py", *arguments]
        return running(command, cwd=self.folder, stderr=PIPE, **options)

    @contextlib.contextmanager
    def stand_in(self, name="a", request=b"GET a\n", **options):
        """Yields a client that has made that request, its connection, and what it says next."""
        with socket.create_server(("127.0.0.1", 0)) as listener:
            listener.settimeout(TIMEOUT)
            with self.client(listener.getsockname(), name, **options) as client:
                connection, _ = listener.accept()
                connection.settimeout(TIMEOUT)
                with connection, connection.makefile("rb") as commands:
                    self.assertEqual(commands.readline(), request)
                    yield client, connection, commands

    def expect_success(self, client):
        """Returns what the client printed."""
        printed, error = client.communicate(timeout=TIMEOUT)
        self.assertEqual((client.returncode, error), (0, ""))
        return printed

    def expect_failure(self, client, names_part, saying=""):
        """Returns what the client printed."""
        printed, error = client.communicate(timeout=TIMEOUT)
        self.assertEqual(client.returncode, 1, error)
        self.assertRegex(error, r"\A.+\n\Z")
        self.assertEqual("out.part" in error, names_part, error)
        self.assertIn(saying, error)
        return printed

    def test_a_refusal_touches_no_file(self):
        with serving(QUICK, EXAMPLE_CATALOG) as server:
            for before in [{"out": b"precious", "out.part": b"earlier"}, {}]:
                self.start_with(before)
                with self.client(server.address, "typo") as client:
                    printed = self.expect_failure(client, names_part=False)
                self.assertEqual(printed, "REFUSED typo no-such-file\n")
                self.expect_files(before)

    def test_a_download_replaces_the_file_and_an_older_part(self):
        self.start_with({"out": b"precious", "out.part": b"x" * 20_000})
        with serving(QUICK, EXAMPLE_CATALOG) as server:
            with self.client(server.address, "ice-cores.csv") as client:
                self.expect_success(client)
        pieces = [(b"ice-cores.csv %d\n" % number * 4096)[:4096] for number in range(3)]
        self.expect_files({"out": b"".join(pieces)[:10_000]})

    def test_an_empty_file_is_downloaded(self):
        self.start_with({"out": b"precious"})
        with serving(QUICK, SMALL_CATALOG) as server, self.client(server.address, "nil") as client:
            self.expect_success(client)
        self.expect_files({"out": b""})

    def test_a_lost_piece_leaves_the_others_in_the_part(self):
        self.start_with({"out": b"precious"})
        with serving(QUICK, SMALL_CATALOG) as server, self.client(server.address, "a") as client:
            printed = self.expect_failure(client, names_part=True)
        self.assertEqual(printed.splitlines()[-1], "INCOMPLETE a 1")
        self.expect_files(unfinished(b"a 0\n\0\0\0\0a 2\n"))

    def test_half_a_piece_is_neither_written_nor_acknowledged(self):
        self.start_with({"out": b"precious"})
        with self.stand_in() as (client, connection, commands):
            connection.sendall(b"ACCEPTED a 8 2 4\nPIECE a 0 4\na 0\n")
            self.assertEqual(commands.readline(), b"ACK a 0\n")
            connection.sendall(b"PIECE a 1 4\na ")
            connection.shutdown(socket.SHUT_WR)
            self.assertEqual(commands.read(), b"")
            self.expect_failure(client, names_part=True)
        self.expect_files(unfinished(b"a 0\n"))

    def test_the_connection_may_close_at_any_byte(self):
        for before in [{"out": b"precious", "out.part": b"earlier"}, {}]:
            sent, files, answers = b"", before, b""
            for message, part, answer in DOWNLOAD + [(DONE, None, b"")]:
                for size in range(len(message)):
                    with self.subTest(sent=sent + message[:size]):
                        self.start_with(before)
                        with self.stand_in() as (client, connection, commands):
                            connection.sendall(sent + message[:size])
                            connection.shutdown(socket.SHUT_WR)
                            self.assertEqual(commands.read(), answers)
                            self.expect_failure(client, names_part=sent != b"")
                        self.expect_files(files)
                sent, files, answers = sent + message, unfinished(part, before), answers + answer

    def test_only_done_replaces_the_file(self):
        for ending in [
            b"INCOMPLETE a 1\n",
            b"CANCELED a\n",
            b"STALLED a\n",
            b"REFUSED a not-offered\n",
            b"BYE shutdown\n",
            b"ACCEPTED a 0 0 4\n" + DONE,
            b"PIECE a one 4\n",
            b"\xff\n",
            "reset",
            "interrupt",
        ]:
            self.start_with({"out": b"precious"})
            # A job in the background inherits an order to ignore interrupts.
            stand_in = self.stand_in(
                preexec_fn=lambda: signal.signal(signal.SIGINT, signal.SIG_DFL)
            )
            with self.subTest(ending), stand_in as (client, connection, commands):
                send_all_but_done(connection, commands)
                self.expect_files(unfinished(b"abcdefghij"))
                if ending == "reset":
                    no_time = struct.pack("ii", 1, 0)
                    connection.setsockopt(socket.SOL_SOCKET, socket.SO_LINGER, no_time)
                    commands.close()
                    connection.close()
                elif ending == "interrupt":
                    client.send_signal(signal.SIGINT)
                else:
                    connection.sendall(ending)
                self.expect_failure(client, names_part=True)
                self.expect_files(unfinished(b"abcdefghij"))

    def test_done_with_a_piece_missing_is_a_failure(self):
        self.start_with({"out": b"precious"})
        with self.stand_in() as (client, connection, _):
            connection.sendall(b"ACCEPTED a 8 2 4\nPIECE a 1 4\nefgh" + DONE)
            self.expect_failure(client, names_part=True)
        self.expect_files(unfinished(b"\0\0\0\0efgh"))

    def test_nobody_is_listening(self):
        self.start_with({"out": b"precious"})
        with socket.socket() as deaf:
            deaf.bind(("127.0.0.1", 0))
            with self.client(deaf.getsockname(), "a") as client:
                self.expect_failure(client, names_part=False)
        self.expect_files({"out": b"precious"})

    def stand_in_with_room(self, room):
        """The client can't make a file larger than that."""
        self.start_with({"out": b"precious"})
        return self.stand_in(
            preexec_fn=lambda: resource.setrlimit(resource.RLIMIT_FSIZE, (room, room))
        )

    def test_the_disk_may_fill_at_any_byte(self):
        # The pieces lie far enough into the part that it's full before the record is.
        for room in range(400, 408):
            stand_in = self.stand_in_with_room(room)
            with self.subTest(room=room), stand_in as (client, connection, commands):
                pieces = b"PIECE a 100 4\nabcdPIECE a 101 4\nefgh"
                connection.sendall(b"ACCEPTED a 408 102 4\n" + pieces + DONE)
                self.assertEqual(commands.read(), b"ACK a 100\n" if room >= 404 else b"")
                self.expect_failure(client, names_part=True)
                part = (bytes(400) + b"abcdefgh")[:room] if room > 400 else b""
                self.expect_files(unfinished(part))

    def test_the_disk_may_fill_at_any_byte_of_the_record(self):
        # The file's line takes 78 bytes, and each piece's 73.
        for room in range(78 + 2 * 73):
            lines = (room >= 78) + (room >= 78 + 73)
            stand_in = self.stand_in_with_room(room)
            with self.subTest(room=room), stand_in as (client, connection, commands):
                connection.sendall(b"ACCEPTED a 8 2 4\nPIECE a 0 4\nabcdPIECE a 1 4\nefgh" + DONE)
                self.assertEqual(commands.read(), b"ACK a 0\n" if lines == 2 else b"")
                self.expect_failure(client, names_part=True)
                self.expect_files(unfinished(b"abcdefgh"[: 4 * lines]))

    def test_a_wrong_piece_does_not_make_up_for_a_missing_one(self):
        for piece in [b"0 4\nabcd", b"1 3\nefg", b"1 5\nefghi", b"2 0\n", b"-1 4\nefgh"]:
            self.start_with({"out": b"precious"})
            with self.subTest(piece), self.stand_in() as (client, connection, _):
                connection.sendall(b"ACCEPTED a 8 2 4\nPIECE a 0 4\nabcdPIECE a " + piece + DONE)
                self.expect_failure(client, names_part=True)
                self.expect_files(unfinished(b"abcd"))

    def test_a_folder_is_in_the_way(self):
        for folder, before, after in [
            ("out", {}, unfinished(b"abcdefghij", {})),
            ("out.part", {"out": b"precious"}, {"out": b"precious"}),
        ]:
            self.start_with(before)
            (self.folder / folder).mkdir()
            with self.subTest(folder), self.stand_in() as (client, connection, _):
                connection.sendall(ALL_BUT_DONE + DONE)
                self.expect_failure(client, names_part=True)
                (self.folder / folder).rmdir()
                self.expect_files(after)

    def test_a_pipe_or_a_device_is_not_replaced(self):
        self.start_with({})
        os.mkfifo(self.folder / "out")
        with self.stand_in() as (client, connection, _):
            connection.sendall(ALL_BUT_DONE + DONE)
            self.expect_failure(client, names_part=True)
        self.assertTrue((self.folder / "out").is_fifo())

    def test_the_replies_cannot_be_printed(self):
        self.start_with({"out": b"precious"})
        with open(os.devnull) as unwritable:
            with self.stand_in(stdout=unwritable) as (client, connection, _):
                connection.sendall(ALL_BUT_DONE + DONE)
                self.expect_failure(client, names_part=False)
        self.expect_files({"out": b"precious"})

    def test_an_older_part_may_be_a_link_to_the_file(self):
        for link in [os.link, os.symlink]:
            self.start_with({"out": b"precious"})
            link(self.folder.resolve() / "out", self.folder / "out.part")
            with self.subTest(link.__name__), self.stand_in() as (client, connection, _):
                connection.sendall(ALL_BUT_DONE + b"BYE shutdown\n")
                self.expect_failure(client, names_part=True)
                self.expect_files(unfinished(b"abcdefghij"))

    def test_a_client_does_not_finish_with_another_clients_part(self):
        self.start_with({"out": b"precious"})
        with self.stand_in() as (first, to_first, from_first):
            send_all_but_done(to_first, from_first)
            with self.stand_in() as (second, to_second, from_second):
                to_second.sendall(b"ACCEPTED a 8 2 4\nPIECE a 0 4\nABCD")
                self.assertEqual(from_second.readline(), b"ACK a 0\n")
                to_first.sendall(DONE)
                self.expect_failure(first, names_part=True)
                self.expect_files(unfinished(b"ABCD"))
                to_second.sendall(b"PIECE a 1 4\nEFGH" + DONE)
                self.expect_success(second)
        self.expect_files({"out": b"ABCDEFGH"})

    def test_the_file_is_replaced_in_one_step_and_stays_private(self):
        self.start_with({"out": b"precious"})
        out = self.folder / "out"
        out.chmod(0o600)
        with out.open("rb") as old_file, self.stand_in() as (client, connection, _):
            connection.sendall(ALL_BUT_DONE + DONE)
            self.expect_success(client)
            self.assertEqual(old_file.read(), b"precious")
        self.expect_files({"out": b"abcdefghij"})
        self.assertEqual(out.stat().st_mode & 0o777, 0o600)

    def test_a_link_is_replaced_and_its_target_is_kept(self):
        self.start_with({"kept": b"precious"})
        (self.folder / "out").symlink_to("kept")
        catalog = catalog_of([file_at("v", 1, 10, 1)])
        with serving(QUICK, catalog) as server, self.client(server.address, "v") as client:
            self.expect_success(client)
        self.assertFalse((self.folder / "out").is_symlink())
        self.expect_files({"kept": b"precious", "out": b"v 0\n"})

    # Resuming

    def fetch(self, server, flags, name="a", contents=file_contents("a", 38)):
        """Expects a whole download, and returns the pieces of each request."""
        with self.client(server.address, name, flags) as client:
            printed = self.expect_success(client)
        self.expect_files({"out": contents})
        return pieces_by_request(printed)

    def lose_piece_3(self):
        """Returns the files that are left."""
        self.start_with({"out": b"precious"})
        with serving(QUICK, two_tapes(bad=[3])) as server:
            with self.client(server.address, "a") as client:
                self.expect_failure(client, names_part=True)
        return self.files()

    def fail_with_every_piece(self, catalog, name="a"):
        self.start_with({})
        (self.folder / "out").mkdir()
        with serving(QUICK, catalog) as server, self.client(server.address, name) as client:
            self.expect_failure(client, names_part=True)
        (self.folder / "out").rmdir()

    def expect_no_resume(self, catalog, name="a"):
        before = self.files()
        with serving(QUICK, catalog) as server:
            with self.client(server.address, name, "--resume") as client:
                self.expect_failure(client, names_part=True, saying="run without --resume")
        self.expect_files(before)

    def test_a_resume_asks_for_what_is_missing_changed_or_gone(self):
        left = self.lose_piece_3()
        part = left["out.part"]
        with serving(QUICK, two_tapes()) as server:
            for changed, pieces in [
                (part, [3]),
                (part[:25] + b"!" + part[26:], [3, 6]),
                (part[:35], [3, 8, 9]),
                (b"", list(range(10))),
                (part + b"more", [3]),
            ]:
                self.start_with(left | {"out.part": changed})
                self.assertEqual(self.fetch(server, "--resume"), [pieces])

    def test_a_resume_of_another_file_changes_nothing(self):
        left = self.lose_piece_3()
        self.expect_no_resume(two_tapes(), "e")
        self.expect_no_resume(two_tapes(piece_size=5))
        self.expect_no_resume(two_tapes(size=40))
        with serving(QUICK, two_tapes(size=40)) as server:
            self.assertEqual(self.fetch(server, "", "a", file_contents("a", 40)), [[*range(10)]])

        # The file no longer has the pieces that are missing.
        self.start_with(left | {"out.part": left["out.part"][:30]})
        self.expect_no_resume(two_tapes(size=24))

    def test_a_resume_with_every_piece_fetches_none_but_checks_the_file(self):
        for name, size, piece_size, requests, changed in [
            ("a", 38, 4, [], two_tapes(size=40)),
            ("a", 120, 20, [[]], two_tapes(120, piece_size=21)),
            ("e", 0, 4, [[]], two_tapes(piece_size=5)),
        ]:
            catalog = two_tapes(size or 38, piece_size)
            self.fail_with_every_piece(catalog, name)
            self.expect_no_resume(changed, name)
            with serving(QUICK, catalog) as server:
                contents = file_contents(name, size, piece_size)
                self.assertEqual(self.fetch(server, "--resume", name, contents), requests)

    def test_fifty_gaps_take_four_requests(self):
        odd = list(range(1, 100, 2))
        files = [file_at("b", 4, 0, 100)]
        catalog, damaged = catalog_of(files), catalog_of(files, bad=[(4, each) for each in odd])
        self.start_with({"out": b"precious"})
        with serving(QUICK, damaged) as server, self.client(server.address, "b") as client:
            printed = self.expect_failure(client, names_part=True)
        self.assertEqual(printed.splitlines()[-1], "INCOMPLETE b 50")
        with serving(QUICK, catalog) as server:
            requests = self.fetch(server, "--resume", "b", file_contents("b", 400))
        self.assertEqual(requests, [odd[:16], odd[16:32], odd[32:48], odd[48:]])

    def test_a_client_may_be_killed_at_any_moment(self):
        left, whole = self.lose_piece_3(), file_contents("a", 38)
        with serving(QUICK, two_tapes()) as server:
            for flags in ["", "--resume"]:
                for moment in itertools.count(1):
                    self.start_with(left | {"out.part": left["out.part"][:30]})
                    with self.client(server.address, "a", flags, killed_at=moment) as client:
                        printed, _ = client.communicate(timeout=TIMEOUT)
                    if client.returncode != -signal.SIGKILL:
                        break
                    out = self.files()["out"]
                    self.assertIn(out, [b"precious", whole])
                    fetched = sum(self.fetch(server, "--resume"), [])
                    # Only the last piece may have come too late to be kept.
                    kept = set(map(int, re.findall(r"PIECE a (\d+)", printed)[:-1]))
                    self.assertTrue(out == whole or kept.isdisjoint(fetched), (flags, moment))
                self.assertGreater(moment, 20)
                self.expect_files({"out": whole})

    def test_a_record_may_be_cut_or_changed(self):
        left = self.lose_piece_3()
        first, second = left["out.part.pieces"].splitlines(keepends=True)[:2]
        record = first + second
        with serving(QUICK, two_tapes()) as server:
            # These are each line's words and both ends of its hash.
            for at in [*range(16), *range(len(first) - 2, len(first) + 10), len(record) - 1]:
                byte = record[at]
                for damaged in [record[:at], record[:at] + bytes([byte ^ 1]) + record[at + 1 :]]:
                    self.start_with(left | {"out.part.pieces": damaged})
                    self.assertEqual(self.fetch(server, "--resume"), [[*range(10)]], damaged)

    def test_half_a_line_does_not_spoil_the_next(self):
        left = self.lose_piece_3()
        self.start_with(left | {"out.part.pieces": left["out.part.pieces"] + b"piece 3 ab"})
        with self.stand_in(request=b"GET a 3\n", flags="--resume") as (client, connection, _):
            connection.sendall(b"ACCEPTED a 38 10 4\nPIECE a 3 4\na 3\nSTALLED a\n")
            self.expect_failure(client, names_part=True)
        with serving(QUICK, two_tapes()) as server:
            self.assertEqual(self.fetch(server, "--resume"), [])

    def test_a_resume_starts_afresh_unless_it_has_both_files(self):
        left = self.lose_piece_3()
        with serving(QUICK, two_tapes()) as server:
            for names in [[], ["out.part"], ["out.part.pieces"]]:
                self.start_with({name: left[name] for name in names})
                self.assertEqual(self.fetch(server, "--resume"), [[*range(10)]])

    def test_a_resume_does_not_write_through_a_link_to_the_file(self):
        left = self.lose_piece_3()
        for link, name in itertools.product([os.link, os.symlink], ["out.part", "out.part.pieces"]):
            self.start_with(left)
            (self.folder / name).replace(self.folder / "out")
            link(self.folder.resolve() / "out", self.folder / name)
            with self.stand_in(flags="--resume") as (client, connection, _):
                connection.sendall(ALL_BUT_DONE + b"BYE shutdown\n")
                self.expect_failure(client, names_part=True)
            self.expect_files(unfinished(b"abcdefghij", {"out": left[name]}))

    def test_two_clients_may_resume_at_once(self):
        self.lose_piece_3()
        piece_3 = b"ACCEPTED a 38 10 4\nPIECE a 3 4\na 3\n" + DONE
        with self.stand_in(request=b"GET a 3\n", flags="--resume") as (first, to_first, _):
            with self.stand_in(request=b"GET a 3\n", flags="--resume") as (second, to_second, _):
                to_second.sendall(piece_3)
                self.expect_success(second)
            to_first.sendall(piece_3)
            self.expect_failure(first, names_part=True)
        self.expect_files({"out": file_contents("a", 38)})

    def test_the_part_of_a_read_only_file_can_be_reopened(self):
        self.start_with({"out": b"precious"})
        (self.folder / "out").chmod(0o400)
        with serving(QUICK, two_tapes(bad=[3])) as server:
            with self.client(server.address, "a") as client:
                self.expect_failure(client, names_part=True)
        for name in ["out.part", "out.part.pieces"]:
            self.assertEqual((self.folder / name).stat().st_mode & 0o777, 0o600)
        with serving(QUICK, two_tapes()) as server:
            self.assertEqual(self.fetch(server, "--resume"), [[3]])
        self.assertEqual((self.folder / "out").stat().st_mode & 0o777, 0o400)

    def test_a_request_fits_in_a_line(self):
        name, size = "n" * 200, 10**9
        numbers = [10**8 + 10 * i for i in range(20)]
        accepted = f"ACCEPTED {name} {size} {size} 1\n"
        self.start_with({})
        with self.stand_in(name, f"GET {name}\n".encode()) as (client, connection, _):
            pieces = "".join(f"PIECE {name} {number} 1\nx" for number in numbers)
            connection.sendall(f"{accepted}{pieces}BYE shutdown\n".encode())
            self.expect_failure(client, names_part=True)

        # A sixteenth range would make 515 bytes.
        gaps = [f"{a + 1}-{b - 1}" for a, b in itertools.pairwise([-1, *numbers, size])]
        first, second = (f"GET {name} {','.join(g)}\n".encode() for g in [gaps[:15], gaps[15:]])
        with self.stand_in(name, first, flags="--resume") as (_, connection, commands):
            connection.sendall(f"{accepted}INCOMPLETE {name} 1\n".encode())
            self.assertEqual(commands.readline(), second)

    # Batches

    def test_batches_go_on_after_a_lost_piece_and_then_fail(self):
        self.start_with({"out": b"precious"})
        with serving(QUICK, two_tapes(bad=[3])) as server:
            with self.client(server.address, "a", "--batch 4") as client:
                printed = self.expect_failure(client, names_part=True)
        self.assertEqual(pieces_by_request(printed), [[0, 1, 2, 3], [4, 5, 6, 7], [8, 9]])
        self.assertEqual(printed.splitlines()[-1], "DONE a")
        part = file_contents("a", 38).replace(b"a 3\n", bytes(4))
        self.expect_files(unfinished(part))

        left = self.files()
        with serving(QUICK, two_tapes()) as server:
            self.assertEqual(self.fetch(server, "--resume"), [[3]])
            self.start_with(left | {"out.part": part.replace(b"6", b"!")})
            self.assertEqual(self.fetch(server, "--resume"), [[3, 6]])

    def test_a_batch_may_be_of_any_size(self):
        pieces = list(range(10))
        with serving(QUICK, two_tapes()) as server:
            for size in [1, 3, 9, 10, 11, 2**56 - 1, 10**600]:
                self.start_with({"out": b"precious"})
                batches = [pieces[at : at + size] for at in range(0, 10, size)]
                self.assertEqual(self.fetch(server, f"--batch {size}"), batches)
                self.assertEqual(self.fetch(server, f"--batch {size}", "e", b""), [[]])

    def test_a_resume_keeps_to_the_batch(self):
        left = self.lose_piece_3()
        with serving(QUICK, two_tapes()) as server:
            for flags in ["--resume --batch 2", "--batch 2 --resume"]:
                self.start_with(left | {"out.part": left["out.part"][:24]})
                self.assertEqual(self.fetch(server, flags), [[3, 6], [7, 8], [9]])

    def test_a_stall_ends_the_run_with_batches_left(self):
        self.start_with({"out": b"precious"})
        stand_in = self.stand_in(request=b"GET a 0-1\n", flags="--batch 2")
        with stand_in as (client, connection, commands):
            connection.sendall(b"ACCEPTED a 38 10 4\nPIECE a 0 4\nabcdSTALLED a\n")
            self.assertEqual(commands.read(), b"ACK a 0\n")
            self.expect_failure(client, names_part=True)
        self.expect_files(unfinished(b"abcd"))

    def test_bad_arguments_touch_no_file(self):
        self.start_with({"out": b"precious"})
        good = ["127.0.0.1:1", "a", "out"]
        for arguments in [
            *(["--batch", size, *good] for size in ["0", "-1", "1.5", "x", "", "1_0"]),
            *(["127.0.0.1:1", name, "out"] for name in ["", "a 0-", "a\nLIST"]),
            *([address, "a", "out"] for address in ["127.0.0.1", "127.0.0.1:65536"]),
            [],
            good[:2],
            ["--batch"],
            ["--batch", *good],
            ["--fast", *good],
            [*good, "--resume"],
        ]:
            command = [sys.executable, EXAMPLES / "fetch.py", *arguments]
            with self.subTest(arguments), running(command, cwd=self.folder, stderr=PIPE) as client:
                self.expect_failure(client, names_part=False, saying="usage")
                self.expect_files({"out": b"precious"})


unittest.main()
