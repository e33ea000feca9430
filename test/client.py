#!/usr/bin/env python3
"""Tries examples/fetch.py against the built server, and against a stand-in that can misbehave."""
import json
import os
import resource
import signal
import socket
import struct
import sys
import unittest
from subprocess import PIPE

from fetching import ALL_BUT_DONE, DONE, DOWNLOAD, EXAMPLES, QUICK, ClientTest, running, unfinished
from wire import catalog_of, file_at, serving

EXAMPLE_CATALOG = json.loads((EXAMPLES / "catalog.json").read_text())
SMALL_CATALOG = catalog_of(
    [file_at("a", 1, 0, 3), {"name": "nil", "size": 0, "first_copy": []}], bad=[(1, 1)]
)


def send_all_but_done(connection, commands):
    for message, _, answer in DOWNLOAD:
        connection.sendall(message)
        assert commands.read(len(answer)) == answer


class Downloads(ClientTest):
    def test_a_refusal_touches_no_file(self):
        with serving(QUICK, EXAMPLE_CATALOG) as server:
            for before in [{"out": b"precious", "out.part": b"earlier"}, {}]:
                self.start_with(before)
                with self.client(server.address, "typo") as client:
                    printed = self.expect_failure(client, names_part=False)
                self.assertEqual(printed, "REFUSED typo no-such-file\n")
                self.expect_files(before)

    def test_a_download_replaces_the_file_and_an_older_part(self):
        self.start_with({"out": b"precious", "out.part": b"x" * 20_000})
        with serving(QUICK, EXAMPLE_CATALOG) as server:
            with self.client(server.address, "ice-cores.csv") as client:
                self.expect_success(client)
        pieces = [(b"ice-cores.csv %d\n" % number * 4096)[:4096] for number in range(3)]
        self.expect_files({"out": b"".join(pieces)[:10_000]})

    def test_an_empty_file_is_downloaded(self):
        self.start_with({"out": b"precious"})
        with serving(QUICK, SMALL_CATALOG) as server, self.client(server.address, "nil") as client:
            self.expect_success(client)
        self.expect_files({"out": b""})

    def test_a_lost_piece_leaves_the_others_in_the_part(self):
        self.start_with({"out": b"precious"})
        with serving(QUICK, SMALL_CATALOG) as server, self.client(server.address, "a") as client:
            printed = self.expect_failure(client, names_part=True)
        self.assertEqual(printed.splitlines()[-1], "INCOMPLETE a 1")
        self.expect_files(unfinished(b"a 0\n\0\0\0\0a 2\n"))

    def test_half_a_piece_is_neither_written_nor_acknowledged(self):
        self.start_with({"out": b"precious"})
        with self.stand_in() as (client, connection, commands):
            connection.sendall(b"ACCEPTED a 8 2 4\nPIECE a 0 4\na 0\n")
            self.assertEqual(commands.readline(), b"ACK a 0\n")
            connection.sendall(b"PIECE a 1 4\na ")
            connection.shutdown(socket.SHUT_WR)
            self.assertEqual(commands.read(), b"")
            self.expect_failure(client, names_part=True)
        self.expect_files(unfinished(b"a 0\n"))

    def test_the_connection_may_close_at_any_byte(self):
        for before in [{"out": b"precious", "out.part": b"earlier"}, {}]:
            sent, files, answers = b"", before, b""
            for message, part, answer in DOWNLOAD + [(DONE, None, b"")]:
                for size in range(len(message)):
                    with self.subTest(sent=sent + message[:size]):
                        self.start_with(before)
                        with self.stand_in() as (client, connection, commands):
                            connection.sendall(sent + message[:size])
                            connection.shutdown(socket.SHUT_WR)
                            self.assertEqual(commands.read(), answers)
                            self.expect_failure(client, names_part=sent != b"")
                        self.expect_files(files)
                sent, files, answers = sent + message, unfinished(part, before), answers + answer

    def test_only_done_replaces_the_file(self):
        for ending in [
            b"INCOMPLETE a 1\n",
            b"CANCELED a\n",
            b"STALLED a\n",
            b"REFUSED a not-offered\n",
            b"BYE shutdown\n",
            b"ACCEPTED a 0 0 4\n" + DONE,
            b"PIECE a one 4\n",
            b"\xff\n",
            "reset",
            "interrupt",
        ]:
            self.start_with({"out": b"precious"})
            # A job in the background inherits an order to ignore interrupts.
            stand_in = self.stand_in(
                preexec_fn=lambda: signal.signal(signal.SIGINT, signal.SIG_DFL)
            )
            with self.subTest(ending), stand_in as (client, connection, commands):
                send_all_but_done(connection, commands)
                self.expect_files(unfinished(b"abcdefghij"))
                if ending == "reset":
                    no_time = struct.pack("ii", 1, 0)
                    connection.setsockopt(socket.SOL_SOCKET, socket.SO_LINGER, no_time)
                    commands.close()
                    connection.close()
                elif ending == "interrupt":
                    client.send_signal(signal.SIGINT)
                else:
                    connection.sendall(ending)
                self.expect_failure(client, names_part=True)
                self.expect_files(unfinished(b"abcdefghij"))

    def test_done_with_a_piece_missing_is_a_failure(self):
        self.start_with({"out": b"precious"})
        with self.stand_in() as (client, connection, _):
            connection.sendall(b"ACCEPTED a 8 2 4\nPIECE a 1 4\nefgh" + DONE)
            self.expect_failure(client, names_part=True)
        self.expect_files(unfinished(b"\0\0\0\0efgh"))

    def test_nobody_is_listening(self):
        self.start_with({"out": b"precious"})
        with socket.socket() as deaf:
            deaf.bind(("127.0.0.1", 0))
            with self.client(deaf.getsockname(), "a") as client:
                self.expect_failure(client, names_part=False)
        self.expect_files({"out": b"precious"})

    def stand_in_with_room(self, room):
        """The client can't make a file larger than that."""
        self.start_with({"out": b"precious"})
        return self.stand_in(
            preexec_fn=lambda: resource.setrlimit(resource.RLIMIT_FSIZE, (room, room))
        )

    def test_the_disk_may_fill_at_any_byte(self):
        # The pieces lie far enough into the part that it's full before the record is.
        for room in range(400, 408):
            stand_in = self.stand_in_with_room(room)
            with self.subTest(room=room), stand_in as (client, connection, commands):
                pieces = b"PIECE a 100 4\nabcdPIECE a 101 4\nefgh"
                connection.sendall(b"ACCEPTED a 408 102 4\n" + pieces + DONE)
                self.assertEqual(commands.read(), b"ACK a 100\n" if room >= 404 else b"")
                self.expect_failure(client, names_part=True)
                part = (bytes(400) + b"abcdefgh")[:room] if room > 400 else b""
                self.expect_files(unfinished(part))

    def test_the_disk_may_fill_at_any_byte_of_the_record(self):
        # The file's line takes 78 bytes, and each piece's 73.
        for room in range(78 + 2 * 73):
            lines = (room >= 78) + (room >= 78 + 73)
            stand_in = self.stand_in_with_room(room)
            with self.subTest(room=room), stand_in as (client, connection, commands):
                connection.sendall(b"ACCEPTED a 8 2 4\nPIECE a 0 4\nabcdPIECE a 1 4\nefgh" + DONE)
                self.assertEqual(commands.read(), b"ACK a 0\n" if lines == 2 else b"")
                self.expect_failure(client, names_part=True)
                self.expect_files(unfinished(b"abcdefgh"[: 4 * lines]))

    def test_a_wrong_piece_does_not_make_up_for_a_missing_one(self):
        for piece in [b"0 4\nabcd", b"1 3\nefg", b"1 5\nefghi", b"2 0\n", b"-1 4\nefgh"]:
            self.start_with({"out": b"precious"})
            with self.subTest(piece), self.stand_in() as (client, connection, _):
                connection.sendall(b"ACCEPTED a 8 2 4\nPIECE a 0 4\nabcdPIECE a " + piece + DONE)
                self.expect_failure(client, names_part=True)
                self.expect_files(unfinished(b"abcd"))

    def test_a_folder_is_in_the_way(self):
        for folder, before, after in [
            ("out", {}, unfinished(b"abcdefghij", {})),
            ("out.part", {"out": b"precious"}, {"out": b"precious"}),
        ]:
            self.start_with(before)
            (self.folder / folder).mkdir()
            with self.subTest(folder), self.stand_in() as (client, connection, _):
                connection.sendall(ALL_BUT_DONE + DONE)
                self.expect_failure(client, names_part=True)
                (self.folder / folder).rmdir()
                self.expect_files(after)

    def test_a_pipe_or_a_device_is_not_replaced(self):
        self.start_with({})
        os.mkfifo(self.folder / "out")
        with self.stand_in() as (client, connection, _):
            connection.sendall(ALL_BUT_DONE + DONE)
            self.expect_failure(client, names_part=True)
        self.assertTrue((self.folder / "out").is_fifo())

    def test_the_replies_cannot_be_printed(self):
        self.start_with({"out": b"precious"})
        with open(os.devnull) as unwritable:
            with self.stand_in(stdout=unwritable) as (client, connection, _):
                connection.sendall(ALL_BUT_DONE + DONE)
                self.expect_failure(client, names_part=False)
        self.expect_files({"out": b"precious"})

    def test_an_older_part_may_be_a_link_to_the_file(self):
        for link in [os.link, os.symlink]:
            self.start_with({"out": b"precious"})
            link(self.folder.resolve() / "out", self.folder / "out.part")
            with self.subTest(link.__name__), self.stand_in() as (client, connection, _):
                connection.sendall(ALL_BUT_DONE + b"BYE shutdown\n")
                self.expect_failure(client, names_part=True)
                self.expect_files(unfinished(b"abcdefghij"))

    def test_a_client_does_not_finish_with_another_clients_part(self):
        self.start_with({"out": b"precious"})
        with self.stand_in() as (first, to_first, from_first):
            send_all_but_done(to_first, from_first)
            with self.stand_in() as (second, to_second, from_second):
                to_second.sendall(b"ACCEPTED a 8 2 4\nPIECE a 0 4\nABCD")
                self.assertEqual(from_second.readline(), b"ACK a 0\n")
                to_first.sendall(DONE)
                self.expect_failure(first, names_part=True)
                self.expect_files(unfinished(b"ABCD"))
                to_second.sendall(b"PIECE a 1 4\nEFGH" + DONE)
                self.expect_success(second)
        self.expect_files({"out": b"ABCDEFGH"})

    def test_the_file_is_replaced_in_one_step_and_stays_private(self):
        self.start_with({"out": b"precious"})
        out = self.folder / "out"
        out.chmod(0o600)
        with out.open("rb") as old_file, self.stand_in() as (client, connection, _):
            connection.sendall(ALL_BUT_DONE + DONE)
            self.expect_success(client)
            self.assertEqual(old_file.read(), b"precious")
        self.expect_files({"out": b"abcdefghij"})
        self.assertEqual(out.stat().st_mode & 0o777, 0o600)

    def test_a_link_is_replaced_and_its_target_is_kept(self):
        self.start_with({"kept": b"precious"})
        (self.folder / "out").symlink_to("kept")
        catalog = catalog_of([file_at("v", 1, 10, 1)])
        with serving(QUICK, catalog) as server, self.client(server.address, "v") as client:
            self.expect_success(client)
        self.assertFalse((self.folder / "out").is_symlink())
        self.expect_files({"kept": b"precious", "out": b"v 0\n"})

    def test_bad_arguments_touch_no_file(self):
        self.start_with({"out": b"precious"})
        good = ["127.0.0.1:1", "a", "out"]
        for arguments in [
            *(["--batch", size, *good] for size in ["0", "-1", "1.5", "x", "", "1_0"]),
            *(["127.0.0.1:1", name, "out"] for name in ["", "a 0-", "a\nLIST"]),
            *([address, "a", "out"] for address in ["127.0.0.1", "127.0.0.1:65536"]),
            [],
            good[:2],
            ["--batch"],
            ["--batch", *good],
            ["--fast", *good],
            [*good, "--resume"],
        ]:
            command = [sys.executable, EXAMPLES / "fetch.py", *arguments]
            with self.subTest(arguments), running(command, cwd=self.folder, stderr=PIPE) as client:
                self.expect_failure(client, names_part=False, saying="usage")
                self.expect_files({"out": b"precious"})


unittest.main()
