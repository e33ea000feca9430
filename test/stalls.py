#!/usr/bin/env python3
"""Tries who is dropped as stalled, and who isn't, with real sockets and their buffers."""
import contextlib
import signal
import socket
import threading
import time
import unittest

from wire import Caller, catalog_of, file_at, serving

MIB = 1 << 20


class Stalls(unittest.TestCase):
    def test_requests_in_mid_download_hold_up_no_acknowledgment(self):
        big = file_at("big", 1, 0, 40, MIB)
        big["size"] *= 2
        big["first_copy"].append({"tape": 2, "start": 0, "pieces": 40})
        small = [file_at(f"s{i}", 1, 40 + i, 1, 10) for i in range(8)]
        flags = "--ack-timeout 3s --mount-time 500ms --read-time 5ms"
        catalog = catalog_of([big] + small, MIB)
        with serving(flags, catalog) as server, Caller(server, 7.5e6) as caller:
            caller.send("GET big\n")
            pieces, endings = [], []
            while len(endings) < 9:
                match caller.hear():
                    case ["PIECE", name, number, _]:
                        pieces.append((name, number))
                        caller.send(f"ACK {name} {number}\n")
                        if len(pieces) == 20:
                            caller.send("".join(f"GET s{i}\n" for i in range(8)))
                    case ["ACCEPTED", *_]:
                        pass
                    case words:
                        self.assertEqual(words[0], "DONE")
                        endings.append(words[1])
        self.assertEqual(sorted(endings), ["big"] + [f"s{i}" for i in range(8)])
        self.assertEqual((len(pieces), len(set(pieces))), (88, 88))

    def test_the_time_that_the_server_is_stopped_is_not_the_callers(self):
        # It's stopped with acknowledgments to read, and with more pieces than the network holds.
        flags = "--ack-timeout 2s --mount-time 0s --read-time 0s --staging 64"
        catalog = catalog_of([file_at("a", 1, 0, 100, MIB)], MIB)
        with serving(flags, catalog) as server, Caller(server) as caller:
            caller.send("GET a\n")
            time.sleep(0.3)
            server.send_signal(signal.SIGSTOP)
            threading.Timer(3, server.send_signal, [signal.SIGCONT]).start()
            self.assertEqual(acknowledge_until_end(caller), ["DONE", "a"])

    def test_a_caller_below_the_least_speed_is_still_dropped(self):
        # The least is 5.6 MB/s.
        flags = "--ack-timeout 3s --mount-time 0s --read-time 5ms --staging 16"
        catalog = catalog_of([file_at("a", 1, 0, 24, MIB)], MIB)
        with serving(flags, catalog) as server, Caller(server, 4.5e6) as caller:
            caller.send("GET a\n")
            self.assertEqual(acknowledge_until_end(caller), ["STALLED", "a"])

    def test_other_lines_buy_no_time(self):
        flags = "--ack-timeout 1s --mount-time 0s"
        catalog = catalog_of([file_at("a", 1, 0, 10), file_at("v", 1, 10, 1)])

        # The second caller sends them as fast as the server will take them.
        for count, pause, latest in [(1, 0.001, 1.5), (1000, 0, 3)]:
            with self.subTest(count=count), serving(flags, catalog) as server:
                self.assertTrue(0.9 < time_to_stall(server, count, pause) < latest)


def acknowledge_until_end(caller):
    """Acknowledges each piece on arrival, and returns the words that end the request."""
    while (words := caller.hear())[0] in ("ACCEPTED", "PIECE"):
        if words[0] == "PIECE":
            caller.send(f"ACK {words[1]} {words[2]}\n")
    return words


def time_to_stall(server, count, pause):
    """Returns how long after its first piece a caller who sends other lines hears STALLED."""
    with Caller(server) as caller:

        def flood():
            with contextlib.suppress(OSError):
                while True:
                    caller.send("LIST\nGET a\nACK a 9\n" * count)
                    time.sleep(pause)

        caller.send("GET a\n")
        while caller.hear()[0] != "PIECE":
            pass
        start = time.monotonic()
        flooder = threading.Thread(target=flood)
        flooder.start()
        heard = b""
        while b"STALLED a\n" not in heard and time.monotonic() - start < 10:
            heard = heard[-10:] + caller.input.read1(MIB)
        elapsed = time.monotonic() - start
        caller.socket.shutdown(socket.SHUT_RDWR)
        flooder.join()
        return elapsed


if __name__ == "__main__":
    unittest.main()
