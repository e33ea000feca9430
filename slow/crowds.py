#!/usr/bin/env python3
"""Like test/crowds.py, but with 300 to 990 callers, which takes about five minutes.

    stet build && PROGRAM=tmp/main python3 slow/crowds.py
"""
import multiprocessing
import sys
import time
import unittest
from pathlib import Path

sys.path.insert(0, str(Path(__file__).resolve().parent.parent / "test"))
from crowds import compare_layouts, compare_staging, play_crowd, striped
from stalls import time_to_stall
from wire import catalog_of, file_at, serving


class FullCrowds(unittest.TestCase):
    def test_a_large_staging_area_is_about_as_fast(self):
        compare_staging("", 300, 300, slack=0)

    def test_a_striped_file_is_about_as_fast(self):
        compare_layouts("", striped(4000, 2, 1), 990, slack=0)

    def test_other_lines_buy_no_time_from_a_busy_server(self):
        flags = "--drives 17 --mount-time 0s --read-time 0s --ack-timeout 1s"
        files = [file_at(f"f{tape}", tape, 0, 600) for tape in range(16)]
        with serving(flags, catalog_of(files + [file_at("a", 16, 0, 10)])) as server:
            crowd = multiprocessing.get_context("fork").Process(
                target=play_crowd, args=(server, files, 400, 100)
            )
            crowd.start()
            time.sleep(2)
            times = [time_to_stall(server, 1, 0.001) for _ in range(5)]
            crowd.join()
        self.assertEqual(crowd.exitcode, 0)
        self.assertLess(max(times), 1.5)


if __name__ == "__main__":
    unittest.main()
