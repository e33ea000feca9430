#!/usr/bin/env python3
"""The crowds of test/crowds.py at full size. Run `stet build`, and then this with PROGRAM=tmp/main."""
import sys
import unittest
from pathlib import Path

sys.path.insert(0, str(Path(__file__).resolve().parent.parent / "test"))
from crowds import compare_layouts, compare_staging, striped


class FullCrowds(unittest.TestCase):
    def test_a_large_staging_area_is_about_as_fast(self):
        compare_staging("", 300, 300, slack=0)

    def test_a_striped_file_is_about_as_fast(self):
        compare_layouts("", striped(4000, 2, 1), 990, slack=0)


if __name__ == "__main__":
    unittest.main()
