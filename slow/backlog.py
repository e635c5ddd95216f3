#!/usr/bin/env python3
"""Tries more backlogs than the gate has time for. In an empty folder, set PROGRAM and PORT."""
import pathlib
import sys

sys.path.insert(0, str(pathlib.Path(__file__).resolve().parent.parent / "test"))
from backlog import any_backlog
from harness import run_alone, run_script


async def main():
    # More small messages than these would take so long that the clients were dropped first.
    for memory, subscribers in [("256M", 16), ("256M", 220), ("512M", 16)]:
        for words, size in [(3, 100), (16, 0), (30, 0)]:
            await run_alone(memory, any_backlog, subscribers, words, size)

    # A tenant can have nearly seven eighths of the connections, up to 1,000.
    for memory, subscribers in [("256M", 220), ("512M", 440), ("1G", 890), ("4G", 999)]:
        for size in [2_100, 33_000, 65_000]:
            await run_alone(memory, any_backlog, subscribers, 3, size)


run_script(main)
