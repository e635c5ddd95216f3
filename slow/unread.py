#!/usr/bin/env python3
"""Leaves more listings unread than the gate has time for. In an empty folder, set PROGRAM and PORT."""
import pathlib
import sys

sys.path.insert(0, str(pathlib.Path(__file__).resolve().parent.parent / "test"))
from harness import run_alone, run_script
from listings import unread_listings, whatever_is_unread


async def main():
    for memory, partners, count in [("256M", 12, 200), ("256M", 31, 200), ("512M", 16, 400)]:
        await run_alone(memory, unread_listings, partners, count)
    for seed in range(2, 5):
        await run_alone("256M", whatever_is_unread, seed)


run_script(main)
