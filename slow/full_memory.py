#!/usr/bin/env python3
"""Has a crowd leave, and asks for listings, with the memory full. In an empty folder, set PROGRAM
and PORT."""
import asyncio
import pathlib
import sys

sys.path.insert(0, str(pathlib.Path(__file__).resolve().parent.parent / "test"))
from harness import AMPLE, LARGE, Client, publication, run_alone, run_script, stalled_client
from workloads import Hoard, lengthen_agreements


async def with_memory_full(broker):
    """The largest steps of a departure still fit, and so do the longest listings."""
    login = await broker.add_tenant("shop", AMPLE)
    shop = await Client.open(login)
    await lengthen_agreements(broker, shop, 2_000)
    hoard = await Hoard.join(broker, 60)
    crowd = [await stalled_client(login, topic) for topic in ["o"] + ["idle"] * 150]
    assert set(await shop.ask_all([publication("o", LARGE[:14_000])] * 1_050)) == {"OK 1"}
    await hoard.fill()
    for _ in range(5):
        assert len(await shop.listing("AGREEMENTS")) == 4_000

    for client in crowd:
        client.hang_up()
    await asyncio.sleep(1)
    assert await broker.total("shop", "held") == 0


async def main():
    await run_alone("256M", with_memory_full)


run_script(main)
