#!/usr/bin/env python3
"""Runs the built broker beside a tenant whose publishes are slow, which takes real time."""
import asyncio

from harness import LARGE, Client, publication, run_alone, run_script
from workloads import Hoard, slow_down_publishes


async def revoke_behind(broker, clients, request, expected, label):
    """Returns how many of the clients' publishes were answered before a REVOKE that came later."""
    publishes = [asyncio.create_task(client.expect(request, expected)) for client in clients]
    await asyncio.sleep(0.05)
    await broker.operator.expect(f"REVOKE victim {label}")
    ahead = sum(publish.done() for publish in publishes)
    await asyncio.gather(*publishes)
    print(f"{ahead} of {len(clients)} got {expected} ahead of a REVOKE")
    return ahead


async def however_publishes_end(broker):
    """A REVOKE waits for a turn's worth of a tenant's publishes, whatever becomes of them."""
    await broker.add_tenant("victim", 0)
    for n in range(5):
        await broker.operator.ask(f"KEY victim key{n}")
    login = await broker.add_tenant("noisy", 0)
    noisy = [await Client.open(login) for _ in range(150)]
    await slow_down_publishes(broker, noisy[0], "noisy", "q", 64)
    partner = await slow_down_publishes(broker, noisy[0], "noisy", "r", 4)
    slow, brisk = publication("q", LARGE), publication("r", b"x" * 5_000)

    # Several brisk ones fit in a turn, and a slow one takes more than a turn by itself.
    assert await revoke_behind(broker, noisy, brisk, "ERR allowance", "key0") < 75
    await broker.operator.ask("ALLOW noisy 1000000")
    assert await revoke_behind(broker, noisy, brisk, "OK 4", "key1") < 75
    await partner.expect("UNSUB *.r")
    assert await revoke_behind(broker, noisy, brisk, "OK 0", "key2") < 75
    await partner.expect("SUB *.r")

    await (await Hoard.join(broker, 60)).fill()
    assert await revoke_behind(broker, noisy, brisk, "ERR unavailable", "key3") < 75
    assert await revoke_behind(broker, noisy[:60], slow, "ERR unavailable", "key4") < 10


async def main():
    await run_alone("256M", however_publishes_end)


run_script(main)
