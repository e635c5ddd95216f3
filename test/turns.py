#!/usr/bin/env python3
"""Runs the built broker beside a tenant whose publishes are slow, which takes real time."""
import asyncio

from harness import Client, Hoard, publication, run_alone, run_script


async def refused_publishes(broker):
    """With memory full, a REVOKE waits for only a few of a tenant's slow publishes."""
    await broker.add_tenant("victim", 0)
    login = await broker.add_tenant("noisy", 10**9)
    noisy = [await Client.open(login) for _ in range(60)]
    partner = await Client.open(await broker.add_tenant("partner", 0))
    await noisy[0].expect("EXPORT partner q")
    terms = [f"IMPORT noisy > n{n}.>" for n in range(64)]
    patterns = [f"SUB *.never{n}" for n in range(9_000)] + ["SUB *.q"]
    assert set(await partner.ask_all(terms + patterns)) == {"OK"}
    await (await Hoard.join(broker, 60)).fill()

    request = publication("q", b"x" * 60_000)
    publishes = [asyncio.create_task(client.ask(request)) for client in noisy]
    await asyncio.sleep(0.05)
    await broker.operator.expect("REVOKE victim main")
    ahead = sum(publish.done() for publish in publishes)
    assert ahead < 10, ahead
    assert set(await asyncio.gather(*publishes)) == {"ERR unavailable"}


async def main():
    await run_alone("256M", refused_publishes)


run_script(main)
