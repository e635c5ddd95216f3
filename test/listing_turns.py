#!/usr/bin/env python3
"""Runs the built broker beside a tenant that asks for many listings, which take real time."""
import asyncio
import contextlib
import itertools
import random
import time

from harness import (
    AMPLE, HELLO, Client, publication, run_alone, run_script, stalled_client, subscriber)
from workloads import lengthen_agreements, slow_down_budgets, slow_down_publishes


async def drain(client):
    """Reads all that the broker sends, faster than a Client can."""
    client.reading.cancel()
    await asyncio.wait([client.reading])
    client.read_again()
    with contextlib.suppress(ConnectionResetError):  # It may be dropped once it's revoked.
        while await client.reader.read(1 << 20):
            pass


async def within_a_second(request):
    started = time.monotonic()
    await request
    waited = time.monotonic() - started
    assert waited < 1, waited


async def others_go_first(broker, prepare, requests, is_read=False):
    """Has 999 clients each send one of the requests, just ahead of others' work."""
    login = await broker.add_tenant("noisy", AMPLE)
    quiet_login = await broker.add_tenant("quiet", AMPLE)
    quiet, listener = await Client.open(quiet_login), await subscriber(quiet_login, "x")
    crowd = [await (Client.open if is_read else stalled_client)(login) for _ in range(999)]
    await prepare(await Client.open(login))
    readers = [asyncio.create_task(drain(client)) for client in crowd if is_read]
    for client, request in zip(crowd, itertools.cycle(requests)):
        client.writer.write(request)
    await asyncio.sleep(0.05)

    await within_a_second(quiet.expect(publication("x", HELLO), "OK 1"))
    await within_a_second(listener.wait_for_messages(1))
    await within_a_second(Client.open(quiet_login))
    await within_a_second(broker.operator.expect("REVOKE noisy main"))
    for reader in readers:
        reader.cancel()


async def agreements_at_once(broker, times, is_read):
    requests = [b"AGREEMENTS\n" * times]
    await others_go_first(
        broker, lambda client: lengthen_agreements(broker, client, 2_000), requests, is_read)


async def any_requests_at_once(broker, seed):
    """Each client sends a drawn run of listings and of publishes, which are quick or slow."""
    async def prepare(client):
        await slow_down_budgets(broker, client)
        await lengthen_agreements(broker, client, 1_900)
        await slow_down_publishes(broker, client, "noisy", "slow", 1)

    draw = random.Random(seed)
    kinds = [b"AGREEMENTS\n", b"BUDGETS\n" * 20, b"USAGE\n" * 200]
    kinds += [publication(topic, HELLO) for topic in ["quick", "slow"]]
    await others_go_first(broker, prepare, [b"".join(draw.choices(kinds, k=3)) for _ in range(999)])


async def budgets_at_once(broker):
    await others_go_first(broker, lambda client: slow_down_budgets(broker, client), [b"BUDGETS\n" * 20])


async def listings_among_publishes(broker):
    """A few clients' listings mustn't slip in between each two of the others' publishes."""
    requests = [b"AGREEMENTS\n" * 9] + [publication("quick", HELLO) * 500] * 20
    await others_go_first(
        broker, lambda client: lengthen_agreements(broker, client, 2_000), requests, True)


async def hanging_up_in_line(broker):
    """Subscribers that hang up stop counting, though their listings are still waiting their turns."""
    login = await broker.add_tenant("noisy", AMPLE)
    crowd = [await subscriber(login, "o") for _ in range(999)]
    publisher = await Client.open(login)
    await slow_down_budgets(broker, publisher)
    for client in crowd:
        client.writer.write(b"BUDGETS\n" * 20)
        client.writer.write_eof()
    await asyncio.sleep(1)
    await publisher.expect(publication("o", HELLO), "OK 0")


async def main():
    for times, is_read in [(1, False), (3, False), (3, True)]:
        await run_alone("8G", agreements_at_once, times, is_read)
    await run_alone("8G", budgets_at_once)
    await run_alone("8G", listings_among_publishes)
    await run_alone("8G", hanging_up_in_line)
    await run_alone("8G", any_requests_at_once, 1)


run_script(main)
