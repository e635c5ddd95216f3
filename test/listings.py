#!/usr/bin/env python3
"""Runs the built broker beside a tenant that leaves listings unread, which take real memory."""
import asyncio
import random

from harness import (
    AMPLE, HELLO, LARGE, Client, publication, run_alone, run_script, stalled_client, subscriber)
from workloads import lengthen_agreements, lengthen_budgets


async def while_others_work(broker, nuisance):
    """Another tenant and the operator make requests without a pause, and all have to work."""
    login = await broker.add_tenant("quiet", 1_000_000)
    listeners = [await subscriber(login, f"q{n}") for n in range(12)]
    task = asyncio.create_task(nuisance)

    async def publish(client, topic, payload):
        client.keep, sent = len, 0
        while not task.done():
            await client.expect(publication(topic, payload), "OK 1")
            sent += 1
        await client.wait_for_messages(sent)
        assert client.messages == [(topic, len(payload))] * sent

    async def renew():
        while not task.done():
            assert (await broker.operator.listing("RENEW quiet 1000000"))[0] == "allowance 1000000"

    work = [publish(client, f"q{n}", [HELLO, LARGE][n % 2]) for n, client in enumerate(listeners)]
    await asyncio.gather(task, renew(), *work)


async def unread_listings(broker, partners, count):
    """Nobody else is refused or disconnected, and listings come back once the stalled have gone."""
    login = await broker.add_tenant("hog", AMPLE)
    stalled = [await stalled_client(login, f"o{n}") for n in range(count)]
    publisher = await Client.open(login)
    await lengthen_agreements(broker, publisher, 64 * partners)

    async def ask_and_stall():
        for client in stalled:
            client.writer.write(b"AGREEMENTS\n")
        for _ in range(10):
            for n in range(count):
                assert await publisher.ask(publication(f"o{n}", LARGE)) in ["OK 0", "OK 1"]

    await while_others_work(broker, ask_and_stall())

    # Which connections a shortage ends is a matter of timing, so none may be ended, even the hog's.
    assert not any(client.was_reset() for client in stalled)
    for client in stalled:
        client.hang_up()
    await asyncio.sleep(1)
    assert len(await (await Client.open(login)).listing("AGREEMENTS")) == 128 * partners


async def whatever_is_unread(broker, seed):
    """Nearly all the clients that a tenant may have each leave a few requests of any kind unread.
    Nobody is disconnected, and when they read at last, each listing is whole or was refused."""
    login = await broker.add_tenant("hog", AMPLE)
    stalled = [await stalled_client(login, f"o{n}") for n in range(205)]
    publisher = await Client.open(login)
    await lengthen_agreements(broker, publisher, 1_000)
    await lengthen_budgets(broker, publisher, 4_000)
    whole = {request: await publisher.listing(request) for request in ["AGREEMENTS", "BUDGETS"]}
    draw = random.Random(seed)
    scripts = [draw.choices([*whole, "PING"], k=draw.randint(1, 4)) for _ in stalled]

    async def ask_and_stall():
        steps = [(n, None) for n in range(len(stalled))] + [(n, LARGE) for n in range(len(stalled))] * 5
        for n, payload in draw.sample(steps, len(steps)):
            if payload:
                assert await publisher.ask(publication(f"o{n}", payload)) in ["OK 0", "OK 1"]
            else:
                stalled[n].writer.write("".join(f"{request}\n" for request in scripts[n]).encode())

    await while_others_work(broker, ask_and_stall())
    assert not any(client.was_reset() for client in stalled)
    for client, script in zip(stalled, scripts):
        client.read_again()
        for request in script:
            reply = await client.replies.get()
            if reply == "BYE slow":
                break
            if request == "PING":
                assert reply == "OK"
            elif reply != "ERR unavailable":
                assert reply == f"OK {len(whole[request])}", reply
                assert [await client.replies.get() for _ in whole[request]] == whole[request]


async def only_listings_are_refused(broker):
    """A tenant with too much unread loses just its own listings, and just until they're read."""
    login = await broker.add_tenant("shop", 1_000)
    shop, bolt = await Client.open(login), await Client.open(await broker.add_tenant("bolt", 0))
    await lengthen_agreements(broker, shop, 2_000)
    stalled = [await stalled_client(login) for _ in range(20)]
    for client in stalled:
        client.writer.write(b"AGREEMENTS\n")
    await asyncio.sleep(1)

    replies = await shop.ask_all(["USAGE", "BUDGETS", "AGREEMENTS", "SUB a", publication("b", HELLO)])
    assert replies == ["ERR unavailable"] * 3 + ["OK", "OK 0"], replies
    usage = ["allowance 1000", "used 0", "held 0"]
    assert await broker.operator.listing("USAGE shop") == usage
    assert await bolt.listing("USAGE") == ["allowance 0", "used 0", "held 0"]

    for client in stalled:
        client.read_again()
        if (reply := await client.replies.get()) != "ERR unavailable":
            assert reply == "OK 4000", reply
            for _ in range(4_000):
                await client.replies.get()
    assert await shop.listing("USAGE") == usage


async def twenty_at_once(broker):
    """A tenant's only client gets every one of the longest listings."""
    client = await Client.open(await broker.add_tenant("hog", AMPLE))
    await lengthen_agreements(broker, client, 2_000)
    client.writer.write(b"AGREEMENTS\n" * 20)
    listings = [[await client.replies.get() for _ in range(4_001)] for _ in range(20)]
    assert listings[0][0] == "OK 4000" and listings == [listings[0]] * 20


async def main():
    await run_alone("256M", unread_listings, 16, 200)
    await run_alone("256M", whatever_is_unread, 1)
    await run_alone("256M", only_listings_are_refused)
    await run_alone("256M", twenty_at_once)


if __name__ == "__main__":
    run_script(main)
