#!/usr/bin/env python3
"""Runs the built broker beside a tenant that asks for long listings, which take memory and time."""
import asyncio
import contextlib
import itertools
import random
import time

from harness import AMPLE, Client, publication, run_alone, run_script, stalled_client, subscriber
from turns import add_partner

HELLO, LARGE = b"hello", b"x" * 60_000


async def add_terms(broker, client, terms):
    """Gives the client's tenant that many of the longest exports, and as many imports."""
    partners = [f"{n:032}" for n in range((terms + 63) // 64)]
    assert set(await broker.operator.ask_all([f"TENANT {name}" for name in partners])) == {"OK"}
    requests = []
    for n in range(terms):
        partner, words = partners[n // 64], ".".join([f"{n:015}"] * 16)
        requests += [f"EXPORT {partner} {words}", f"IMPORT {partner} {words} {words}"]
    assert set(await client.ask_all(requests)) == {"OK"}


async def add_partners(broker, client, count):
    """Makes the tenant's BUDGETS long, with a cap and a cover for each."""
    names = [f"p{n:031}" for n in range(count)]
    await broker.operator.ask_all([f"TENANT {name}" for name in names])
    await client.ask_all([f"{word} {name} {10**18}" for name in names for word in ["CAP", "COVER"]])


async def while_others_work(broker, nuisance):
    """Another tenant and the operator make requests without a pause, and all have to work."""
    login = await broker.add_tenant("quiet", 1_000_000)
    listeners = [await subscriber(login, f"q{n}") for n in range(12)]
    task = asyncio.create_task(nuisance)

    async def publish(client, topic, payload):
        client.keep, sent = len, 0
        while not task.done():
            await client.expect(publication(topic, payload), "OK 1")
            sent += 1
        await client.wait_for_messages(sent)
        assert client.messages == [(topic, len(payload))] * sent

    async def renew():
        while not task.done():
            assert (await broker.operator.listing("RENEW quiet 1000000"))[0] == "allowance 1000000"

    work = [publish(client, f"q{n}", [HELLO, LARGE][n % 2]) for n, client in enumerate(listeners)]
    await asyncio.gather(task, renew(), *work)


async def unread_listings(broker, partners, count):
    """Nobody else is refused or disconnected, and listings come back once the stalled have gone."""
    login = await broker.add_tenant("hog", AMPLE)
    stalled = [await stalled_client(login, f"o{n}") for n in range(count)]
    publisher = await Client.open(login)
    await add_terms(broker, publisher, 64 * partners)

    async def ask_and_stall():
        for client in stalled:
            client.writer.write(b"AGREEMENTS\n")
        for _ in range(10):
            for n in range(count):
                assert await publisher.ask(publication(f"o{n}", LARGE)) in ["OK 0", "OK 1"]

    await while_others_work(broker, ask_and_stall())

    # Which connections a shortage ends is a matter of timing, so none may be ended, even the hog's.
    assert not any(client.was_reset() for client in stalled)
    for client in stalled:
        client.hang_up()
    await asyncio.sleep(1)
    assert len(await (await Client.open(login)).listing("AGREEMENTS")) == 128 * partners


async def whatever_is_unread(broker, seed):
    """Nearly all the clients that a tenant may have each leave a few requests of any kind unread.
    Nobody is disconnected, and when they read at last, each listing is whole or was refused."""
    login = await broker.add_tenant("hog", AMPLE)
    stalled = [await stalled_client(login, f"o{n}") for n in range(205)]
    publisher = await Client.open(login)
    await add_terms(broker, publisher, 1_000)
    await add_partners(broker, publisher, 4_000)
    whole = {request: await publisher.listing(request) for request in ["AGREEMENTS", "BUDGETS"]}
    draw = random.Random(seed)
    scripts = [draw.choices([*whole, "PING"], k=draw.randint(1, 4)) for _ in stalled]

    async def ask_and_stall():
        steps = [(n, None) for n in range(len(stalled))] + [(n, LARGE) for n in range(len(stalled))] * 5
        for n, payload in draw.sample(steps, len(steps)):
            if payload:
                assert await publisher.ask(publication(f"o{n}", payload)) in ["OK 0", "OK 1"]
            else:
                stalled[n].writer.write("".join(f"{request}\n" for request in scripts[n]).encode())

    await while_others_work(broker, ask_and_stall())
    assert not any(client.was_reset() for client in stalled)
    for client, script in zip(stalled, scripts):
        client.read_again()
        for request in script:
            reply = await client.replies.get()
            if reply == "BYE slow":
                break
            if request == "PING":
                assert reply == "OK"
            elif reply != "ERR unavailable":
                assert reply == f"OK {len(whole[request])}", reply
                assert [await client.replies.get() for _ in whole[request]] == whole[request]


async def twenty_at_once(broker):
    """A tenant's only client gets every one of the longest listings."""
    client = await Client.open(await broker.add_tenant("hog", AMPLE))
    await add_terms(broker, client, 2_000)
    client.writer.write(b"AGREEMENTS\n" * 20)
    listings = [[await client.replies.get() for _ in range(4_001)] for _ in range(20)]
    assert listings[0][0] == "OK 4000" and listings == [listings[0]] * 20


async def drain(client):
    """Reads all that the broker sends, faster than a Client can."""
    client.reading.cancel()
    await asyncio.wait([client.reading])
    client.read_again()
    with contextlib.suppress(ConnectionResetError):  # It may be dropped once it's revoked.
        while await client.reader.read(1 << 20):
            pass


async def within_a_second(request):
    started = time.monotonic()
    await request
    waited = time.monotonic() - started
    assert waited < 1, waited


async def others_go_first(broker, prepare, requests, is_read=False):
    """Has 999 clients each send one of the requests, just ahead of others' work."""
    login = await broker.add_tenant("noisy", AMPLE)
    quiet_login = await broker.add_tenant("quiet", AMPLE)
    quiet, listener = await Client.open(quiet_login), await subscriber(quiet_login, "x")
    crowd = [await (Client.open if is_read else stalled_client)(login) for _ in range(999)]
    await prepare(await Client.open(login))
    readers = [asyncio.create_task(drain(client)) for client in crowd if is_read]
    for client, request in zip(crowd, itertools.cycle(requests)):
        client.writer.write(request)
    await asyncio.sleep(0.05)

    await within_a_second(quiet.expect(publication("x", HELLO), "OK 1"))
    await within_a_second(listener.wait_for_messages(1))
    await within_a_second(Client.open(quiet_login))
    await within_a_second(broker.operator.expect("REVOKE noisy main"))
    for reader in readers:
        reader.cancel()


async def agreements_at_once(broker, times, is_read):
    requests = [b"AGREEMENTS\n" * times]
    await others_go_first(broker, lambda client: add_terms(broker, client, 2_000), requests, is_read)


async def slow_down_budgets(broker, client):
    """Makes the tenant's BUDGETS slow but empty, so that no limit on memory holds it back."""
    names = [f"p{n:031}" for n in range(10_000)]
    await broker.operator.ask_all([f"TENANT {name}" for name in names])
    assert set(await client.ask_all([f"COVER {name} 0" for name in names])) == {"OK 0"}


async def any_requests_at_once(broker, seed):
    """Each client sends a drawn run of listings and of publishes, which are quick or slow."""
    async def prepare(client):
        await slow_down_budgets(broker, client)
        await add_terms(broker, client, 1_900)
        await add_partner(broker, client, "slow", 1)

    draw = random.Random(seed)
    kinds = [b"AGREEMENTS\n", b"BUDGETS\n" * 20, b"USAGE\n" * 200]
    kinds += [publication(topic, HELLO) for topic in ["quick", "slow"]]
    await others_go_first(broker, prepare, [b"".join(draw.choices(kinds, k=3)) for _ in range(999)])


async def budgets_at_once(broker):
    await others_go_first(broker, lambda client: slow_down_budgets(broker, client), [b"BUDGETS\n" * 20])


async def listings_among_publishes(broker):
    """A few clients' listings mustn't slip in between each two of the others' publishes."""
    requests = [b"AGREEMENTS\n" * 9] + [publication("quick", HELLO) * 500] * 20
    await others_go_first(broker, lambda client: add_terms(broker, client, 2_000), requests, True)


async def hanging_up_in_line(broker):
    """Subscribers that hang up stop counting, though their listings are still waiting their turns."""
    login = await broker.add_tenant("noisy", AMPLE)
    crowd = [await subscriber(login, "o") for _ in range(999)]
    publisher = await Client.open(login)
    await slow_down_budgets(broker, publisher)
    for client in crowd:
        client.writer.write(b"BUDGETS\n" * 20)
        client.writer.write_eof()
    await asyncio.sleep(1)
    await publisher.expect(publication("o", HELLO), "OK 0")


async def main():
    for partners in [12, 16, 31]:
        await run_alone("256M", unread_listings, partners, 200)
    await run_alone("512M", unread_listings, 16, 400)
    await run_alone("256M", whatever_is_unread, 1)
    await run_alone("256M", twenty_at_once)
    for times, is_read in [(1, False), (3, False), (3, True)]:
        await run_alone("8G", agreements_at_once, times, is_read)
    await run_alone("8G", budgets_at_once)
    await run_alone("8G", listings_among_publishes)
    await run_alone("8G", hanging_up_in_line)
    await run_alone("8G", any_requests_at_once, 1)


if __name__ == "__main__":
    run_script(main)
