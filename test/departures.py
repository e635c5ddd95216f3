#!/usr/bin/env python3
"""Runs the built broker with subscribers that hang up on backlogs, which take time to clear."""
import asyncio
import itertools

from harness import (
    AMPLE, HELLO, LARGE, Client, publication, run_alone, run_script, stalled_client, subscriber)
from workloads import slow_down_publishes


async def fall_behind(login, count, payloads):
    """Returns a publisher, and that many stalled subscribers to `o` that it has sent the payloads."""
    stalled = [await stalled_client(login, "o") for _ in range(count)]
    publisher = await Client.open(login)
    replies = await publisher.ask_all([publication("o", payload) for payload in payloads])
    assert set(replies) == {f"OK {count}"}, set(replies)
    return publisher, stalled


async def hang_up_and_wait(clients, seconds):
    for client in clients:
        client.hang_up()
    await asyncio.sleep(seconds)


async def reconnecting_behind_a_crowd(broker):
    """Closed connections get nobody refused, skipped or billed."""
    allowances = {"quiet": 1, "acme": 100, "bolt": 100, "cog": 100, "hog": AMPLE}
    logins = {name: await broker.add_tenant(name, copies) for name, copies in allowances.items()}
    acme, quiet = await Client.open(logins["acme"]), await Client.open(logins["quiet"])
    names = ["quiet", "bolt", "cog"]
    listeners = [await subscriber(logins[name], "x") for name in names]
    for name, listener in zip(names[1:], listeners[1:]):
        assert await acme.ask_all([f"EXPORT {name} x", f"CAP {name} 1"]) == ["OK", "OK 1"]
        await listener.expect("IMPORT acme x x")
    await listeners[2].expect("COVER acme 100", "OK 100")

    _, stalled = await fall_behind(logins["hog"], 16, [LARGE] * 8 + [HELLO] * 100_000)
    await hang_up_and_wait(stalled, 0.1)
    await hang_up_and_wait(listeners, 0)
    listeners = [await subscriber(logins[name], "x") for name in names]
    await asyncio.sleep(1)

    await acme.expect(publication("x", HELLO), "OK 2")
    await quiet.expect(publication("x", HELLO), "OK 1")
    for listener in listeners:
        await listener.wait_for_messages(1)
        assert listener.messages == [("x", HELLO)] and listener.replies.empty()
    assert await acme.listing("BUDGETS") == ["cap bolt 1 1", "cap cog 1 1"]
    assert await broker.operator.listing("USAGE cog") == ["allowance 100", "used 0", "held 0"]


async def released_behind_a_crowd(broker):
    """A tenant gets its allowance back while another's crowd is still being cleared up."""
    hog, crowd = await fall_behind(
        await broker.add_tenant("hog", AMPLE), 100, [LARGE] * 8 + [HELLO] * 16_000)
    quiet, own = await fall_behind(await broker.add_tenant("quiet", 300), 1, [LARGE] * 300)
    await hang_up_and_wait(crowd, 0.1)
    await hang_up_and_wait(own, 1)

    assert await broker.total("quiet", "held") == 0
    for publisher in [quiet, hog]:
        await publisher.expect(publication("o", HELLO), "OK 0")


async def behind_any_crowd(broker, tenants, count, copies):
    """Whoever has just left, and whoever pays for whatever waits for a client, a second after it
    hangs up no publish counts it and nothing is held for it."""
    crowd, publishers = [], []
    for n in range(tenants):
        login = await broker.add_tenant(f"hog{n}", AMPLE)
        publisher, stalled = await fall_behind(login, count, [LARGE] * 8 + [HELLO] * copies)
        crowd += stalled
        publishers.append(publisher)

    late, payers = [], []
    backlogs = [[], [LARGE] * 500, [LARGE] * 8 + [HELLO] * 1_500]
    for n, (payer, payloads) in enumerate(itertools.product(["self", "cap", "cover"], backlogs)):
        login = await broker.add_tenant(f"to{n}", AMPLE)
        own = publisher = await Client.open(login)
        if payer != "self":
            publisher = await Client.open(await broker.add_tenant(f"from{n}", AMPLE))
            await publisher.ask_all([f"EXPORT to{n} o", f"CAP to{n} {AMPLE * (payer == 'cap')}"])
            await own.ask_all([f"IMPORT from{n} o o", f"COVER from{n} {AMPLE}"])
        late.append(await stalled_client(login, "o"))
        replies = await publisher.ask_all([publication("o", payload) for payload in payloads])
        assert set(replies) <= {"OK 1"}, set(replies)
        publishers.append(publisher)
        payers.append(f"from{n}" if payer == "cap" else f"to{n}")

    await hang_up_and_wait(crowd, 0.1)
    await hang_up_and_wait(late, 1)
    held = [await broker.total(payer, "held") for payer in payers]
    replies = await asyncio.gather(*(p.ask(publication("o", HELLO)) for p in publishers))
    assert (set(held), set(replies)) == ({0}, {"OK 0"}), (held, replies)


async def hanging_up_in_line(broker):
    """A subscriber stops counting even if its own publish is still waiting for its turn."""
    login = await broker.add_tenant("noisy", 0)
    noisy = [await subscriber(login, "o") for _ in range(150)]
    wire = await Client.open(await broker.add_tenant("wire", AMPLE))
    await wire.expect("EXPORT noisy o")
    await noisy[0].expect("IMPORT wire o o")
    await slow_down_publishes(broker, noisy[0], "noisy", "q", 12)

    for client in noisy:
        client.writer.write(publication("q", HELLO))
    await asyncio.sleep(0.05)
    for client in noisy:
        client.writer.write_eof()
    await asyncio.sleep(1)
    await wire.expect(publication("o", HELLO), "OK 0")

    # All that the broker can see is that they've stopped sending, so it still answers them.
    for client in noisy:
        assert [await client.replies.get() for _ in range(2)] == ["ERR allowance", "(disconnected)"]


async def main():
    await run_alone("8G", reconnecting_behind_a_crowd)
    await run_alone("8G", released_behind_a_crowd)
    for crowd in [(1, 900, 1_500), (20, 2, 30_000)]:
        await run_alone("8G", behind_any_crowd, *crowd)
    await run_alone("8G", hanging_up_in_line)


run_script(main)
