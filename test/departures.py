#!/usr/bin/env python3
"""Runs the built broker with subscribers that hang up on backlogs, which take time to clear."""
import asyncio

from harness import AMPLE, Client, publication, run_alone, run_script, stalled_client, subscriber

HELLO, LARGE = b"hello", b"x" * 60_000


async def fall_behind(login, count, payloads):
    """Returns a publisher, and that many stalled subscribers to `o` that it has sent the payloads."""
    stalled = [await stalled_client(login, "o") for _ in range(count)]
    publisher = await Client.open(login)
    replies = await publisher.ask_all([publication("o", payload) for payload in payloads])
    assert set(replies) == {f"OK {count}"}, set(replies)
    return publisher, stalled


async def leave(clients, seconds_to_wait):
    for client in clients:
        client.hang_up()
    await asyncio.sleep(seconds_to_wait)


async def reconnecting_behind_a_crowd(broker):
    """Closed connections get nobody refused, skipped or billed."""
    allowances = {"quiet": 1, "acme": 100, "bolt": 100, "cog": 100, "hog": AMPLE}
    logins = {name: await broker.add_tenant(name, copies) for name, copies in allowances.items()}
    acme, quiet = await Client.open(logins["acme"]), await Client.open(logins["quiet"])
    names = ["quiet", "bolt", "cog"]
    listeners = [await subscriber(logins[name], "x") for name in names]
    for name, listener in zip(names[1:], listeners[1:]):
        assert await acme.ask_all([f"EXPORT {name} x", f"CAP {name} 1"]) == ["OK", "OK 1"]
        await listener.expect("IMPORT acme x x")
    await listeners[2].expect("COVER acme 100", "OK 100")

    _, stalled = await fall_behind(logins["hog"], 16, [LARGE] * 8 + [HELLO] * 100_000)
    await leave(stalled, 0.1)
    await leave(listeners, 0)
    listeners = [await subscriber(logins[name], "x") for name in names]
    await asyncio.sleep(1)

    await acme.expect(publication("x", HELLO), "OK 2")
    await quiet.expect(publication("x", HELLO), "OK 1")
    for listener in listeners:
        await listener.wait_for_messages(1)
        assert listener.messages == [("x", HELLO)] and listener.replies.empty()
    assert await acme.listing("BUDGETS") == ["cap bolt 1 1", "cap cog 1 1"]
    assert await broker.operator.listing("USAGE cog") == ["allowance 100", "used 0", "held 0"]


async def released_behind_a_crowd(broker):
    """A tenant gets its allowance back while another's crowd is still being cleared up."""
    hog, crowd = await fall_behind(
        await broker.add_tenant("hog", AMPLE), 100, [LARGE] * 8 + [HELLO] * 16_000)
    quiet, own = await fall_behind(await broker.add_tenant("quiet", 300), 1, [LARGE] * 300)
    await leave(crowd, 0.1)
    await leave(own, 1)

    assert await broker.total("quiet", "held") == 0
    for publisher in [quiet, hog]:
        await publisher.expect(publication("o", HELLO), "OK 0")


async def main():
    await run_alone("8G", reconnecting_behind_a_crowd)
    await run_alone("8G", released_behind_a_crowd)


if __name__ == "__main__":
    run_script(main)
