#!/usr/bin/env python3
"""Runs the built broker at its limits and under load, over real sockets and a real disk."""
import asyncio
import os
import signal
import time

from harness import (
    OPERATOR_TOKEN, SMALL_BUFFER, Broker, Client, publication, run, run_script, subscriber)
from workloads import Hoard


async def widest_publish(broker):
    """The most connections, subscriptions and imports, and then the longest topic and payload."""
    publisher = await Client.open(await broker.add_tenant("wide", 65_000))
    login = await broker.add_tenant("crowd", 0)
    crowd = [await Client.open(login) for _ in range(1_000)]
    await Client.open(login, "BYE many")
    patterns = [">"] + [f"*.unused{n}" for n in range(9)]
    for replies in await asyncio.gather(*(c.ask_all([f"SUB {p}" for p in patterns]) for c in crowd)):
        assert set(replies) == {"OK"}
    await crowd[0].expect("SUB more", "ERR many")

    await publisher.expect("EXPORT crowd >")
    await crowd[0].expect("IMPORT wide > all.>")
    for n in range(63):
        await crowd[0].expect(f"IMPORT wide small name{n}")
    await crowd[0].expect("IMPORT wide small more", "ERR many")

    topic, payload = ".".join(["t" * 15] * 16) + "t", os.urandom(65_536)
    await publisher.expect(publication(topic, payload), "OK 1000")
    # The first of these uses up its run's time, and those behind it still get one reply each.
    replies = await publisher.ask_all([publication("small", b"x")] * 3 + ["PING"])
    assert replies == ["OK 64000", "ERR allowance", "ERR allowance", "OK"], replies
    for client in crowd:
        await client.wait_for_messages(65)
        assert len(client.messages) == 65 and client.messages[0] == (f"all.{topic}", payload)
        client.writer.close()
    assert await broker.total("wide", "used") == 65_000


async def flood(broker):
    """Publishers that don't wait for replies run an allowance dry."""
    login = await broker.add_tenant("busy", 100_001)
    subscribers = [await Client.open(login) for _ in range(4)]
    for subscriber in subscribers:
        await subscriber.expect("SUB from.*")

    async def publish(topic):
        requests = [publication(topic, b"%d" % n) for n in range(10_000)]
        return await (await Client.open(login)).ask_all(requests)

    topics = [f"from.{n}" for n in range(4)]
    replies = await asyncio.gather(*map(publish, topics))
    accepted = [each.count("OK 4") for each in replies]
    assert sum(accepted) == 25_000
    for subscriber in subscribers:
        await subscriber.wait_for_messages(25_000)
    for topic, each, count in zip(topics, replies, accepted):
        assert each[count:] == ["ERR allowance"] * (10_000 - count)
        for subscriber in subscribers:
            assert [int(p) for t, p in subscriber.messages if t == topic] == list(range(count))
    assert await broker.total("busy", "used") == 100_000


async def fan_in(broker):
    """A subscriber that reads promptly keeps up with many publishers at once."""
    login = await broker.add_tenant("funnel", 200_000)
    subscriber = await Client.open(login)
    await subscriber.expect("SUB a")
    publishers = [await Client.open(login) for _ in range(50)]
    requests = [publication("a", b"")] * 4_000
    for replies in await asyncio.gather(*(p.ask_all(requests) for p in publishers)):
        assert set(replies) == {"OK 1"}
    await subscriber.wait_for_messages(200_000)


async def noisy_neighbor(broker):
    """Another tenant waits for a few of a tenant's slow publishes, not for one on each connection."""
    quiet = await Client.open(await broker.add_tenant("quiet", 0))
    login = await broker.add_tenant("noisy", 0)
    noisy = [await Client.open(login) for _ in range(60)]
    partner = await Client.open(await broker.add_tenant("partner", 0))
    await noisy[0].expect("EXPORT partner >")
    terms = [f"IMPORT noisy > name{n}.>" for n in range(64)]
    assert set(await partner.ask_all(terms + [f"SUB *.{n}" for n in range(3_000)])) == {"OK"}

    # Each of these tries every pattern on every name, and is free, since none matches.
    publishes = [asyncio.create_task(c.expect(publication("a", b""), "OK 0")) for c in noisy]
    await asyncio.sleep(0.05)
    await quiet.expect(publication("a", b""), "OK 0")
    ahead = sum(publish.done() for publish in publishes)
    assert ahead < 20, ahead
    await asyncio.gather(*publishes)


async def shutdown_under_load(broker):
    """After a restart, the usage is just what the subscribers got."""
    login = await broker.add_tenant("late", 1_000_000)
    subscribers = [await Client.open(login) for _ in range(20)]
    for subscriber in subscribers:
        await subscriber.expect("SUB a")
    publisher = await Client.open(login)
    publisher.writer.write(publication("a", b"x") * 4_000)
    await subscribers[0].wait_for_messages(200)

    broker.process.send_signal(signal.SIGTERM)
    await asyncio.gather(*(subscriber.reading for subscriber in subscribers))
    assert await broker.process.wait() == 0
    await broker.launch()
    assert await broker.total("late", "used") == sum(len(s.messages) for s in subscribers)
    await broker.stop()


async def short_of_connections(broker):
    """A tenant that takes all the connections it can leaves room for others, and so do they."""
    logins = [await broker.add_tenant(f"greedy{n}", 0) for n in range(4)]
    admitted = []
    for login in logins:
        admitted.append(0)
        while await (client := await Client.connect()).ask(login) == "OK":
            admitted[-1] += 1
        client.writer.close()
    assert admitted[0] >= 80 and admitted[1] > 0, admitted  # The broker has room for 96.

    operator = await Client.open(f"OPERATOR {OPERATOR_TOKEN}")
    await operator.expect("REVOKE greedy0 main")
    await broker.stop()


async def leaving_when_full(broker):
    """Clients whose copies have filled the memory are cleared up once they've gone."""
    names = [f"leaky{n}" for n in range(16)]  # It takes several tenants' shares to fill it.
    logins = [await broker.add_tenant(name, 1_000_000) for name in names]
    publishers = [await Client.open(login) for login in logins]
    stalled = [await subscriber(login, "to.>", receive_buffer=SMALL_BUFFER) for login in logins]
    patterns = [f"{n}." + ".".join(["p" * 15] * 15) for n in range(9_998)]
    assert set(await stalled[0].ask_all([f"SUB {p}" for p in patterns])) == {"OK"}
    for client in stalled:
        client.stall()

    requests = [publication("to" + ".a" * 15, b"")] * 1_000
    for publisher in publishers:
        while (replies := set(await publisher.ask_all(requests))) == {"OK 1"}:
            pass
        if "ERR unavailable" in replies:
            break
    assert "ERR unavailable" in replies, replies

    for client in stalled:
        client.hang_up()
    deadline = time.monotonic() + 30
    while held := sum([await broker.total(name, "held") for name in names]):
        assert time.monotonic() < deadline, f"{held} copies are still held"
        await asyncio.sleep(0.1)
    await publisher.expect("SUB a")
    await publisher.expect(publication("a", b"x" * 65_536), "OK 1")
    await broker.stop()


async def short_of_memory(broker):
    """Once nothing more can be added, whatever has been granted can still be withdrawn."""
    await broker.add_tenant("other", 0)
    login = await broker.add_tenant("full", 0)
    client = await Client.open(login)
    grants = ["EXPORT other a", "IMPORT other a a", "SUB a"]
    for request in grants + ["EXPORT other b", "IMPORT other b b"]:
        await client.expect(request)

    await (await Hoard.join(broker, 20)).fill()
    await Client.open(login)  # A tenant may have to sign in before it can withdraw anything.
    for request in grants:
        await client.expect(f"UN{request}")
    await broker.operator.expect("REVOKE full main")
    assert await client.replies.get() == "BYE revoked"


async def main():
    broker = await Broker.start()
    for check in [widest_publish, flood, fan_in, noisy_neighbor, shutdown_under_load]:
        await run(check, broker)
    for check in [short_of_connections, leaving_when_full, short_of_memory]:
        await run(check, await Broker.start_empty("96M"))


run_script(main)
