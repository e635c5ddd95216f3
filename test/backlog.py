#!/usr/bin/env python3
"""Runs the built broker with subscribers that fall behind, which takes real memory."""
import asyncio
import itertools
from collections import deque

from harness import (
    AMPLE, HELLO, LARGE, SMALL_BUFFER, Client, publication, run_alone, run_script, stalled_client,
    subscriber)


class Bystander:
    """A client of another tenant, whose requests all have to work."""

    @classmethod
    async def join(cls, broker):
        self = cls()
        self.client = await subscriber(await broker.add_tenant("quiet", AMPLE), "x")
        self.rounds = 0
        return self

    async def check(self):
        self.rounds += 1
        await self.client.expect(f"SUB new.{self.rounds}")
        await self.client.expect(publication("x", HELLO), "OK 1")
        await self.client.wait_for_messages(self.rounds)


async def stalled_subscribers(broker):
    """They're cut off before another tenant is refused, and each gets all that was made for it."""
    bystander = await Bystander.join(broker)
    login = await broker.add_tenant("hog", AMPLE)
    stalled = [await stalled_client(login, f"t{n}.>", receive_buffer=SMALL_BUFFER) for n in range(16)]

    publisher = await Client.open(login)
    made, serials, replies = [[] for _ in stalled], itertools.count(), []
    while set(replies) != {"OK 0"}:
        sent = [(n, b"%0100d" % next(serials)) for _ in range(100) for n in range(16)]
        replies = await publisher.ask_all([publication(f"t{n}.a.b", body) for n, body in sent])
        assert set(replies) <= {"OK 0", "OK 1"}, set(replies)
        for (n, body), reply in zip(sent, replies):
            if reply == "OK 1":
                made[n].append((f"t{n}.a.b", body))
        await bystander.check()

    for client, messages in zip(stalled, made):
        client.read_again()
        assert await client.replies.get() == "BYE slow"
        assert client.messages == messages
    assert await broker.total("hog", "held") == 0
    assert await broker.total("hog", "used") == sum(map(len, made))

    newcomer = await stalled_client(login, "late", receive_buffer=SMALL_BUFFER)
    for _ in range(40):
        await publisher.expect(publication("late", LARGE), "OK 1")
    newcomer.read_again()
    await newcomer.wait_for_messages(40)
    await newcomer.expect("PING")
    await bystander.check()


async def any_backlog(broker, subscribers, words, size):
    """However a tenant's backlog is made up, its stalled clients are cut off and others go on."""
    bystander = await Bystander.join(broker)
    login = await broker.add_tenant("hog", AMPLE)
    stalled = [await subscriber(login, f"t{n}.>", receive_buffer=SMALL_BUFFER)
               for n in range(subscribers)]
    if words > 16:  # Only an import can make a topic that long.
        publisher = await Client.open(await broker.add_tenant("wire", AMPLE))
        await publisher.expect("EXPORT hog >")
        await stalled[0].expect("IMPORT wire *.> $1" + ".a" * (words - 16) + ".>")
    else:
        publisher = await Client.open(login)
    for client in stalled:
        client.stall()

    tail = ".a" * (min(words, 16) - 1)
    topics = deque(f"t{n}{tail}" for n in range(subscribers))
    for topic in topics:  # It would take thousands of small messages to fill each socket.
        for _ in range(4):
            await publisher.expect(publication(topic, LARGE), "OK 1")
    while topics:
        topic = topics.popleft()
        requests = [publication(topic, b"x" * size)] * (1 + 250_000 // (size + 250))
        replies = await publisher.ask_all(requests)
        assert set(replies) <= {"OK 0", "OK 1"}, set(replies)
        if replies[-1] == "OK 1":
            topics.append(topic)
        await bystander.check()


async def burst(broker):
    """A payload that a thousand clients are waiting for is no reason to cut them off."""
    wire = await Client.open(await broker.add_tenant("wire", AMPLE))
    login = await broker.add_tenant("news", 0)
    crowd = [await subscriber(login, "a") for _ in range(1_000)]
    await wire.expect("EXPORT news a")
    await crowd[0].expect("IMPORT wire a a")

    async def send_burst(readers):
        for client in crowd:
            client.messages, client.keep = [], lambda payload: (payload[0], len(payload))
            client.stall()
        requests = [publication("a", bytes([n]) * 65_536) for n in range(20)]
        assert await wire.ask_all(requests) == ["OK 1000"] * 20
        for client in readers:
            client.read_again()
        for client in readers:
            await client.wait_for_messages(20)
            assert client.messages == [("a", (n, 65_536)) for n in range(20)]
            await client.expect("PING")

    await send_burst(crowd)
    assert await broker.total("wire", "used") == 20_000
    for _ in range(2):
        await send_burst(crowd[:500])
        for client in crowd[500:]:
            client.hang_up()
        while await broker.total("wire", "held"):
            await asyncio.sleep(0.1)
        crowd = [await subscriber(login, "a") for _ in range(500)] + crowd[:500]


async def one_of_two_stalls(broker):
    """Toward its own limit, a client's copies count in full, though another shares them."""
    login = await broker.add_tenant("pair", AMPLE)
    prompt = await subscriber(login, "a")
    stalled = await stalled_client(login, "a", receive_buffer=SMALL_BUFFER)
    publisher = await Client.open(login)
    replies = [await publisher.ask(publication("a", LARGE)) for _ in range(900)]
    made = replies.count("OK 2")
    assert replies[made:] == ["OK 1"] * (900 - made)
    assert 557 <= made < 700, made  # That's 32 MiB, and what TCP has taken.

    await prompt.wait_for_messages(900)
    stalled.read_again()
    assert await stalled.replies.get() == "BYE slow"
    assert len(stalled.messages) == made


async def main():
    await run_alone("256M", stalled_subscribers)
    for shape in [(16, 16, 0), (16, 3, 60_000), (200, 16, 1_000), (200, 3, 60_000)]:
        await run_alone("256M", any_backlog, *shape)
    await run_alone("4G", one_of_two_stalls)
    await run_alone("4G", burst)


if __name__ == "__main__":
    run_script(main)
