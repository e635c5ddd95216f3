#!/usr/bin/env python3
"""Runs the built broker with subscribers that fall behind, which takes real memory."""
import itertools

from harness import Client, publication, run_alone, run_script, subscriber

AMPLE = 10**9


class Bystander:
    """A client of another tenant, whose requests all have to work."""

    @classmethod
    async def join(cls, broker):
        self = cls()
        self.client = await subscriber(await broker.add_tenant("quiet", AMPLE), "x")
        self.rounds = 0
        return self

    async def check(self):
        self.rounds += 1
        await self.client.expect(f"SUB new.{self.rounds}")
        await self.client.expect(publication("x", b"hello"), "OK 1")
        await self.client.wait_for_messages(self.rounds)


async def stalled_subscribers(broker):
    """They're cut off before another tenant is refused, and each gets all that was made for it."""
    bystander = await Bystander.join(broker)
    login = await broker.add_tenant("hog", AMPLE)
    stalled = [await subscriber(login, f"t{n}.>") for n in range(16)]
    for client in stalled:
        client.stall()

    publisher = await Client.open(login)
    made, serials, replies = [[] for _ in stalled], itertools.count(), []
    while set(replies) != {"OK 0"}:
        sent = [(n, b"%0100d" % next(serials)) for _ in range(100) for n in range(16)]
        replies = await publisher.ask_all([publication(f"t{n}.a.b", body) for n, body in sent])
        assert set(replies) <= {"OK 0", "OK 1"}, set(replies)
        for (n, body), reply in zip(sent, replies):
            if reply == "OK 1":
                made[n].append((f"t{n}.a.b", body))
        await bystander.check()

    for client, messages in zip(stalled, made):
        client.read_again()
        assert await client.replies.get() == "BYE slow"
        assert client.messages == messages
    assert await broker.total("hog", "held") == 0
    assert await broker.total("hog", "used") == sum(map(len, made))

    newcomer = await subscriber(login, "late")
    newcomer.stall()
    for _ in range(40):
        await publisher.expect(publication("late", b"x" * 60_000), "OK 1")
    newcomer.read_again()
    await newcomer.wait_for_messages(40)
    await newcomer.expect("PING")
    await bystander.check()


async def main():
    await run_alone("256M", stalled_subscribers)


run_script(main)
