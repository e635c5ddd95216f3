#!/usr/bin/env python3
"""Runs the built broker with its memory full, and a client that has a backlog to read."""
import asyncio

from harness import AMPLE, SMALL_BUFFER, Client, publication, run_alone, run_script, subscriber
from workloads import Hoard


async def catching_up_when_full(broker):
    """A client gets all of the largest backlog that it may have, while others keep memory full."""
    login = await broker.add_tenant("late", AMPLE)
    reader = await subscriber(login, ">", receive_buffer=SMALL_BUFFER)
    publisher = await Client.open(login)
    made = []

    # Most of the filling comes first, since the reader can stall for only a minute.
    hoard = await Hoard.join(broker, 60)
    await hoard.fill()
    for _ in range(20):
        hoard.clients.pop().writer.close()
    while await publisher.ask("SUB room") != "OK":
        await asyncio.sleep(0.1)

    async def publish_more():
        """Returns false once the reader has been cut off."""
        topics = [f"{len(made) + n}" + ".a" * 15 for n in range(1_000)]
        replies = await publisher.ask_all([publication(topic, b"") for topic in topics])
        made.extend((topic, b"") for topic, reply in zip(topics, replies) if reply == "OK 1")
        return "OK 0" not in replies

    await publish_more()  # The broker learns that it's a prompt reader.
    await reader.wait_for_messages(len(made))
    reader.stall()
    while await publish_more():
        pass

    async def keep_full():
        while True:
            await hoard.fill()

    await hoard.fill()
    filling = asyncio.create_task(keep_full())
    reader.read_again()
    assert await reader.replies.get() == "BYE slow"
    assert reader.messages == made and len(made) > 55_000
    assert await broker.total("late", "held") == 0
    filling.cancel()


async def main():
    await run_alone("256M", catching_up_when_full)


run_script(main)
