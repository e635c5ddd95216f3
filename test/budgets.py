#!/usr/bin/env python3
"""Runs the built broker with caps and covers, at its limits and on older data."""
from harness import ORDER, Broker, Client, run, run_alone, run_script, subscriber


async def crowd_of_importers(broker, shop, clients):
    """Returns bolt's clients, each of which is due 64 copies of each of the shop's orders."""
    login = await broker.add_tenant("bolt", 0)
    crowd = [await subscriber(login, ">") for _ in range(clients)]
    await shop.expect("EXPORT bolt o")
    for name in ["o"] + [f"n{n}" for n in range(1, 64)]:
        await crowd[0].expect(f"IMPORT shop o {name}")
    return crowd


async def expect_copies_and_one_gap(crowd, copies):
    for client in crowd:
        assert await client.replies.get() == "GAP shop"
        await client.expect("PING")
        assert len(client.messages) == copies


async def greedy_partner(broker):
    """Uncapped, this partner would spend the shop's allowance in 31 orders."""
    login = await broker.add_tenant("shop", 100_000)
    shop, own = await Client.open(login), await subscriber(login, "o")
    crowd = await crowd_of_importers(broker, shop, 50)
    await shop.expect("CAP bolt 10000", "OK 10000")

    assert await shop.ask_all([ORDER] * 1_000) == ["OK 3201"] * 3 + ["OK 1"] * 997
    await expect_copies_and_one_gap(crowd, 192)
    await own.wait_for_messages(1_000)
    usage = ["allowance 100000", "used 10600", "held 0", "to bolt 9600", "to shop 1000"]
    assert await shop.listing("USAGE") == usage


async def widest_publish(broker):
    """The most copies for one partner go under the cap, then under the cover, and then not at all."""
    shop = await Client.open(await broker.add_tenant("shop", 64_000))
    crowd = await crowd_of_importers(broker, shop, 1_000)
    await broker.operator.expect("ALLOW bolt 1000000", "OK 1000000")
    await shop.expect("CAP bolt 127999", "OK 127999")
    await crowd[0].expect("COVER shop 127999", "OK 127999")

    assert await shop.ask_all([ORDER] * 4) == ["OK 64000", "OK 64000", "OK 0", "OK 0"]
    await expect_copies_and_one_gap(crowd, 128)
    assert await shop.listing("BUDGETS") == ["cap bolt 127999 64000"]
    assert await crowd[0].listing("BUDGETS") == ["cover shop 127999 64000"]


async def older_data(broker):
    """The last broker without budgets wrote this data, as the shop sent bolt five orders."""
    shop, bolt = await broker.sign_in("shop"), await broker.sign_in("bolt")
    assert await shop.listing("USAGE") == ["allowance 100", "used 5", "held 0", "to bolt 5"]
    await shop.expect("CAP bolt 0", "OK 5")
    await bolt.expect("COVER shop 3", "OK 3")
    await bolt.expect("SUB o")
    await shop.expect(ORDER, "OK 1")
    await bolt.wait_for_messages(1)
    await shop.expect("UNEXPORT bolt o")
    await shop.expect(ORDER, "OK 0")
    await bolt.expect("PING")

    await broker.kill_and_restart()
    assert await (await broker.sign_in("shop")).listing("BUDGETS") == ["cap bolt 5 5"]
    assert await (await broker.sign_in("bolt")).listing("BUDGETS") == ["cover shop 3 1"]
    await broker.stop()


async def main():
    await run_alone("4G", greedy_partner)
    await run_alone("4G", widest_publish)
    await run(older_data, await Broker.start_on_older_data("before_budgets"))


run_script(main)
