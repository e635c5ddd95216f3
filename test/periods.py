#!/usr/bin/env python3
"""Runs the built broker with renewals under load, with many partners and on older data."""
import asyncio
import time

from harness import ORDER, Broker, Client, publication, run, run_alone, run_script, subscriber


def counts(statement):
    return {label: int(count) for label, count in (line.rsplit(" ", 1) for line in statement)}


async def renewals_under_load(broker):
    """Twenty renewals among 20,000 publishes bill each copy once."""
    login = await broker.add_tenant("shop", 100_000)
    shop, own = await Client.open(login), await subscriber(login, "o")
    bills = []
    for _ in range(20):
        publishes = asyncio.create_task(shop.ask_all([ORDER] * 1_000))
        await own.wait_for_messages(len(bills) * 1_000 + 1)
        bills.append(counts(await broker.operator.listing("RENEW shop 100000")))
        assert set(await publishes) == {"OK 1"}
    await own.wait_for_messages(20_000)

    billed = 0
    for period in bills + [counts(await broker.operator.listing("USAGE shop"))]:
        assert period.get("earlier", 0) == billed and period.get("to shop", 0) == period["used"]
        billed += period["used"]
    assert billed == len(own.messages) == 20_000


async def many_partners(broker, count):
    """The shop pays for a copy to each partner and one from it, and they have the longest names."""
    login = await broker.add_tenant("shop", 2 * count)
    shop = await subscriber(login, "back")
    names = [f"{n:032}" for n in range(count)]
    for start in range(0, count, 500):
        group = names[start:start + 500]
        partners = [await subscriber(await broker.add_tenant(name, 0), "o") for name in group]
        terms = [term for name in group for term in [f"EXPORT {name} o", f"IMPORT {name} p back"]]
        covers = [f"COVER {name} 1" for name in group]
        assert set(await shop.ask_all(terms + covers)) == {"OK", "OK 1"}
        requests = ["IMPORT shop o o", "EXPORT shop p", "CAP shop 0", publication("p", b"x")]
        for replies in await asyncio.gather(*(partner.ask_all(requests) for partner in partners)):
            assert replies == ["OK", "OK", "OK 0", "OK 1"], replies
        await shop.expect(ORDER, f"OK {len(group)}")
        for partner in partners:
            await partner.wait_for_messages(1)
            partner.writer.close()
        assert set(await shop.ask_all([f"UN{term}" for term in terms])) == {"OK"}
    await shop.wait_for_messages(count)

    started = time.monotonic()
    bill = await broker.operator.listing("RENEW shop 1")
    print(f"a bill of {len(bill)} lines: {time.monotonic() - started:.2f} s")
    lines = [f"{word} {name} 1" for word in ["to", "from"] for name in names]
    assert bill == [f"allowance {2 * count}", f"used {2 * count}", "held 0"] + lines
    assert await broker.operator.listing("BILL shop") == bill
    assert await shop.listing("USAGE") == ["allowance 1", "used 0", "held 0", f"earlier {2 * count}"]


async def killed_amid_renewals(broker):
    """After each crash, BILL is the last listing that the operator got, or the one after it."""
    login = await broker.add_tenant("shop", 1)
    for delay in [0.05, 0.11, 0.17, 0.23, 0.29, 0.35]:
        shop, bills = await subscriber(login, "o"), []

        async def order_and_renew():
            while True:
                await shop.expect(ORDER, "OK 1")
                await shop.wait_for_messages(len(bills) + 1)
                bills.append(await broker.operator.listing("RENEW shop 1"))

        await broker.operator.listing("RENEW shop 1")
        work = asyncio.create_task(order_and_renew())
        while not bills:
            await asyncio.sleep(0.01)
        await asyncio.sleep(delay)
        work.cancel()
        await broker.kill_and_restart()

        bill, last = counts(await broker.operator.listing("BILL shop")), counts(bills[-1])
        assert bill in [last, {**last, "earlier": last.get("earlier", 0) + 1}], (bill, last)
        usage = counts(await broker.operator.listing("USAGE shop"))
        assert bill["used"] + bill.get("earlier", 0) == usage["earlier"]
    await broker.stop()


async def older_data(broker):
    """The last broker without periods wrote this data. The shop had sent itself three orders, and
    cog had sent bolt four, of which two were past its cap."""
    for request, bill in [
        ("RENEW shop 4", ["allowance 5", "used 3", "held 0", "to shop 3"]),
        ("RENEW cog 4", ["allowance 100", "used 2", "held 0", "to bolt 2"]),
        ("RENEW bolt 4", ["allowance 100", "used 2", "held 0", "from cog 2"]),
    ]:
        assert await broker.operator.listing(request) == bill
    shop = await broker.sign_in("shop")
    await shop.expect("SUB o")
    await shop.expect(ORDER, "OK 1")
    await shop.wait_for_messages(1)

    await broker.kill_and_restart()
    usage = ["allowance 4", "used 1", "held 0", "to shop 1", "earlier 3"]
    assert await broker.operator.listing("USAGE shop") == usage
    for tenant, budget in [("cog", "cap bolt 2 2"), ("bolt", "cover cog 3 2")]:
        client = await broker.sign_in(tenant)
        assert await client.listing("USAGE") == ["allowance 4", "used 0", "held 0", "earlier 2"]
        assert await client.listing("BUDGETS") == [budget]
    await broker.stop()


async def renewed_without_bills(broker):
    """The last broker without BILL wrote this data. It renewed the shop after three orders, and
    one more followed."""
    usage = ["allowance 4", "used 1", "held 0", "to shop 1", "earlier 3"]
    assert await broker.operator.listing("USAGE shop") == usage
    await broker.operator.expect("BILL shop", "ERR missing")
    for request in ["RENEW shop 0", "BILL shop"]:
        assert await broker.operator.listing(request) == usage
    await broker.stop()


async def main():
    await run_alone("4G", renewals_under_load)
    await run_alone("4G", many_partners, 2_000)
    await run(killed_amid_renewals, await Broker.start("crashes"))
    await run(older_data, await Broker.start_on_older_data("before_periods"))
    await run(renewed_without_bills, await Broker.start_on_older_data("before_bills"))


run_script(main)
