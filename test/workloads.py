"""The ways in which the scripts make a tenant large or slow, or fill the broker's memory."""
import asyncio
import itertools

from harness import Client


async def add_tenants(broker, names):
    assert set(await broker.operator.ask_all([f"TENANT {name}" for name in names])) == {"OK"}
    return names


async def lengthen_agreements(broker, client, terms):
    """Gives the client's tenant that many of the longest exports, and as many imports."""
    partners = await add_tenants(broker, [f"{n:032}" for n in range((terms + 63) // 64)])
    requests = []
    for n in range(terms):
        partner, words = partners[n // 64], ".".join([f"{n:015}"] * 16)
        requests += [f"EXPORT {partner} {words}", f"IMPORT {partner} {words} {words}"]
    assert set(await client.ask_all(requests)) == {"OK"}


async def lengthen_budgets(broker, client, partners):
    """Gives the client's tenant a cap and a cover for each of that many partners."""
    names = await add_tenants(broker, [f"p{n:031}" for n in range(partners)])
    await client.ask_all([f"{word} {name} {10**18}" for name in names for word in ["CAP", "COVER"]])


async def slow_down_budgets(broker, client):
    """Makes the tenant's BUDGETS slow but empty, so that no limit on memory holds it back."""
    names = await add_tenants(broker, [f"p{n:031}" for n in range(10_000)])
    assert set(await client.ask_all([f"COVER {name} 0" for name in names])) == {"OK 0"}


async def slow_down_publishes(broker, client, tenant, topic, imports):
    """Makes each publish to the topic by the client's tenant try 9,000 patterns on that many names.
    Returns the client of the new partner that has them."""
    partner = await Client.open(await broker.add_tenant(f"partner-{topic}", 0))
    await client.expect(f"EXPORT partner-{topic} {topic}")
    terms = [f"IMPORT {tenant} > n{n}.>" for n in range(imports)]
    patterns = [f"SUB *.never{n}" for n in range(9_000)] + [f"SUB *.{topic}"]
    assert set(await partner.ask_all(terms + patterns)) == {"OK"}
    return partner


class Hoard:
    """Tenants that fill the broker's memory with subscriptions, each within its quota."""

    @classmethod
    async def join(cls, broker, tenants):
        self = cls()
        logins = [await broker.add_tenant(f"hoard{n}", 0) for n in range(tenants)]
        self.clients = [await Client.open(login) for login in logins]
        self.patterns = (f"{n}." + ".".join(["p" * 15] * 15) for n in itertools.count())
        return self

    async def fill(self):
        """The memory's use wavers near the limit, so they go on until it's refused them many times."""
        refusals = 0
        while refusals < 1_000:
            asked = [c.ask_all([f"SUB {next(self.patterns)}" for _ in range(10)]) for c in self.clients]
            for reply in itertools.chain(*await asyncio.gather(*asked)):
                assert reply in ["OK", "ERR unavailable"], reply
                refusals = 0 if reply == "OK" else refusals + 1
