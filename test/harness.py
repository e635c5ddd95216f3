"""What the scripts share: the built broker, and its clients."""
import asyncio
import itertools
import os
import resource
import secrets
import signal
import socket
import tempfile
import time

PORT = int(os.environ["PORT"])
OPERATOR_TOKEN = secrets.token_hex(16)
AMPLE = 10**9
clients, processes = [], []


class Client:
    """One connection. It reads all the time, as a real client has to."""

    @classmethod
    async def connect(cls, receive_buffer=None):
        self = cls()
        connection = socket.socket()
        if receive_buffer:
            connection.setsockopt(socket.SOL_SOCKET, socket.SO_RCVBUF, receive_buffer)
        connection.setsockopt(socket.IPPROTO_TCP, socket.TCP_NODELAY, 1)
        connection.setblocking(False)
        await asyncio.get_running_loop().sock_connect(connection, ("127.0.0.1", PORT))
        self.reader, self.writer = await asyncio.open_connection(sock=connection)
        self.replies, self.messages = asyncio.Queue(), []
        self.reading = asyncio.create_task(self.read())
        self.reading.add_done_callback(lambda _: self.replies.put_nowait("(disconnected)"))
        clients.append(self)  # asyncio itself doesn't keep a task alive.
        return self

    @classmethod
    async def open(cls, sign_in, expected="OK"):
        self = await cls.connect()
        await self.expect(sign_in, expected)
        return self

    async def read(self):
        while line := await self.reader.readline():
            words = line.decode().split()
            if words[0] == "MSG":
                payload = await self.reader.readexactly(int(words[3]) + 1)
                self.messages.append((words[2], self.keep(payload[:-1])))
            else:
                self.replies.put_nowait(" ".join(words))

    def keep(self, payload):
        """What `messages` holds of a payload. A check that gets gigabytes replaces this."""
        return payload

    async def ask_all(self, requests):
        self.writer.write(b"".join(r.encode() + b"\n" if isinstance(r, str) else r for r in requests))
        return [await self.replies.get() for _ in requests]

    async def ask(self, request):
        return (await self.ask_all([request]))[0]

    async def expect(self, request, expected="OK"):
        reply = await self.ask(request)
        assert reply == expected, (request[:60], reply)

    async def listing(self, request):
        count = int((await self.ask(request)).split()[1])
        return [await self.replies.get() for _ in range(count)]

    def stall(self):
        """Stops reading, and keeps TCP from taking much off the broker's hands."""
        self.writer.get_extra_info("socket").setsockopt(socket.SOL_SOCKET, socket.SO_RCVBUF, 65_536)
        self.writer.transport.pause_reading()

    def read_again(self):
        self.writer.transport.resume_reading()

    def was_reset(self):
        return self.writer.get_extra_info("socket").getsockopt(socket.SOL_SOCKET, socket.SO_ERROR) != 0

    def hang_up(self):
        self.reading.cancel()
        self.writer.transport.abort()

    async def wait_for_messages(self, count):
        while len(self.messages) < count:
            assert not self.reading.done(), "the broker closed a subscriber's connection"
            await asyncio.sleep(0.005)


class Broker:
    @classmethod
    async def start(cls, folder="data", **settings):
        self = cls()
        self.process = await asyncio.create_subprocess_exec(
            os.environ["PROGRAM"], "--listen", f"127.0.0.1:{PORT}", "--data", folder,
            env={**os.environ, "OPERATOR_TOKENS": f"root:{OPERATOR_TOKEN}", **settings},
            stdout=asyncio.subprocess.PIPE)
        processes.append(self.process)
        assert await self.process.stdout.readline(), "the broker didn't start"
        self.operator = await Client.open(f"OPERATOR {OPERATOR_TOKEN}")
        return self

    @classmethod
    async def start_empty(cls, memory):
        return await cls.start(tempfile.mkdtemp(dir="."), STET_MEMORY=memory)

    async def stop(self):
        self.process.send_signal(signal.SIGTERM)
        assert await self.process.wait() == 0

    async def add_tenant(self, name, allowance):
        """Returns the line that signs in to it."""
        await self.operator.expect(f"TENANT {name}")
        await self.operator.expect(f"ALLOW {name} {allowance}", f"OK {allowance}")
        return f"LOGIN {name} " + (await self.operator.ask(f"KEY {name} main")).split()[1]

    async def total(self, name, kind):
        """Returns a tenant's `used` or `held`."""
        lines = await self.operator.listing(f"USAGE {name}")
        return int(dict(line.split() for line in lines[:3])[kind])


class Hoard:
    """Tenants that fill the broker's memory with subscriptions, each within its quota."""

    @classmethod
    async def join(cls, broker, tenants):
        self = cls()
        logins = [await broker.add_tenant(f"hoard{n}", 0) for n in range(tenants)]
        self.clients = [await Client.open(login) for login in logins]
        self.patterns = (f"{n}." + ".".join(["p" * 15] * 15) for n in itertools.count())
        return self

    async def fill(self):
        """The memory's use wavers near the limit, so they go on until it's refused them many times."""
        refusals = 0
        while refusals < 1_000:
            asked = [c.ask_all([f"SUB {next(self.patterns)}" for _ in range(10)]) for c in self.clients]
            for reply in itertools.chain(*await asyncio.gather(*asked)):
                assert reply in ["OK", "ERR unavailable"], reply
                refusals = 0 if reply == "OK" else refusals + 1


def publication(topic, payload):
    return b"PUB %s %d\n%s\n" % (topic.encode(), len(payload), payload)


async def subscriber(login, pattern):
    client = await Client.open(login)
    await client.expect(f"SUB {pattern}")
    return client


async def stalled_client(login, *patterns):
    """A client with a 4 KB receive buffer, which has stopped reading."""
    client = await Client.connect(receive_buffer=4_096)
    assert set(await client.ask_all([login] + [f"SUB {p}" for p in patterns])) == {"OK"}
    client.writer.transport.pause_reading()
    return client


def hang_up():
    """Closes every connection, so that no stalled client holds up a shutdown."""
    while clients:
        clients.pop().hang_up()


async def run_alone(memory, check, *arguments):
    """Runs a check on a broker of its own."""
    started = time.monotonic()
    broker = await Broker.start_empty(memory)
    await asyncio.wait_for(check(broker, *arguments), 120)
    hang_up()
    await broker.stop()
    print(check.__name__, *arguments, f"in {memory}: {time.monotonic() - started:.1f} s")


async def run(check, broker):
    started = time.monotonic()
    await asyncio.wait_for(check(broker), 120)
    print(f"{check.__name__}: {time.monotonic() - started:.1f} s")


def run_script(main):
    """Runs a script's checks, and leaves no broker behind."""
    async def run_and_clean_up():
        try:
            await main()
        finally:
            for process in processes:
                if process.returncode is None:
                    process.kill()
                    await process.wait()

    _, most_files = resource.getrlimit(resource.RLIMIT_NOFILE)
    resource.setrlimit(resource.RLIMIT_NOFILE, (min(most_files, 8_192), most_files))
    asyncio.run(run_and_clean_up())
