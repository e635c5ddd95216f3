"""The built broker and its clients, for the scripts to use. workloads.py has what they load it with."""
import asyncio
import os
import pathlib
import resource
import secrets
import signal
import socket
import tempfile
import time
import zipfile

PORT = int(os.environ["PORT"])
OPERATOR_TOKEN = secrets.token_hex(16)
AMPLE = 10**9
HELLO, LARGE = b"hello", b"x" * 60_000

# Receive buffers that keep TCP from taking much off the broker's hands. The larger is for a client
# that will have megabytes to read when its stall is over.
TINY_BUFFER, SMALL_BUFFER = 4_096, 65_536

clients, processes = [], []


class Client:
    """One connection. It reads all the time, as a real client has to."""

    @classmethod
    async def connect(cls, receive_buffer=None):
        self = cls()
        connection = socket.socket()
        if receive_buffer:
            connection.setsockopt(socket.SOL_SOCKET, socket.SO_RCVBUF, receive_buffer)
        connection.setsockopt(socket.IPPROTO_TCP, socket.TCP_NODELAY, 1)
        connection.setblocking(False)
        await asyncio.get_running_loop().sock_connect(connection, ("127.0.0.1", PORT))
        self.reader, self.writer = await asyncio.open_connection(sock=connection)
        self.replies, self.messages = asyncio.Queue(), []
        self.reading = asyncio.create_task(self.read())
        self.reading.add_done_callback(lambda _: self.replies.put_nowait("(disconnected)"))
        clients.append(self)  # asyncio itself doesn't keep a task alive.
        return self

    @classmethod
    async def open(cls, sign_in, expected="OK"):
        self = await cls.connect()
        await self.expect(sign_in, expected)
        return self

    async def read(self):
        while line := await self.reader.readline():
            words = line.decode().split()
            if words[0] == "MSG":
                payload = await self.reader.readexactly(int(words[3]) + 1)
                self.messages.append((words[2], self.keep(payload[:-1])))
            else:
                self.replies.put_nowait(" ".join(words))

    def keep(self, payload):
        """What `messages` holds of a payload. A check that gets gigabytes replaces this."""
        return payload

    async def ask_all(self, requests):
        self.writer.write(b"".join(r.encode() + b"\n" if isinstance(r, str) else r for r in requests))
        return [await self.replies.get() for _ in requests]

    async def ask(self, request):
        return (await self.ask_all([request]))[0]

    async def expect(self, request, expected="OK"):
        reply = await self.ask(request)
        assert reply == expected, (request[:60], reply)

    async def listing(self, request):
        count = int((await self.ask(request)).split()[1])
        return [await self.replies.get() for _ in range(count)]

    def stall(self):
        """Stops reading."""
        self.writer.transport.pause_reading()

    def read_again(self):
        self.writer.transport.resume_reading()

    def was_reset(self):
        return self.writer.get_extra_info("socket").getsockopt(socket.SOL_SOCKET, socket.SO_ERROR) != 0

    def hang_up(self):
        self.reading.cancel()
        self.writer.transport.abort()

    async def wait_for_messages(self, count):
        while len(self.messages) < count:
            assert not self.reading.done(), "the broker closed a subscriber's connection"
            await asyncio.sleep(0.005)


class Broker:
    @classmethod
    async def start(cls, folder="data", **settings):
        self = cls()
        self.folder, self.settings = folder, settings
        await self.launch()
        return self

    @classmethod
    async def start_empty(cls, memory):
        return await cls.start(tempfile.mkdtemp(dir="."), STET_MEMORY=memory)

    @classmethod
    async def start_on_older_data(cls, name):
        """Opens the data in test/NAME.zip."""
        zipfile.ZipFile(pathlib.Path(__file__).with_name(f"{name}.zip")).extractall(name)
        return await cls.start(name)

    async def launch(self):
        self.process = await asyncio.create_subprocess_exec(
            os.environ["PROGRAM"], "--listen", f"127.0.0.1:{PORT}", "--data", self.folder,
            env={**os.environ, "OPERATOR_TOKENS": f"root:{OPERATOR_TOKEN}", **self.settings},
            stdout=asyncio.subprocess.PIPE)
        processes.append(self.process)
        assert await self.process.stdout.readline(), "the broker didn't start"
        self.operator = await Client.open(f"OPERATOR {OPERATOR_TOKEN}")

    async def kill_and_restart(self):
        self.process.kill()
        hang_up_all()
        await self.process.wait()
        await self.launch()

    async def stop(self):
        self.process.send_signal(signal.SIGTERM)
        assert await self.process.wait() == 0

    async def add_tenant(self, name, allowance):
        """Returns the line that signs in to it."""
        await self.operator.expect(f"TENANT {name}")
        await self.operator.expect(f"ALLOW {name} {allowance}", f"OK {allowance}")
        return await self.new_login(name)

    async def new_login(self, name):
        """Replaces a tenant's key, and returns the line that signs in with the new one."""
        return f"LOGIN {name} " + (await self.operator.ask(f"KEY {name} main")).split()[1]

    async def sign_in(self, name):
        """Returns a client of a tenant whose secret isn't known."""
        return await Client.open(await self.new_login(name))

    async def total(self, name, kind):
        """Returns a tenant's `used` or `held`."""
        lines = await self.operator.listing(f"USAGE {name}")
        return int(dict(line.split() for line in lines[:3])[kind])


def publication(topic, payload):
    return b"PUB %s %d\n%s\n" % (topic.encode(), len(payload), payload)


ORDER = publication("o", b"x")


async def subscriber(login, *patterns, receive_buffer=None):
    client = await Client.connect(receive_buffer)
    assert set(await client.ask_all([login] + [f"SUB {p}" for p in patterns])) == {"OK"}
    return client


async def stalled_client(login, *patterns, receive_buffer=TINY_BUFFER):
    client = await subscriber(login, *patterns, receive_buffer=receive_buffer)
    client.stall()
    return client


def hang_up_all():
    """Closes every connection, so that no stalled client holds up a shutdown."""
    while clients:
        clients.pop().hang_up()


async def run_alone(memory, check, *arguments):
    """Runs a check on a broker of its own."""
    started = time.monotonic()
    broker = await Broker.start_empty(memory)
    await asyncio.wait_for(check(broker, *arguments), 120)
    hang_up_all()
    await broker.stop()
    print(check.__name__, *arguments, f"in {memory}: {time.monotonic() - started:.1f} s")


async def run(check, broker):
    started = time.monotonic()
    await asyncio.wait_for(check(broker), 120)
    print(f"{check.__name__}: {time.monotonic() - started:.1f} s")


def run_script(main):
    """Runs a script's checks, and leaves no broker behind."""
    async def run_and_clean_up():
        try:
            await main()
        finally:
            for process in processes:
                if process.returncode is None:
                    process.kill()
                    await process.wait()

    _, most_files = resource.getrlimit(resource.RLIMIT_NOFILE)
    resource.setrlimit(resource.RLIMIT_NOFILE, (min(most_files, 8_192), most_files))
    asyncio.run(run_and_clean_up())
