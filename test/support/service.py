"""A fake service for the scripts, on the loopback address.

It's given a behavior, which is an async function of an Attempt that returns an Ending.
"""
import asyncio
import contextlib
import dataclasses
import enum
import itertools
import os
import select
import socket
import ssl
import struct
import subprocess
import threading
import time

OK = b"HTTP/1.1 200 OK\r\ncontent-length: 2\r\n\r\nok"

_certificate_numbers = itertools.count()


def response(status, size, sent=None, headers=()):
    """A response that announces a body of this size, with all of it or just the bytes `sent`."""
    lines = [f"HTTP/1.1 {status} X", f"content-length: {size}", *headers, "", ""]
    return "\r\n".join(lines).encode() + bytes(size if sent is None else sent)


def chunked(status, body):
    return f"HTTP/1.1 {status} X\r\ntransfer-encoding: chunked\r\n\r\n{body}".encode()


def padding(count):
    return [f"x-{number}: y" for number in range(count)]


class Ending(enum.Enum):
    """What the service does with a connection once it has sent its bytes."""
    KEEP_OPEN = enum.auto()
    CLOSE = enum.auto()
    CLOSE_WITHOUT_CLOSING_TLS = enum.auto()
    RESET = enum.auto()


@dataclasses.dataclass
class Attempt:
    number: int
    arrivals: list  # all that the service has had, including this one
    reader: asyncio.StreamReader
    writer: asyncio.StreamWriter

    def earlier(self):
        """Returns how many attempts at the same request came before this one."""
        return sum(seen == self.number for seen, _ in self.arrivals) - 1


def _sending(choose, ending):
    assert isinstance(ending, Ending), ending

    async def behave(attempt):
        attempt.writer.write(choose(attempt))
        return ending
    return behave


def always(sent, ending=Ending.KEEP_OPEN):
    return _sending(lambda _: sent, ending)


def by_number(script, ending=Ending.KEEP_OPEN):
    """The script has the bytes for each request."""
    return _sending(lambda attempt: script[attempt.number], ending)


def by_attempt(script, ending=Ending.KEEP_OPEN):
    """The script has a list for each request, with the bytes for each attempt at it."""
    return _sending(lambda attempt: script[attempt.number][attempt.earlier()], ending)


async def stalling(attempt):
    await attempt.reader.read()
    return Ending.CLOSE


async def hanging_up_once(attempt):
    if attempt.earlier() == 0:
        return Ending.CLOSE
    attempt.writer.write(OK)
    return Ending.KEEP_OPEN


def in_batches(size):
    """Answers no request until all of its batch have come."""
    async def behave(attempt):
        while len(attempt.arrivals) < (attempt.number // size + 1) * size:
            await asyncio.sleep(0.005)
        attempt.writer.write(OK)
        return Ending.KEEP_OPEN
    return behave


def megabytes(size, status):
    async def behave(attempt):
        attempt.writer.write(response(status, size << 20, sent=0))
        for _ in range(size):
            attempt.writer.write(bytes(1 << 20))
            await attempt.writer.drain()
        return Ending.KEEP_OPEN
    return behave


class Service:
    def __init__(self, behavior=always(OK), tls=None):
        self.behavior = behavior
        self.arrivals = []  # (request number, time)
        self.connections = 0
        self.loop = asyncio.new_event_loop()
        server = self.loop.run_until_complete(
            asyncio.start_server(self._serve, "127.0.0.1", 0, backlog=4096, ssl=tls))
        self.listener = server.sockets[0]
        self.port = self.listener.getsockname()[1]
        self.url = f"{'https' if tls else 'http'}://127.0.0.1:{self.port}/work"
        threading.Thread(target=self.loop.run_forever, daemon=True).start()

    @contextlib.contextmanager
    def frozen(self):
        """Accepts and answers nothing until the block ends."""
        has_frozen, may_thaw = threading.Event(), threading.Event()
        self.loop.call_soon_threadsafe(lambda: (has_frozen.set(), may_thaw.wait()))
        has_frozen.wait()
        try:
            yield
        finally:
            may_thaw.set()

    def wait_for_a_caller(self):
        """Waits, while it's frozen, until there's a connection to accept."""
        assert select.select([self.listener], [], [], 20)[0]

    def wait_for_arrivals(self, count):
        give_up = time.monotonic() + 20
        while len(self.arrivals) < count:
            assert time.monotonic() < give_up
            time.sleep(0.005)

    async def _serve(self, reader, writer):
        self.connections += 1
        with contextlib.suppress(asyncio.IncompleteReadError, ConnectionError):
            while (ending := await self._answer(reader, writer)) is Ending.KEEP_OPEN:
                await writer.drain()
            await _end(ending, reader, writer)
        writer.close()

    async def _answer(self, reader, writer):
        head = (await reader.readuntil(b"\r\n\r\n")).decode()
        number = int(head.split("x-request-number: ")[1].split()[0])
        self.arrivals.append((number, time.monotonic()))
        assert head.startswith("GET /work "), head
        return await self.behavior(Attempt(number, self.arrivals, reader, writer))


async def _end(ending, reader, writer):
    connection = writer.get_extra_info("socket")
    match ending:
        case Ending.CLOSE:
            writer.close()
        case Ending.CLOSE_WITHOUT_CLOSING_TLS:
            connection.shutdown(socket.SHUT_WR)
            await reader.read()
        case Ending.RESET:
            connection.setsockopt(socket.SOL_SOCKET, socket.SO_LINGER, struct.pack("ii", 1, 0))
            writer.transport.abort()
        case _:
            raise ValueError(f"no such ending: {ending!r}")


def https_service(behavior=always(OK), address="127.0.0.1", is_trusted=True):
    """Makes a certificate for the address. If it's trusted, it takes the place of the last such."""
    name = f"service-{next(_certificate_numbers)}"
    subprocess.run(
        ["openssl", "req", "-x509", "-newkey", "ec", "-pkeyopt", "ec_paramgen_curve:P-256",
         "-nodes", "-keyout", f"{name}.key", "-out", f"{name}.pem", "-subj", f"/CN={name}",
         "-days", "2", "-addext", f"subjectAltName=IP:{address},DNS:localhost",
         "-addext", "basicConstraints=critical,CA:FALSE"],
        check=True, capture_output=True)
    if is_trusted:
        os.environ["SSL_CERT_FILE"] = os.path.abspath(f"{name}.pem")
    tls = ssl.SSLContext(ssl.PROTOCOL_TLS_SERVER)
    tls.load_cert_chain(f"{name}.pem", f"{name}.key")
    return Service(behavior, tls)
