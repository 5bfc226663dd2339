"""A fake service for the scripts, on the loopback address. The path says how it behaves."""
import asyncio
import contextlib
import os
import select
import socket
import ssl
import struct
import subprocess
import threading
import time

OK = b"HTTP/1.1 200 OK\r\ncontent-length: 2\r\n\r\nok"


def response(status, size, sent=None, headers=()):
    """A response that announces a body of this size, with all of it or just the bytes `sent`."""
    lines = [f"HTTP/1.1 {status} X", f"content-length: {size}", *headers, "", ""]
    return "\r\n".join(lines).encode() + bytes(size if sent is None else sent)


def chunked(status, body):
    return f"HTTP/1.1 {status} X\r\ntransfer-encoding: chunked\r\n\r\n{body}".encode()


def padding(count):
    return [f"x-{number}: y" for number in range(count)]


class Service:
    def __init__(self, tls=None, script=()):
        self.script = script  # what /script sends to each request in turn, before it goes quiet
        self.arrivals = []  # (request number, time)
        self.connections = 0
        self.loop = asyncio.new_event_loop()
        server = self.loop.run_until_complete(
            asyncio.start_server(self.serve, "127.0.0.1", 0, backlog=4096, ssl=tls))
        self.listener = server.sockets[0]
        self.port = self.listener.getsockname()[1]
        self.url = f"{'https' if tls else 'http'}://127.0.0.1:{self.port}"
        threading.Thread(target=self.loop.run_forever, daemon=True).start()

    @contextlib.contextmanager
    def frozen(self):
        """Accepts and answers nothing until the block ends."""
        has_frozen, may_thaw = threading.Event(), threading.Event()
        self.loop.call_soon_threadsafe(lambda: (has_frozen.set(), may_thaw.wait()))
        has_frozen.wait()
        try:
            yield
        finally:
            may_thaw.set()

    def wait_for_a_caller(self):
        """Waits, while it's frozen, until there's a connection to accept."""
        assert select.select([self.listener], [], [], 20)[0]

    def wait_for_arrivals(self, count):
        give_up = time.monotonic() + 20
        while len(self.arrivals) < count:
            assert time.monotonic() < give_up
            time.sleep(0.005)

    async def serve(self, reader, writer):
        self.connections += 1
        try:
            while await self.answer(reader, writer):
                await writer.drain()
        except (asyncio.IncompleteReadError, ConnectionError):
            pass
        writer.close()

    async def answer(self, reader, writer):
        """Handles one request, and returns whether to keep the connection."""
        head = (await reader.readuntil(b"\r\n\r\n")).decode()
        number = int(head.split("x-request-number: ")[1].split()[0])
        self.arrivals.append((number, time.monotonic()))
        match head.split()[1].split("/")[1:]:
            case ["ok"]:
                writer.write(OK)
            case ["hangs-up-once"]:
                if sum(seen == number for seen, _ in self.arrivals) == 1:
                    return False
                writer.write(OK)
            case ["garbage"]:
                writer.write(b"this isn't HTTP\r\n\r\n")
                return False
            case ["stall"]:
                await reader.read()
                return False
            case ["script"]:
                writer.write(self.script[number])
            case ["script-and-hang-up"]:
                writer.write(self.script[number])
                return False
            case ["turns", ending]:  # The script has a list for each request, by its attempts.
                attempts = sum(seen == number for seen, _ in self.arrivals)
                writer.write(self.script[number][attempts - 1])
                connection = writer.get_extra_info("socket")
                if ending == "without-closing-tls":
                    connection.shutdown(socket.SHUT_WR)
                    await reader.read()
                elif ending == "resetting":
                    connection.setsockopt(socket.SOL_SOCKET, socket.SO_LINGER, struct.pack("ii", 1, 0))
                    writer.transport.abort()
                return False
            case ["in-batches", size]:
                while len(self.arrivals) < (number // int(size) + 1) * int(size):
                    await asyncio.sleep(0.005)
                writer.write(OK)
            case ["broken", status]:
                writer.write(b"HTTP/1.1 %s X\r\ncontent-length: 99\r\n\r\nhalf" % status.encode())
                return False
            case ["broken-chunk", status]:
                writer.write(chunked(status, "9\r\nhalf"))
                return False
            case ["unsized"]:
                writer.write(b"HTTP/1.0 200 OK\r\n\r\nok")
                return False
            case ["megabytes", size, status]:
                writer.write(f"HTTP/1.1 {status} X\r\ncontent-length: {int(size) << 20}\r\n\r\n".encode())
                for _ in range(int(size)):
                    writer.write(bytes(1 << 20))
                    await writer.drain()
        return True


def service_with_certificate(name, address="127.0.0.1"):
    subprocess.run(
        ["openssl", "req", "-x509", "-newkey", "ec", "-pkeyopt", "ec_paramgen_curve:P-256",
         "-nodes", "-keyout", f"{name}.key", "-out", f"{name}.pem", "-subj", f"/CN={name}",
         "-days", "2", "-addext", f"subjectAltName=IP:{address},DNS:localhost",
         "-addext", "basicConstraints=critical,CA:FALSE"],
        check=True, capture_output=True)
    tls = ssl.SSLContext(ssl.PROTOCOL_TLS_SERVER)
    tls.load_cert_chain(f"{name}.pem", f"{name}.key")
    return Service(tls)


def trust_only(name):
    os.environ["SSL_CERT_FILE"] = os.path.abspath(f"{name}.pem")
