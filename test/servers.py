"""Stand-ins for the two servers. To try the program on a sample market:

    python3 test/servers.py PROGRAM --budget 350 --questions 20
"""
import contextlib
import functools
import http.server
import json
import os
import socket
import ssl
import struct
import subprocess
import sys
import tempfile
import threading
import time


def readers(first, last):
    """Returns an audience, which has one bit for each person."""
    return (1 << last + 1) - (1 << first)


def headcount(audience):
    return bin(audience).count("1")


# A market gives each outlet's price, in whole dollars, and its audience.
SAMPLE = {
    "Daily": (100, readers(1, 1000)),
    "Evening": (100, readers(101, 1050)),
    "Garden": (50, readers(2001, 2300)),
    "Motor": (100, readers(2201, 2600)),
    "Puzzle": (40, readers(991, 1010)),
}


@functools.cache
def certificate():
    """Returns a temporary file that has a key and a certificate for 127.0.0.1."""
    request = "req -x509 -newkey rsa:2048 -nodes -keyout - -subj /CN=127.0.0.1 -addext subjectAltName=IP:127.0.0.1"
    file = tempfile.NamedTemporaryFile()
    subprocess.run(["openssl", *request.split()], stdout=file, stderr=subprocess.DEVNULL, check=True)
    return file


def close_plainly(connection):
    """Over https, this sends no close_notify."""
    connection.shutdown(socket.SHUT_WR)


def close_with_notify(connection):
    connection.unwrap()


def reset(connection):
    connection.setsockopt(socket.SOL_SOCKET, socket.SO_LINGER, struct.pack("ii", 1, 0))
    os.close(connection.detach())


# A reply is a function that's given the connection and the true JSON, and sends what it likes. It
# returns one of the three ways above to close the connection, or None to keep it open.
def send_ok(connection, headers, body):
    connection.sendall(b"HTTP/1.1 200 OK\r\n%s\r\n" % headers)
    connection.sendall(body)


def whole(connection, body):
    send_ok(connection, b"Content-Length: %d\r\n" % len(body), body)


def cut_short(connection, body):
    send_ok(connection, b"Content-Length: %d\r\n" % len(body), body[:-2])
    return close_plainly


def with_no_length(connection, body):
    send_ok(connection, b"", body)
    return close_plainly


def cut_short_with_no_length(connection, body):
    return with_no_length(connection, body[:-2])


def byte_by_byte(connection, body):
    send_ok(connection, b"Transfer-Encoding: chunked\r\n", b"")
    for byte in body:
        connection.sendall(b"1\r\n%c\r\n" % byte)
        time.sleep(0.002)
    connection.sendall(b"0\r\n\r\n")


def hang_up(_connection, _body):
    return close_plainly


def raw(data, close=close_plainly):
    """Returns a reply that's just these bytes."""

    def reply(connection, _body):
        connection.sendall(data)
        return close

    return reply


def preceded_by(action, reply):
    def act_and_reply(connection, body):
        action()
        return reply(connection, body)

    return act_and_reply


def run(command, market, replies={}, otherwise=whole, https=False, **options):
    """Runs the command against the market, and returns its result and the questions charged for.

    `replies` has the reply to some questions, by their numbers from 1. The rest, and the request for
    the prices, get `otherwise`. Any other options are for `subprocess.run`.
    """
    charged = 0

    class Handler(http.server.BaseHTTPRequestHandler):
        protocol_version = "HTTP/1.1"
        disable_nagle_algorithm = True

        def do_GET(self):
            outlets = [{"name": name, "price": price} for name, (price, _) in market.items()]
            self.respond(otherwise, {"outlets": outlets})

        def do_POST(self):
            nonlocal charged
            question = json.loads(self.rfile.read(int(self.headers["Content-Length"])))
            charged += 1
            audience = 0
            for name in question["outlets"]:
                audience |= market[name][1]
            self.respond(replies.get(charged, otherwise), {"edition": "2026-fall", "people": headcount(audience)})

        def respond(self, reply, value):
            self.close_connection = True
            with contextlib.suppress(OSError):  # The program may close first.
                if close := reply(self.connection, json.dumps(value).encode()):
                    close(self.connection)
                else:
                    self.close_connection = False

        def log_message(self, *_):
            pass

    with http.server.ThreadingHTTPServer(("127.0.0.1", 0), Handler) as server:
        url = f"{'https' if https else 'http'}://127.0.0.1:{server.server_port}"
        settings = {"PRICES_URL": url, "AUDIENCE_URL": url, "AUDIENCE_TOKEN": "placeholder-token"}
        if https:
            settings["SSL_CERT_FILE"] = certificate().name
            context = ssl.SSLContext(ssl.PROTOCOL_TLS_SERVER)
            context.load_cert_chain(certificate().name)
            server.socket = context.wrap_socket(server.socket, server_side=True)
        threading.Thread(target=server.serve_forever, args=[0.05], daemon=True).start()
        result = subprocess.run(command, env={**os.environ, **settings}, text=True, **options)
        server.shutdown()
    return result, charged


if __name__ == "__main__":
    sys.exit(run(sys.argv[1:], SAMPLE)[0].returncode)
