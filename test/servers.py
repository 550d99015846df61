"""Stand-ins for the two servers. To try the program on a sample market:

    python3 test/servers.py PROGRAM --budget 350 --questions 20
"""
import contextlib
import functools
import http.server
import json
import os
import socket
import ssl
import struct
import subprocess
import sys
import tempfile
import threading


def readers(first, last):
    """Returns an audience, which has one bit for each person."""
    return (1 << last + 1) - (1 << first)


def headcount(audience):
    return bin(audience).count("1")


# A market gives each outlet's price, in whole dollars, and its audience.
SAMPLE = {
    "Daily": (100, readers(1, 1000)),
    "Evening": (100, readers(101, 1050)),
    "Garden": (50, readers(2001, 2300)),
    "Motor": (100, readers(2201, 2600)),
    "Puzzle": (40, readers(991, 1010)),
}


@functools.cache
def certificate():
    """Returns a temporary file that has a key and a certificate for 127.0.0.1."""
    request = "req -x509 -newkey rsa:2048 -nodes -keyout - -subj /CN=127.0.0.1 -addext subjectAltName=IP:127.0.0.1"
    file = tempfile.NamedTemporaryFile()
    subprocess.run(["openssl", *request.split()], stdout=file, stderr=subprocess.DEVNULL, check=True)
    return file


def close_plainly(connection):
    """Over https, this sends no close_notify."""
    connection.shutdown(socket.SHUT_WR)


def close_with_notify(connection):
    connection.unwrap()


def reset(connection):
    connection.setsockopt(socket.SOL_SOCKET, socket.SO_LINGER, struct.pack("ii", 1, 0))
    os.close(connection.detach())


def run(
    command,
    market,
    hang_up_on=(),
    cut_short_on=(),
    states_length=True,
    before_reply=None,
    https=False,
    raw_replies={},
    close=close_plainly,
    **options,
):
    """Runs the command against the market, and returns its result and the questions charged for.

    The questions whose numbers are in `hang_up_on` are charged for, but get no reply. Those in
    `cut_short_on` get a 200 whose body breaks off. Without `states_length`, a reply ends when its
    connection closes, which with `https` is without TLS's close_notify. `before_reply` is called
    with each question's number. A question whose number is in `raw_replies` gets those bytes, and
    then `close` is called with its connection.
    """
    charged = 0

    class Handler(http.server.BaseHTTPRequestHandler):
        protocol_version = "HTTP/1.1"
        disable_nagle_algorithm = True

        def do_GET(self):
            self.reply({"outlets": [{"name": name, "price": price} for name, (price, _) in market.items()]})

        def do_POST(self):
            nonlocal charged
            question = json.loads(self.rfile.read(int(self.headers["Content-Length"])))
            charged += 1
            if before_reply:
                before_reply(charged)
            if charged in hang_up_on:
                self.close_connection = True
                return
            if charged in raw_replies:
                self.close_connection = True
                with contextlib.suppress(OSError):  # The program may close first.
                    self.wfile.write(raw_replies[charged])
                    close(self.connection)
                return

            audience = 0
            for name in question["outlets"]:
                audience |= market[name][1]
            self.reply({"edition": "2026-fall", "people": headcount(audience)}, charged in cut_short_on)

        def reply(self, value, cut_short=False):
            body = json.dumps(value).encode()
            self.send_response(200)
            if states_length:
                self.send_header("Content-Length", str(len(body)))
            self.end_headers()
            self.wfile.write(body[:-2] if cut_short else body)
            self.close_connection = cut_short or not states_length

        def log_message(self, *_):
            pass

    with http.server.ThreadingHTTPServer(("127.0.0.1", 0), Handler) as server:
        url = f"{'https' if https else 'http'}://127.0.0.1:{server.server_port}"
        settings = {"PRICES_URL": url, "AUDIENCE_URL": url, "AUDIENCE_TOKEN": "placeholder-token"}
        if https:
            settings["SSL_CERT_FILE"] = certificate().name
            context = ssl.SSLContext(ssl.PROTOCOL_TLS_SERVER)
            context.load_cert_chain(certificate().name)
            server.socket = context.wrap_socket(server.socket, server_side=True)
        threading.Thread(target=server.serve_forever, args=[0.05], daemon=True).start()
        result = subprocess.run(command, env={**os.environ, **settings}, text=True, **options)
        server.shutdown()
    return result, charged


if __name__ == "__main__":
    sys.exit(run(sys.argv[1:], SAMPLE)[0].returncode)
