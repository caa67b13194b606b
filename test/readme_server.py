#!/usr/bin/env python3
# Builds the server in README.md as it tells a user to, and sends it requests.

import http.client
import os
import re
import subprocess
import tempfile
from pathlib import Path

PACKAGE = Path.cwd()
PROTECTED = "Path=/; SameSite=Lax; Secure; HttpOnly"
DELETED = f"Max-Age=0; Expires=Thu, 01 Jan 1970 00:00:00 GMT; {PROTECTED}"


def documented_server():
    samples = re.findall(r"```stet\n(.*?)```", (PACKAGE / "README.md").read_text(), re.DOTALL)
    servers = [sample for sample in samples if "http.serve" in sample]
    assert len(servers) == 1, f"README.md shows {len(servers)} servers"
    return servers[0]


def build(source, folder):
    subprocess.run(["stet", "new", "shop", "server", "empty"], cwd=folder, check=True)
    project = Path(folder, "shop")
    subprocess.run(["stet", "add", PACKAGE, "local/cookieheaders"], cwd=project, check=True)
    (project / "src/main.stet").write_text(source)

    # Nothing has been granted to the package, so this fails if it needs a permission.
    subprocess.run(["stet", "build"], cwd=project, check=True)
    return project / "tmp/main"


def send(port, method, headers, body=None):
    """Returns the response's status, Set-Cookie headers and body."""
    connection = http.client.HTTPConnection("127.0.0.1", port, timeout=30)
    connection.request(method, "/cart", body, headers)
    response = connection.getresponse()
    return response.status, response.headers.get_all("set-cookie", []), response.read().decode()


def expect(actual, expected):
    assert actual == expected, f"got {actual}, and expected {expected}"


def check_routes(port):
    expect(
        send(port, "POST", {"Cookie": "cart=^2^0123456789abcdef; cart.1=aa"}, "tea"),
        (204, [f"cart=tea; {PROTECTED}", f"cart.1=; {DELETED}", f"cart.2=; {DELETED}"], ""),
    )
    expect(send(port, "GET", {"Cookie": "cart=tea"}), (200, [], "tea"))
    expect(send(port, "GET", {})[0], 404)

    # Someone else's cookie that isn't UTF-8 doesn't hide the cart.
    expect(send(port, "GET", {"Cookie": b"other=\xff; cart=tea"}), (200, [], "tea"))

    # A split value goes out and comes back, and one that's over the budget is refused.
    _, lines, _ = send(port, "POST", {}, "x" * 7000)
    pairs = [line.split(";")[0] for line in lines]
    expect(len(pairs), 3)
    expect(send(port, "GET", {"Cookie": "; ".join(pairs)}), (200, [], "x" * 7000))
    expect(send(port, "POST", {}, "x" * 8000)[:2], (400, []))

    # The opt-outs still don't let another site's page write.
    expect(send(port, "POST", {"Origin": "https://evil.example"}, "tea")[:2], (403, []))


with tempfile.TemporaryDirectory() as folder:
    program = build(documented_server(), folder)
    settings = {**os.environ, "PORT": "0"}  # It picks a free port, and prints "ready PORT".
    with subprocess.Popen([program], cwd=folder, env=settings, stdout=subprocess.PIPE) as server:
        try:
            check_routes(int(server.stdout.readline().split()[1]))
        finally:
            server.kill()
