"""Starts the built server and talks to it. The test runner sets PROGRAM and PORT."""
import contextlib
import os
import socket
import subprocess
from concurrent.futures import ThreadPoolExecutor

PORT = int(os.environ["PORT"])
SERVICES = ["printer", "keys", "engraver", "warehouse"]
DELUXE = ("PLAN deluxe book by printer; code by keys; engrave by engraver after book; "
          "ship by warehouse after engrave,code irreversible")


def token_of(name):
    return f"{name}-0123456789abcdef"


def auth_line(name):
    return f"AUTH {'STAFF' if name == 'staff' else 'SERVICE'} {token_of(name)}"


@contextlib.contextmanager
def running_server(folder, max_files=None, services=SERVICES, staff_name="ann", **settings):
    env = dict(os.environ, **settings, STAFF_TOKENS=f"{staff_name}:{token_of('staff')}",
               SERVICE_TOKENS=",".join(f"{name}:{token_of(name)}" for name in services))
    command = [os.environ["PROGRAM"], "--listen", f"127.0.0.1:{PORT}", "--data", folder]
    if max_files:
        command = ["sh", "-c", f'ulimit -n {max_files} && exec "$@"', "sh", *command]
    with subprocess.Popen(command, env=env, stdout=subprocess.PIPE) as server:
        try:
            assert server.stdout.readline().startswith(b"listening on")
            yield server
        finally:
            server.kill()


class Client:
    def __init__(self, name=None):
        self.socket = socket.create_connection(("127.0.0.1", PORT), timeout=60)
        self.lines = self.socket.makefile(encoding="utf-8")
        if name:
            self.expect(auth_line(name), "OK")

    def ask(self, request):
        self.socket.sendall(request.encode() + b"\n")
        return self.lines.readline().rstrip("\n")

    def ask_for_lines(self, request):
        head = self.ask(request)
        return head, [self.lines.readline().rstrip("\n") for _ in range(int(head.split()[1]))]

    def ask_all(self, requests):
        self.socket.sendall("".join(f"{request}\n" for request in requests).encode())
        return [self.lines.readline().rstrip("\n") for _ in requests]

    def expect(self, request, expected):
        reply = self.ask(request)
        assert reply == expected, f"{request[:80]} gave {reply[:80]}"


def side_by_side(task, count=16):
    with ThreadPoolExecutor(count) as pool:
        return list(pool.map(task, range(count)))


def fill(command, prefix, rest):
    """Staff add plans or orders side by side until each is refused. Returns the accepted names."""
    def add(clerk):
        staff, added = Client("staff"), []
        while (reply := staff.ask(f"{command} {prefix}{clerk}-{len(added)} {rest}")) == "OK":
            added.append(f"{prefix}{clerk}-{len(added)}")
        assert reply == "ERR try_later", reply
        return added

    return [name for added in side_by_side(add) for name in added]


def cancel(orders):
    staff = Client("staff")
    for start in range(0, len(orders), 100):
        assert set(staff.ask_all([f"CANCEL {order}" for order in orders[start:start + 100]])) == {"OK"}


def confirm_everything(note):
    """Workers confirm each message, until a whole round of them finds none."""
    def work(number):
        client, count = Client(SERVICES[number % len(SERVICES)]), 0
        while messages := [reply for reply in client.ask_all(["NEXT"] * 20) if reply != "NONE"]:
            assert "ERR try_later" not in messages, "a message couldn't be handed out"
            replies = client.ask_all([f"CONFIRM {message} {note}" for message in messages])
            assert set(replies) == {"OK"}, f"{messages[0][:80]} gave {set(replies)}"
            count += len(messages)
        return count

    while any(side_by_side(work)):
        pass


def list_orders(phase):
    staff, orders = Client("staff"), []
    while page := staff.ask_for_lines(f"ORDERS {phase} {orders[-1] if orders else ''}")[1]:
        orders += page
    return orders


def sign_in_until_busy(name):
    """Returns as many more clients as the server lets in."""
    clients = [Client()]
    while (reply := clients[-1].ask(auth_line(name))) == "OK":
        clients.append(Client())
    assert reply == "ERR busy", reply
    return clients[:-1]
