"""Starts the built server and talks to it. The test runner sets PROGRAM and PORT.

A check only belongs in a script if a simulation can't show it. If it fills the server's memory, it
goes in full_server_orders.py when it's about what orders do, and in full_server_clients.py when it's
about what many clients do. Any other goes in run.py, and one that takes minutes goes in slow/.
"""
import contextlib
import multiprocessing
import os
import socket
import subprocess
import time
from concurrent.futures import ProcessPoolExecutor, ThreadPoolExecutor

PORT = int(os.environ["PORT"])
SERVICES = ["printer", "keys", "engraver", "warehouse"]
DELUXE = ("PLAN deluxe book by printer; code by keys; engrave by engraver after book; "
          "ship by warehouse after engrave,code irreversible")
LONGEST_DETAILS = "d" * 4096
LONGEST_NOTE = "n" * 256
LONGEST_STAFF_NAME = "s" * 255


def token_of(name):
    return f"{name}-0123456789abcdef"


def auth_line(name):
    return f"AUTH {'STAFF' if name == 'staff' else 'SERVICE'} {token_of(name)}"


@contextlib.contextmanager
def running_server(folder, max_files=None, services=SERVICES, staff_name="ann", **settings):
    env = dict(os.environ, **settings, STAFF_TOKENS=f"{staff_name}:{token_of('staff')}",
               SERVICE_TOKENS=",".join(f"{name}:{token_of(name)}" for name in services))
    command = [os.environ["PROGRAM"], "--listen", f"127.0.0.1:{PORT}", "--data", folder]
    if max_files:
        command = ["sh", "-c", f'ulimit -n {max_files} && exec "$@"', "sh", *command]
    with subprocess.Popen(command, env=env, stdout=subprocess.PIPE) as server:
        try:
            assert server.stdout.readline().startswith(b"listening on")
            yield server
        finally:
            server.kill()


class Client:
    def __init__(self, name=None):
        self.socket = socket.create_connection(("127.0.0.1", PORT), timeout=60)
        self.lines = self.socket.makefile(encoding="utf-8")
        if name:
            self.expect(auth_line(name), "OK")

    def ask(self, request):
        self.socket.sendall(request.encode() + b"\n")
        return self.lines.readline().rstrip("\n")

    def ask_for_lines(self, request):
        head = self.ask(request)
        return head, [self.lines.readline().rstrip("\n") for _ in range(int(head.split()[1]))]

    def ask_all(self, requests):
        self.socket.sendall("".join(f"{request}\n" for request in requests).encode())
        return [self.lines.readline().rstrip("\n") for _ in requests]

    def expect(self, request, expected):
        reply = self.ask(request)
        assert reply == expected, f"{request[:80]} gave {reply[:80]}"


def side_by_side(task, count=16):
    with ThreadPoolExecutor(count) as pool:
        return list(pool.map(task, range(count)))


def run_checks(checks, at_once):
    """Shares the checks among that many processes, each with a port of its own for its servers."""
    def take_a_port():
        global PORT
        PORT = ports.get()

    context = multiprocessing.get_context("fork")
    ports = context.SimpleQueue()
    for offset in range(at_once):
        ports.put(PORT + offset)
    with ProcessPoolExecutor(at_once, context, take_a_port) as processes:
        for run in [processes.submit(check) for check in checks]:
            run.result()


def repeat_until(is_done, work, complaint):
    give_up_at = time.monotonic() + 120
    while not is_done():
        assert time.monotonic() < give_up_at, complaint
        work()


def add_until_refused(staff, command, prefix, rest):
    """Adds plans or orders, named by the prefix and a count from 0. Returns the accepted names."""
    added = []
    while (reply := staff.ask(f"{command} {prefix}{len(added)} {rest}")) == "OK":
        added.append(f"{prefix}{len(added)}")
    assert reply == "ERR try_later", reply
    return added


def fill(command, prefix, rest, clerks=None):
    """The same, by clerks side by side. If none are given, 16 sign in, and each leaves when it's refused."""
    def add(number):
        clerk = Client("staff") if clerks is None else clerks[number]
        return add_until_refused(clerk, command, f"{prefix}{number}-", rest)

    return [name for added in side_by_side(add, 16 if clerks is None else len(clerks)) for name in added]


def cancel(orders):
    staff = Client("staff")
    for start in range(0, len(orders), 100):
        assert set(staff.ask_all([f"CANCEL {order}" for order in orders[start:start + 100]])) == {"OK"}


def confirm_everything(note):
    """Workers confirm each message, until a whole round of them finds none."""
    def work(number):
        client, count = Client(SERVICES[number % len(SERVICES)]), 0
        while messages := [reply for reply in client.ask_all(["NEXT"] * 20) if reply != "NONE"]:
            assert "ERR try_later" not in messages, "a message couldn't be handed out"
            replies = client.ask_all([f"CONFIRM {message} {note}" for message in messages])
            assert set(replies) == {"OK"}, f"{messages[0][:80]} gave {set(replies)}"
            count += len(messages)
        return count

    while any(side_by_side(work)):
        pass


def give_the_most_verdicts(staff, order):
    """Places the order, and settles each of its 64 steps in all three ways. Returns (step, verdict) pairs."""
    printer, steps = Client("printer"), [f"{i:064}" for i in range(64)]
    staff.expect("PLAN p " + ";".join(f"{step} by printer timeout 3600" for step in steps), "OK")
    staff.expect(f"ORDER {order} p {LONGEST_DETAILS}", "OK")
    assert all(reply.startswith("DO") for reply in printer.ask_all(["NEXT"] * 64))
    staff.expect(f"CANCEL {order}", "OK")
    verdicts = [(step, verdict) for verdict in ["done", "kept", "undone"] for step in steps]
    for step, verdict in verdicts:
        staff.expect(f"SETTLE {order} {step} {verdict} {LONGEST_NOTE}", "OK")
        printer.expect(f"REFUSE DO {order} {step} 1 {LONGEST_NOTE}", "OK")
    return verdicts


def list_orders(phase):
    staff, orders = Client("staff"), []
    while page := staff.ask_for_lines(f"ORDERS {phase} {orders[-1] if orders else ''}")[1]:
        orders += page
    return orders


def sign_in_until_busy(name):
    """Returns as many more clients as the server lets in."""
    clients = [Client()]
    while (reply := clients[-1].ask(auth_line(name))) == "OK":
        clients.append(Client())
    assert reply == "ERR busy", reply
    return clients[:-1]
