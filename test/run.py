#!/usr/bin/env python3
"""Checks the built server for what a simulation can't show: real sockets, a real kill, the largest
requests and a shortage of memory. The test runner sets PROGRAM and PORT."""
import contextlib
import os
import socket
import subprocess
import time
from concurrent.futures import ThreadPoolExecutor

PORT = int(os.environ["PORT"])
SERVICES = ["printer", "keys", "engraver", "warehouse"]
DELUXE = ("PLAN deluxe book by printer; code by keys; engrave by engraver after book; "
          "ship by warehouse after engrave,code irreversible")


def token_of(name):
    return f"{name}-0123456789abcdef"


@contextlib.contextmanager
def running_server(folder, **settings):
    env = dict(os.environ, **settings, STAFF_TOKENS="ann:" + token_of("staff"),
               SERVICE_TOKENS=",".join(f"{name}:{token_of(name)}" for name in SERVICES))
    command = [os.environ["PROGRAM"], "--listen", f"127.0.0.1:{PORT}", "--data", folder]
    with subprocess.Popen(command, env=env, stdout=subprocess.PIPE) as server:
        try:
            assert server.stdout.readline().startswith(b"listening on")
            yield server
        finally:
            server.kill()


class Client:
    def __init__(self, name):
        self.socket = socket.create_connection(("127.0.0.1", PORT), timeout=60)
        self.lines = self.socket.makefile(encoding="utf-8")
        self.expect(f"AUTH {'STAFF' if name == 'staff' else 'SERVICE'} {token_of(name)}", "OK")

    def ask(self, request):
        self.socket.sendall(request.encode() + b"\n")
        return self.lines.readline().rstrip("\n")

    def ask_for_lines(self, request):
        head = self.ask(request)
        return head, [self.lines.readline().rstrip("\n") for _ in range(int(head.split()[1]))]

    def ask_all(self, requests):
        self.socket.sendall("".join(f"{request}\n" for request in requests).encode())
        return [self.lines.readline().rstrip("\n") for _ in requests]

    def expect(self, request, expected):
        reply = self.ask(request)
        assert reply == expected, f"{request[:80]} gave {reply[:80]}"


def check_largest_order_across_a_kill():
    names = [f"{i:02}".ljust(64, "s") for i in range(64)]
    steps = [f"{name} by keys" + (f" after {','.join(names[max(i - 2, 0):i])}" if i else "")
             for i, name in enumerate(names)]
    order, details, note = "o" * 64, "é" * 2048, "n" * 256
    with running_server("largest"):
        staff, keys = Client("staff"), Client("keys")
        staff.expect(("PLAN long " + "; ".join(steps)).ljust(16384), "OK")
        staff.expect(f"ORDER {order} long {details}", "OK")
        for name in names:
            keys.expect("NEXT", f"DO {order} {name} 1 {details}")
            keys.expect(f"CONFIRM DO {order} {name} 1 {note}", "OK")
        staff.expect(f"CANCEL {order}", "OK")

    with running_server("largest") as server:
        staff, keys = Client("staff"), Client("keys")
        for name in reversed(names):
            keys.expect("NEXT", f"UNDO {order} {name} 1 {details}")
            keys.expect(f"CONFIRM UNDO {order} {name} 1 {note}", "OK")
        assert staff.ask_for_lines(f"STATUS {order}") == (
            "OK 64 unwound canceled undone=64 left=0 kept=0",
            [f"{name} keys done undone {note}" for name in names])
        server.terminate()
        assert server.wait(10) == 0


def check_many_workers(orders=500, workers_per_service=10):
    """The warehouse refuses every odd order. Each message has to arrive once, and in order."""
    seen = {str(number): [] for number in range(orders)}

    def work(service):
        client = Client(service)
        while (message := client.ask("NEXT 60")) not in ("NONE", ""):
            action, order, step, _ = message.split()
            seen[order].append(f"{action} {step}")
            answer = "REFUSE" if step == "ship" and int(order) % 2 else "CONFIRM"
            client.expect(f"{answer} {message}", "OK")

    with ThreadPoolExecutor(len(SERVICES) * workers_per_service) as pool:
        with running_server("busy") as server:
            workers = [pool.submit(work, service) for service in SERVICES * workers_per_service]
            staff = Client("staff")
            staff.expect(DELUXE, "OK")
            for order in seen:
                staff.expect(f"ORDER {order} deluxe", "OK")
            give_up_at = time.monotonic() + 120
            while any(staff.ask_for_lines(f"ORDERS {phase}")[1] for phase in ["running", "unwinding"]):
                assert time.monotonic() < give_up_at, "the orders didn't settle"
                time.sleep(0.1)
            server.terminate()
            for worker in workers:
                worker.result()

    for order, messages in seen.items():
        done, undone = messages[:4], messages[4:]
        assert sorted(done[:3]) == ["DO book", "DO code", "DO engrave"] and done[3] == "DO ship"
        assert done.index("DO book") < done.index("DO engrave")
        assert sorted(undone) == (["UNDO book", "UNDO code", "UNDO engrave"] if int(order) % 2 else [])
        assert not undone or undone.index("UNDO engrave") < undone.index("UNDO book")


def check_unwinding_when_memory_is_short():
    with running_server("full", STET_MEMORY="48M"):
        staff, keys = Client("staff"), Client("keys")
        staff.expect("PLAN wide " + "; ".join(f"{i:064} by keys" for i in range(64)), "OK")
        details = "d" * 4096
        replies = (staff.ask(f"ORDER {number} wide {details}") for number in range(20_000))
        assert next(reply for reply in replies if reply != "OK") == "ERR try_later"

        for request in ["DO", "UNDO"]:
            message = f"{request} 0 {0:064} 1"
            keys.expect("NEXT", f"{message} {details}")
            keys.expect(f"CONFIRM {message} {'n' * 256}", "OK")
            staff.expect("CANCEL 0", "OK")
        assert staff.ask_for_lines("ORDERS unwound") == ("OK 1", ["0"])


def side_by_side(task, count=16):
    with ThreadPoolExecutor(count) as pool:
        return list(pool.map(task, range(count)))


def fill_with_orders(plan):
    """Staff place orders side by side until each is refused. Returns the ids that were accepted."""
    def place(clerk):
        staff, placed = Client("staff"), []
        while (reply := staff.ask(f"ORDER {clerk}-{len(placed)} {plan}")) == "OK":
            placed.append(f"{clerk}-{len(placed)}")
        assert reply == "ERR try_later", reply
        return placed

    return [order for placed in side_by_side(place) for order in placed]


def confirm_everything(note):
    """Workers confirm each message, until a whole round of them finds none."""
    def work(number):
        client, count = Client(SERVICES[number % len(SERVICES)]), 0
        while messages := [reply for reply in client.ask_all(["NEXT"] * 20) if reply != "NONE"]:
            replies = client.ask_all([f"CONFIRM {message} {note}" for message in messages])
            assert set(replies) == {"OK"}, f"{messages[0][:80]} gave {set(replies)}"
            count += len(messages)
        return count

    while any(side_by_side(work)):
        pass


def list_orders(phase):
    staff, orders = Client("staff"), []
    while page := staff.ask_for_lines(f"ORDERS {phase} {orders[-1] if orders else ''}")[1]:
        orders += page
    return orders


def check_finishing_a_backlog_that_filled_memory():
    with running_server("backlog", STET_MEMORY="48M"):
        Client("staff").expect(DELUXE, "OK")
        orders = fill_with_orders("deluxe")
        confirm_everything("copy 17 of 500")
        assert len(orders) > 1_000 and list_orders("completed") == sorted(orders)


check_largest_order_across_a_kill()
check_many_workers()
check_unwinding_when_memory_is_short()
check_finishing_a_backlog_that_filled_memory()
