#!/usr/bin/env python3
"""Checks what the built server does once its memory is full, which a simulation can't show."""
import multiprocessing
import time
from concurrent.futures import ThreadPoolExecutor

import harness
from harness import DELUXE, SERVICES, Client, running_server


def side_by_side(task, count=16):
    with ThreadPoolExecutor(count) as pool:
        return list(pool.map(task, range(count)))


def fill(command, prefix, rest):
    """Staff add plans or orders side by side until each is refused. Returns the accepted names."""
    def add(clerk):
        staff, added = Client("staff"), []
        while (reply := staff.ask(f"{command} {prefix}{clerk}-{len(added)} {rest}")) == "OK":
            added.append(f"{prefix}{clerk}-{len(added)}")
        assert reply == "ERR try_later", reply
        return added

    return [name for added in side_by_side(add) for name in added]


def cancel(orders):
    staff = Client("staff")
    for start in range(0, len(orders), 100):
        assert set(staff.ask_all([f"CANCEL {order}" for order in orders[start:start + 100]])) == {"OK"}


def confirm_everything(note):
    """Workers confirm each message, until a whole round of them finds none."""
    def work(number):
        client, count = Client(SERVICES[number % len(SERVICES)]), 0
        while messages := [reply for reply in client.ask_all(["NEXT"] * 20) if reply != "NONE"]:
            assert "ERR try_later" not in messages, "a message couldn't be handed out"
            replies = client.ask_all([f"CONFIRM {message} {note}" for message in messages])
            assert set(replies) == {"OK"}, f"{messages[0][:80]} gave {set(replies)}"
            count += len(messages)
        return count

    while any(side_by_side(work)):
        pass


def list_orders(phase):
    staff, orders = Client("staff"), []
    while page := staff.ask_for_lines(f"ORDERS {phase} {orders[-1] if orders else ''}")[1]:
        orders += page
    return orders


def check_unwinding_when_memory_is_short():
    with running_server("full", STET_MEMORY="48M"):
        staff, keys = Client("staff"), Client("keys")
        staff.expect("PLAN wide " + "; ".join(f"{i:064} by keys" for i in range(64)), "OK")
        details = "d" * 4096
        replies = (staff.ask(f"ORDER {number} wide {details}") for number in range(20_000))
        assert next(reply for reply in replies if reply != "OK") == "ERR try_later"

        for request in ["DO", "UNDO"]:
            message = f"{request} 0 {0:064} 1"
            keys.expect("NEXT", f"{message} {details}")
            keys.expect(f"CONFIRM {message} {'n' * 256}", "OK")
            staff.expect("CANCEL 0", "OK")
        assert staff.ask_for_lines("ORDERS unwound") == ("OK 1", ["0"])


def check_a_missing_service_when_memory_is_short():
    with running_server("missing"):
        Client("staff").expect(DELUXE, "OK")

    with running_server("missing", services=["keys"], STET_MEMORY="48M"):
        staff = Client("staff")
        staff.expect("PLAN wide " + "; ".join(f"{i} by keys" for i in range(64)), "OK")
        fill("ORDER", "", "wide")
        staff.expect("ORDER 7 deluxe", "ERR unknown_service")


def check_finishing_a_backlog_that_filled_memory():
    with running_server("backlog", STET_MEMORY="48M"):
        Client("staff").expect(DELUXE, "OK")
        orders = fill("ORDER", "", "deluxe")
        Client("staff").expect(f"ORDER {orders[0]} deluxe", "OK")
        confirm_everything("copy 17 of 500")
        assert len(orders) > 1_000 and list_orders("completed") == sorted(orders)


def check_stuck_undos_across_a_restart_when_memory_is_short():
    """Every step gets a place of its own in line, and then a grace."""
    def refuse_first_undos(_):
        keys = Client("keys")
        while (message := keys.ask("NEXT")).endswith(" 1"):
            keys.expect(f"REFUSE {message} {'n' * 256}", "OK")
        assert not message.startswith("ERR"), message

    with running_server("stuck", STET_MEMORY="48M"):
        steps = ";".join(f"{i} by keys timeout 3 attempts 20" for i in range(8))
        Client("staff").expect(f"PLAN p {steps}", "OK")
        orders = fill("ORDER", "", "p")
        confirm_everything("")
        cancel(orders)
        fill("PLAN", "", steps)
        side_by_side(refuse_first_undos)

    with running_server("stuck", STET_MEMORY="48M"):
        time.sleep(4)
        give_up_at = time.monotonic() + 120
        while list_orders("unwinding"):
            assert time.monotonic() < give_up_at, "the orders didn't unwind"
            confirm_everything("")
        assert len(orders) > 100 and list_orders("unwound") == sorted(orders)


def check_a_full_server_sees_its_orders_through(port, width, name_size, is_chain):
    """However memory was filled, every order that was accepted can finish and then unwind. Orders
    stay small until it's full, and only then get the longest notes."""
    harness.PORT = port
    names = [f"{i:0{name_size}}" for i in range(width)]
    steps = ";".join(f"{name} by {SERVICES[i % len(SERVICES)]} timeout 3600"
                     + (f" after {names[i - 1 if is_chain else 0]}" if i else "")
                     for i, name in enumerate(names))
    folder = f"full-{port}"
    with running_server(folder, STET_MEMORY="48M"):
        Client("staff").expect(f"PLAN p {steps}", "OK")
        orders = fill("ORDER", "a" * min(name_size, 50), "p")
        confirm_everything("")

    with running_server(folder, STET_MEMORY="48M"):
        orders += fill("ORDER", "b", "p")
        fill("PLAN", "", steps)
        confirm_everything("n" * 256)
        assert len(orders) > 100 and list_orders("completed") == sorted(orders)
        cancel(orders)
        confirm_everything("n" * 256)
        assert list_orders("unwound") == sorted(orders)


check_unwinding_when_memory_is_short()
check_a_missing_service_when_memory_is_short()
check_finishing_a_backlog_that_filled_memory()
check_stuck_undos_across_a_restart_when_memory_is_short()

# Each shape of plan gets a process and a server of its own.
SHAPES = [(1, 1, False), (4, 64, False), (16, 1, True), (64, 64, False)]
with multiprocessing.get_context("fork").Pool(len(SHAPES)) as processes:
    processes.starmap(check_a_full_server_sees_its_orders_through,
                      [(harness.PORT + i, *shape) for i, shape in enumerate(SHAPES)])
