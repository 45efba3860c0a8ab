#!/usr/bin/env python3
"""Checks what the built server does once its memory is full, which a simulation can't show."""
from concurrent.futures import ThreadPoolExecutor

from harness import DELUXE, SERVICES, Client, running_server


def side_by_side(task, count=16):
    with ThreadPoolExecutor(count) as pool:
        return list(pool.map(task, range(count)))


def fill_with_orders(plan):
    """Staff place orders side by side until each is refused. Returns the ids that were accepted."""
    def place(clerk):
        staff, placed = Client("staff"), []
        while (reply := staff.ask(f"ORDER {clerk}-{len(placed)} {plan}")) == "OK":
            placed.append(f"{clerk}-{len(placed)}")
        assert reply == "ERR try_later", reply
        return placed

    return [order for placed in side_by_side(place) for order in placed]


def confirm_everything(note):
    """Workers confirm each message, until a whole round of them finds none."""
    def work(number):
        client, count = Client(SERVICES[number % len(SERVICES)]), 0
        while messages := [reply for reply in client.ask_all(["NEXT"] * 20) if reply != "NONE"]:
            replies = client.ask_all([f"CONFIRM {message} {note}" for message in messages])
            assert set(replies) == {"OK"}, f"{messages[0][:80]} gave {set(replies)}"
            count += len(messages)
        return count

    while any(side_by_side(work)):
        pass


def list_orders(phase):
    staff, orders = Client("staff"), []
    while page := staff.ask_for_lines(f"ORDERS {phase} {orders[-1] if orders else ''}")[1]:
        orders += page
    return orders


def check_unwinding_when_memory_is_short():
    with running_server("full", STET_MEMORY="48M"):
        staff, keys = Client("staff"), Client("keys")
        staff.expect("PLAN wide " + "; ".join(f"{i:064} by keys" for i in range(64)), "OK")
        details = "d" * 4096
        replies = (staff.ask(f"ORDER {number} wide {details}") for number in range(20_000))
        assert next(reply for reply in replies if reply != "OK") == "ERR try_later"

        for request in ["DO", "UNDO"]:
            message = f"{request} 0 {0:064} 1"
            keys.expect("NEXT", f"{message} {details}")
            keys.expect(f"CONFIRM {message} {'n' * 256}", "OK")
            staff.expect("CANCEL 0", "OK")
        assert staff.ask_for_lines("ORDERS unwound") == ("OK 1", ["0"])


def check_finishing_a_backlog_that_filled_memory():
    with running_server("backlog", STET_MEMORY="48M"):
        Client("staff").expect(DELUXE, "OK")
        orders = fill_with_orders("deluxe")
        confirm_everything("copy 17 of 500")
        assert len(orders) > 1_000 and list_orders("completed") == sorted(orders)


check_unwinding_when_memory_is_short()
check_finishing_a_backlog_that_filled_memory()
