#!/usr/bin/env python3
"""Checks what the built server does once its memory is full, which a simulation can't show."""
from functools import partial

from harness import (DELUXE, LONGEST_DETAILS, LONGEST_NOTE, SERVICES, Client, add_until_refused,
                     cancel, confirm_everything, fill, list_orders, run_checks, running_server)


def check_unwinding_when_memory_is_short():
    with running_server("full", STET_MEMORY="48M"):
        staff, keys = Client("staff"), Client("keys")
        staff.expect("PLAN wide " + "; ".join(f"{i:064} by keys" for i in range(64)), "OK")
        assert len(add_until_refused(staff, "ORDER", "", f"wide {LONGEST_DETAILS}")) < 20_000

        for request in ["DO", "UNDO"]:
            message = f"{request} 0 {0:064} 1"
            keys.expect("NEXT", f"{message} {LONGEST_DETAILS}")
            keys.expect(f"CONFIRM {message} {LONGEST_NOTE}", "OK")
            staff.expect("CANCEL 0", "OK")
        assert staff.ask_for_lines("ORDERS unwound") == ("OK 1", ["0"])


def check_a_missing_service_when_memory_is_short():
    with running_server("missing"):
        Client("staff").expect(DELUXE, "OK")

    with running_server("missing", services=["keys"], STET_MEMORY="48M"):
        staff = Client("staff")
        staff.expect("PLAN wide " + "; ".join(f"{i} by keys" for i in range(64)), "OK")
        fill("ORDER", "", "wide")
        staff.expect("ORDER 7 deluxe", "ERR unknown_service")


def check_finishing_a_backlog_that_filled_memory():
    with running_server("backlog", STET_MEMORY="48M"):
        Client("staff").expect(DELUXE, "OK")
        orders = fill("ORDER", "", "deluxe")
        Client("staff").expect(f"ORDER {orders[0]} deluxe", "OK")
        confirm_everything("copy 17 of 500")
        assert len(orders) > 1_000 and list_orders("completed") == sorted(orders)


def check_a_full_server_sees_its_orders_through(width, name_size, is_chain):
    """However memory was filled, every order that was accepted can finish and then unwind. Orders
    stay small until it's full, and only then get the longest notes."""
    names = [f"{i:0{name_size}}" for i in range(width)]
    steps = ";".join(f"{name} by {SERVICES[i % len(SERVICES)]} timeout 3600"
                     + (f" after {names[i - 1 if is_chain else 0]}" if i else "")
                     for i, name in enumerate(names))
    folder = f"full-{width}"
    with running_server(folder, STET_MEMORY="48M"):
        Client("staff").expect(f"PLAN p {steps}", "OK")
        orders = fill("ORDER", "a" * min(name_size, 50), "p")
        confirm_everything("")

    with running_server(folder, STET_MEMORY="48M"):
        orders += fill("ORDER", "b", "p")
        fill("PLAN", "", steps)
        confirm_everything(LONGEST_NOTE)
        assert len(orders) > 100 and list_orders("completed") == sorted(orders)
        cancel(orders)
        confirm_everything(LONGEST_NOTE)
        assert list_orders("unwound") == sorted(orders)


SHAPES = [(1, 1, False), (4, 64, False), (16, 1, True), (64, 64, False)]

run_checks([
    check_unwinding_when_memory_is_short,
    check_a_missing_service_when_memory_is_short,
    check_finishing_a_backlog_that_filled_memory,
    *(partial(check_a_full_server_sees_its_orders_through, *shape) for shape in SHAPES),
], at_once=4)
