#!/usr/bin/env python3
"""Checks that a full server has room for all that can still happen to its orders, and which requests
it refuses."""
import time
from functools import partial

from harness import (DELUXE, LONGEST_DETAILS, LONGEST_NOTE, LONGEST_STAFF_NAME, SERVICES, Client,
                     add_until_refused, cancel, confirm_everything, fill, list_orders, repeat_until,
                     run_checks, running_server, side_by_side)


def check_unwinding_when_memory_is_short():
    with running_server("full", STET_MEMORY="48M"):
        staff, keys = Client("staff"), Client("keys")
        staff.expect("PLAN wide " + "; ".join(f"{i:064} by keys" for i in range(64)), "OK")
        assert len(add_until_refused(staff, "ORDER", "", f"wide {LONGEST_DETAILS}")) < 20_000

        for request in ["DO", "UNDO"]:
            message = f"{request} 0 {0:064} 1"
            keys.expect("NEXT", f"{message} {LONGEST_DETAILS}")
            keys.expect(f"CONFIRM {message} {LONGEST_NOTE}", "OK")
            staff.expect("CANCEL 0", "OK")
        assert staff.ask_for_lines("ORDERS unwound") == ("OK 1", ["0"])


def check_requests_that_need_no_room_when_memory_is_short():
    with running_server("repeats", STET_MEMORY="48M"):
        staff = Client("staff")
        staff.expect("PLAN p a by keys", "OK")
        staff.expect("ORDER first p For Sam", "OK")
        refused = len(add_until_refused(staff, "ORDER", "", f"p {LONGEST_DETAILS[:4000]}"))
        staff.expect(f"STATUS {refused}", "ERR unknown_order")
        staff.expect("ORDER first p For Sam", "OK")
        staff.expect("ORDER first p For Kim", "ERR order_exists")
        staff.expect("ORDER first missing", "ERR order_exists")
        staff.expect("PLAN q a by nobody", "ERR unknown_service")


def check_a_missing_service_when_memory_is_short():
    with running_server("missing"):
        Client("staff").expect(DELUXE, "OK")

    with running_server("missing", services=["keys"], STET_MEMORY="48M"):
        staff = Client("staff")
        staff.expect("PLAN wide " + "; ".join(f"{i} by keys" for i in range(64)), "OK")
        fill("ORDER", "", "wide")
        staff.expect("ORDER 7 deluxe", "ERR unknown_service")


def check_finishing_a_backlog_that_filled_memory():
    with running_server("backlog", STET_MEMORY="48M"):
        Client("staff").expect(DELUXE, "OK")
        orders = fill("ORDER", "", "deluxe")
        Client("staff").expect(f"ORDER {orders[0]} deluxe", "OK")
        confirm_everything("copy 17 of 500")
        assert len(orders) > 1_000 and list_orders("completed") == sorted(orders)


def check_a_full_server_sees_its_orders_through(width, name_size, is_chain):
    """However memory was filled, every order that was accepted can finish and then unwind. Orders
    stay small until it's full, and only then get the longest notes."""
    names = [f"{i:0{name_size}}" for i in range(width)]
    steps = ";".join(f"{name} by {SERVICES[i % len(SERVICES)]} timeout 3600"
                     + (f" after {names[i - 1 if is_chain else 0]}" if i else "")
                     for i, name in enumerate(names))
    folder = f"full-{width}"
    with running_server(folder, STET_MEMORY="48M"):
        Client("staff").expect(f"PLAN p {steps}", "OK")
        orders = fill("ORDER", "a" * min(name_size, 50), "p")
        confirm_everything("")

    with running_server(folder, STET_MEMORY="48M"):
        orders += fill("ORDER", "b", "p")
        fill("PLAN", "", steps)
        confirm_everything(LONGEST_NOTE)
        assert len(orders) > 100 and list_orders("completed") == sorted(orders)
        cancel(orders)
        confirm_everything(LONGEST_NOTE)
        assert list_orders("unwound") == sorted(orders)


def check_stuck_undos_across_a_restart_when_memory_is_short():
    """Every step gets a place of its own in line, and then a grace."""
    def refuse_first_undos(_):
        keys = Client("keys")
        while (message := keys.ask("NEXT")).endswith(" 1"):
            keys.expect(f"REFUSE {message} {LONGEST_NOTE}", "OK")
        assert not message.startswith("ERR"), message

    with running_server("stuck", STET_MEMORY="48M"):
        steps = ";".join(f"{i} by keys timeout 3 attempts 20" for i in range(8))
        Client("staff").expect(f"PLAN p {steps}", "OK")
        orders = fill("ORDER", "", "p")
        confirm_everything("")
        cancel(orders)
        fill("PLAN", "", steps)
        side_by_side(refuse_first_undos)

    with running_server("stuck", STET_MEMORY="48M"):
        time.sleep(4)
        repeat_until(lambda: not list_orders("unwinding"),
                     lambda: confirm_everything(""), "the orders didn't unwind")
        assert len(orders) > 100 and list_orders("unwound") == sorted(orders)


def check_pauses_across_a_kill_when_memory_is_short():
    """Half of the orders are paused for a second, and finish. The rest are paused for a day, and
    are canceled."""
    def defer_first_attempts(_):
        keys = Client("keys")
        while (message := keys.ask("NEXT")) != "NONE":
            _, order, _, attempt = message.split()
            if attempt == "1":
                keys.expect(f"DEFER {message} {1 if order in brief else 86_400} {LONGEST_NOTE}", "OK")
            else:
                assert order in brief, message
                keys.expect(f"CONFIRM {message}", "OK")

    with running_server("paused", STET_MEMORY="48M"):
        steps = ";".join(f"{i} by keys timeout 3600" for i in range(8))
        Client("staff").expect(f"PLAN p {steps}", "OK")
        orders = fill("ORDER", "", "p")
        brief, long = set(orders[::2]), orders[1::2]
        fill("PLAN", "", steps)
        side_by_side(defer_first_attempts)

    with running_server("paused", STET_MEMORY="48M"):
        repeat_until(lambda: len(list_orders("completed")) >= len(brief),
                     lambda: confirm_everything(""), "the orders didn't go on")
        assert len(long) > 100 and list_orders("running") == sorted(long)
        cancel(long)
        assert list_orders("unwound") == sorted(long) and Client("keys").ask("NEXT") == "NONE"


def check_verdicts_leave_room_for_orders_to_unwind():
    orders = [str(number) for number in range(2_500)]
    with running_server("full-of-verdicts", staff_name=LONGEST_STAFF_NAME, STET_MEMORY="48M"):
        staff, keys = Client("staff"), Client("keys")
        staff.expect("PLAN p " + ";".join(f"{i} by keys timeout 3600" for i in range(8)), "OK")
        messages = []
        for order in orders:
            staff.expect(f"ORDER {order} p", "OK")
            messages += keys.ask_all(["NEXT"] * 8)

        replies = (staff.ask(f"SETTLE {order} {step} done {LONGEST_NOTE}")
                   for step in range(8) for order in orders)
        assert next(reply for reply in replies if reply != "OK") == "ERR try_later"
        staff.expect("SETTLE 0 0 done again", "OK")
        staff.expect("SETTLE 0 0 kept x", "ERR cannot_settle")
        staff.expect("SETTLE missing 0 done x", "ERR unknown_order")

        def confirm(worker):
            client = Client("keys")
            for message in messages[worker::16]:
                client.expect(f"CONFIRM {message} {LONGEST_NOTE}", "OK")

        side_by_side(confirm)
        cancel(orders)
        confirm_everything(LONGEST_NOTE)
        assert list_orders("unwound") == sorted(orders)


SHAPES = [(1, 1, False), (4, 64, False), (16, 1, True), (64, 64, False)]

run_checks([
    check_unwinding_when_memory_is_short,
    check_requests_that_need_no_room_when_memory_is_short,
    check_a_missing_service_when_memory_is_short,
    check_finishing_a_backlog_that_filled_memory,
    *(partial(check_a_full_server_sees_its_orders_through, *shape) for shape in SHAPES),
    check_stuck_undos_across_a_restart_when_memory_is_short,
    check_pauses_across_a_kill_when_memory_is_short,
    check_verdicts_leave_room_for_orders_to_unwind,
], at_once=4)
