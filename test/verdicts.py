#!/usr/bin/env python3
"""Checks the built server with the most verdicts that an order can have, with its memory full of
them, and with a few stuck orders among 100,000."""
import time

from harness import (LONGEST_NOTE, Client, cancel, confirm_everything, give_the_most_verdicts,
                     list_orders, running_server, side_by_side)

STAFF_NAME = "s" * 255


def check_the_most_verdicts_across_a_kill():
    order = "o" * 64
    with running_server("most", staff_name=STAFF_NAME):
        verdicts = give_the_most_verdicts(Client("staff"), order)

    with running_server("most"):
        assert Client("staff").ask_for_lines(f"VERDICTS {order}") == (
            "OK 192", [f"{step} {verdict} {STAFF_NAME} {LONGEST_NOTE}" for step, verdict in verdicts])
        assert list_orders("unwound") == [order]


def check_verdicts_leave_room_for_orders_to_unwind():
    orders = [str(number) for number in range(2_500)]
    with running_server("full-of-verdicts", staff_name=STAFF_NAME, STET_MEMORY="48M"):
        staff, keys = Client("staff"), Client("keys")
        staff.expect("PLAN p " + ";".join(f"{i} by keys timeout 3600" for i in range(8)), "OK")
        messages = []
        for order in orders:
            staff.expect(f"ORDER {order} p", "OK")
            messages += keys.ask_all(["NEXT"] * 8)

        replies = (staff.ask(f"SETTLE {order} {step} done {LONGEST_NOTE}") for step in range(8) for order in orders)
        assert next(reply for reply in replies if reply != "OK") == "ERR try_later"
        staff.expect("SETTLE 0 0 done again", "OK")
        staff.expect("SETTLE 0 0 kept x", "ERR cannot_settle")
        staff.expect("SETTLE missing 0 done x", "ERR unknown_order")

        def confirm(worker):
            client = Client("keys")
            for message in messages[worker::16]:
                client.expect(f"CONFIRM {message} {LONGEST_NOTE}", "OK")

        side_by_side(confirm)
        cancel(orders)
        confirm_everything(LONGEST_NOTE)
        assert list_orders("unwound") == sorted(orders)


def check_finding_stuck_orders_among_100_000():
    """It's compared with a phase's list of the same orders, so the machine's speed doesn't matter."""
    def place(clerk):
        client = Client("staff")
        for number in range(clerk, 100_000, 50):
            client.expect(f"ORDER {number} other", "OK")

    def time_to_list(name):
        began = time.perf_counter()
        assert staff.ask_for_lines(f"ORDERS {name}") == ("OK 3", stuck)
        return time.perf_counter() - began

    with running_server("many"):
        staff, keys, stuck = Client("staff"), Client("keys"), ["0a", "5a", "z"]
        staff.expect("PLAN p code by keys", "OK")
        staff.expect("PLAN other book by printer", "OK")
        for order in stuck:
            staff.expect(f"ORDER {order} p", "OK")
        confirm_everything("")
        cancel(stuck)
        for message in keys.ask_all(["NEXT"] * 3):
            keys.expect(f"REFUSE {message}", "OK")

        side_by_side(place, 50)
        best = {name: min(time_to_list(name) for _ in range(200)) for name in ["stuck", "unwinding"]}
        assert best["stuck"] < 10 * best["unwinding"], best


check_the_most_verdicts_across_a_kill()
check_verdicts_leave_room_for_orders_to_unwind()
check_finding_stuck_orders_among_100_000()
