#!/usr/bin/env python3
"""Defers every step of ten of the largest orders as often as a plan can allow, on a server that's
full. It takes a few minutes. Run it in an empty folder, with PROGRAM and PORT set."""
import os
import sys

sys.path.insert(0, os.path.join(os.path.dirname(__file__), "..", "test"))
from harness import (LONGEST_DETAILS, LONGEST_NOTE, Client, cancel, fill, list_orders,
                     running_server, side_by_side)


def check_the_most_deferrals_across_a_kill():
    def defer_all_but_the_last(_):
        keys = Client("keys")
        while (reply := keys.ask("NEXT 5")) != "NONE":
            message = reply.rpartition(" ")[0]
            if message.endswith(" 100"):
                keys.expect(f"DEFER {message} 1", "ERR last_attempt")
                keys.expect(f"CONFIRM {message}", "OK")
            else:
                keys.expect(f"DEFER {message} 1 {LONGEST_NOTE}", "OK")

    with running_server("most-deferrals", STET_MEMORY="48M"):
        staff = Client("staff")
        steps = ";".join(f"{i:064} by keys timeout 3600 attempts 100" for i in range(64))
        staff.expect(f"PLAN p {steps}", "OK")
        orders = [f"{i:064}" for i in range(10)]
        for order in orders:
            staff.expect(f"ORDER {order} p {LONGEST_DETAILS}", "OK")
        fill("PLAN", "", steps)
        side_by_side(defer_all_but_the_last)

    with running_server("most-deferrals", STET_MEMORY="48M"):
        assert list_orders("completed") == orders
        cancel(orders)
        keys = Client("keys")
        while (reply := keys.ask("NEXT")) != "NONE":
            keys.expect(f"CONFIRM {reply.rpartition(' ')[0]}", "OK")
        assert list_orders("unwound") == orders


check_the_most_deferrals_across_a_kill()
