#!/usr/bin/env python3
"""Checks that a full server has room for the undos that it sends back, and for their graces."""
import time

from harness import (LONGEST_NOTE, Client, cancel, confirm_everything, fill, list_orders,
                     repeat_until, running_server, side_by_side)


def check_stuck_undos_across_a_restart_when_memory_is_short():
    """Every step gets a place of its own in line, and then a grace."""
    def refuse_first_undos(_):
        keys = Client("keys")
        while (message := keys.ask("NEXT")).endswith(" 1"):
            keys.expect(f"REFUSE {message} {LONGEST_NOTE}", "OK")
        assert not message.startswith("ERR"), message

    with running_server("stuck", STET_MEMORY="48M"):
        steps = ";".join(f"{i} by keys timeout 3 attempts 20" for i in range(8))
        Client("staff").expect(f"PLAN p {steps}", "OK")
        orders = fill("ORDER", "", "p")
        confirm_everything("")
        cancel(orders)
        fill("PLAN", "", steps)
        side_by_side(refuse_first_undos)

    with running_server("stuck", STET_MEMORY="48M"):
        time.sleep(4)
        repeat_until(lambda: not list_orders("unwinding"),
                     lambda: confirm_everything(""), "the orders didn't unwind")
        assert len(orders) > 100 and list_orders("unwound") == sorted(orders)


check_stuck_undos_across_a_restart_when_memory_is_short()
