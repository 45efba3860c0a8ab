#!/usr/bin/env python3
"""Checks that a full server has room for the undos that it sends back, and for their graces."""
import time

from harness import Client, cancel, confirm_everything, fill, list_orders, running_server, side_by_side


def check_stuck_undos_across_a_restart_when_memory_is_short():
    """Every step gets a place of its own in line, and then a grace."""
    def refuse_first_undos(_):
        keys = Client("keys")
        while (message := keys.ask("NEXT")).endswith(" 1"):
            keys.expect(f"REFUSE {message} {'n' * 256}", "OK")
        assert not message.startswith("ERR"), message

    with running_server("stuck", STET_MEMORY="48M"):
        steps = ";".join(f"{i} by keys timeout 3 attempts 20" for i in range(8))
        Client("staff").expect(f"PLAN p {steps}", "OK")
        orders = fill("ORDER", "", "p")
        confirm_everything("")
        cancel(orders)
        fill("PLAN", "", steps)
        side_by_side(refuse_first_undos)

    with running_server("stuck", STET_MEMORY="48M"):
        time.sleep(4)
        give_up_at = time.monotonic() + 120
        while list_orders("unwinding"):
            assert time.monotonic() < give_up_at, "the orders didn't unwind"
            confirm_everything("")
        assert len(orders) > 100 and list_orders("unwound") == sorted(orders)


check_stuck_undos_across_a_restart_when_memory_is_short()
