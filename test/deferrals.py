#!/usr/bin/env python3
"""Checks that a full server has room to pause every step, and that its orders go on afterward."""
from harness import (LONGEST_NOTE, Client, cancel, confirm_everything, fill, list_orders,
                     repeat_until, running_server, side_by_side)


def check_pauses_across_a_kill_when_memory_is_short():
    """Half of the orders are paused for a second, and finish. The rest are paused for a day, and
    are canceled."""
    def defer_first_attempts(_):
        keys = Client("keys")
        while (message := keys.ask("NEXT")) != "NONE":
            _, order, _, attempt = message.split()
            if attempt == "1":
                keys.expect(f"DEFER {message} {1 if order in brief else 86_400} {LONGEST_NOTE}", "OK")
            else:
                assert order in brief, message
                keys.expect(f"CONFIRM {message}", "OK")

    with running_server("paused", STET_MEMORY="48M"):
        steps = ";".join(f"{i} by keys timeout 3600" for i in range(8))
        Client("staff").expect(f"PLAN p {steps}", "OK")
        orders = fill("ORDER", "", "p")
        brief, long = set(orders[::2]), orders[1::2]
        fill("PLAN", "", steps)
        side_by_side(defer_first_attempts)

    with running_server("paused", STET_MEMORY="48M"):
        repeat_until(lambda: len(list_orders("completed")) >= len(brief),
                     lambda: confirm_everything(""), "the orders didn't go on")
        assert len(long) > 100 and list_orders("running") == sorted(long)
        cancel(long)
        assert list_orders("unwound") == sorted(long) and Client("keys").ask("NEXT") == "NONE"


check_pauses_across_a_kill_when_memory_is_short()
