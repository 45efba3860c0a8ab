#!/usr/bin/env python3
"""Checks that a full server sees its orders through, however many clients it has let in."""
import itertools

from harness import Client, fill, running_server, sign_in_until_busy

DETAILS, NOTE = "d" * 4096, "n" * 256
LONGEST_PLAN = "a by keys; b by keys after " + ",".join(["a"] * 8_000)


def check_answers_while_many_workers_wait():
    def confirm_each_step(action):
        for step in range(64):
            printer.expect("NEXT", f"{action} q s{step} 1 {DETAILS}")
            printer.expect(f"CONFIRM {action} q s{step} 1 {NOTE}", "OK")

    with running_server("waiting", STET_MEMORY="48M"):
        staff, keys, printer = Client("staff"), Client("keys"), Client("printer")
        staff.expect("PLAN q " + "; ".join(f"s{i} by printer timeout 2" for i in range(64)), "OK")
        staff.expect(f"ORDER q q {DETAILS}", "OK")
        staff.expect("PLAN p a by keys irreversible", "OK")
        for order in itertools.count():
            if (reply := staff.ask(f"ORDER {order} p {DETAILS[:4000]}")) != "OK":
                break
            keys.expect("NEXT", f"DO {order} a 1 {DETAILS[:4000]}")
            keys.expect(f"CONFIRM DO {order} a 1", "OK")
        assert reply == "ERR try_later" and order > 1_000, (reply, order)

        engravers = sign_in_until_busy("engraver")
        for engraver in engravers:
            engraver.socket.sendall(b"NEXT 600\n")

        confirm_each_step("DO")
        assert staff.ask_for_lines("STATUS q")[0] == "OK 64 completed"
        staff.expect("CANCEL q", "OK")
        confirm_each_step("UNDO")
        assert staff.ask_for_lines("STATUS q")[0] == "OK 64 unwound canceled undone=64 left=0 kept=0"


def check_workers_just_after_clerks_have_filled_the_server():
    with running_server("clerks", STET_MEMORY="48M"):
        staff, keys = Client("staff"), Client("keys")
        staff.expect(f"PLAN p {LONGEST_PLAN}", "OK")
        staff.expect("ORDER first p", "OK")
        assert fill("ORDER", "", "p")
        keys.expect("NEXT", "DO first a 1")
        staff.expect("CANCEL first", "OK")


check_workers_just_after_clerks_have_filled_the_server()
check_answers_while_many_workers_wait()
