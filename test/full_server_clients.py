#!/usr/bin/env python3
"""Checks that a full server sees its orders through, however many clients it has let in."""
import itertools
import socket
import time
from functools import partial

from harness import (LONGEST_DETAILS, LONGEST_NOTE, Client, add_until_refused, fill,
                     give_the_most_verdicts, list_orders, run_checks, running_server, side_by_side,
                     sign_in_until_busy)

LONGEST_PLAN = "a by keys; b by keys after " + ",".join(["a"] * 8_000)
WIDE_PLAN = "; ".join(f"s{i} by keys" for i in range(64))

# An order can have many steps to change at once, take much memory to copy, or both.
PLANS = {"wide": WIDE_PLAN, "long": LONGEST_PLAN, "both": WIDE_PLAN + " after " + ",".join(["s0"] * 5_000)}

# Each way that a client can hold memory: what it signs in as, and what it sends without reading.
CROWDS = {
    "waiting": ("engraver", "NEXT 600\n"),
    "queued": ("engraver", ("NEXT 600".ljust(16_000) + "\n") * 20),
    "unfinished": ("engraver", "NEXT".ljust(16_000)),
    "plans": ("staff", f"PLAN more {LONGEST_PLAN}\n" * 20),
    "statuses": ("staff", "STATUS settled\n" * 20_000),
    "verdicts": ("staff", "VERDICTS settled\n" * 20_000),
    "lists": ("staff", "ORDERS unwound\n" * 20_000),
}


def check_answers_while_many_workers_wait():
    def confirm_each_step(action):
        for step in range(64):
            printer.expect("NEXT", f"{action} q s{step} 1 {LONGEST_DETAILS}")
            printer.expect(f"CONFIRM {action} q s{step} 1 {LONGEST_NOTE}", "OK")

    with running_server("waiting", STET_MEMORY="48M"):
        staff, keys, printer = Client("staff"), Client("keys"), Client("printer")
        staff.expect("PLAN q " + "; ".join(f"s{i} by printer timeout 2" for i in range(64)), "OK")
        staff.expect(f"ORDER q q {LONGEST_DETAILS}", "OK")
        staff.expect("PLAN p a by keys irreversible", "OK")
        for order in itertools.count():
            if (reply := staff.ask(f"ORDER {order} p {LONGEST_DETAILS[:4000]}")) != "OK":
                break
            keys.expect("NEXT", f"DO {order} a 1 {LONGEST_DETAILS[:4000]}")
            keys.expect(f"CONFIRM DO {order} a 1", "OK")
        assert reply == "ERR try_later" and order > 1_000, (reply, order)

        engravers = sign_in_until_busy("engraver")
        for engraver in engravers:
            engraver.socket.sendall(b"NEXT 600\n")

        confirm_each_step("DO")
        assert staff.ask_for_lines("STATUS q")[0] == "OK 64 completed"
        staff.expect("CANCEL q", "OK")
        confirm_each_step("UNDO")
        assert staff.ask_for_lines("STATUS q")[0] == "OK 64 unwound canceled undone=64 left=0 kept=0"


def check_workers_just_after_clerks_have_filled_the_server():
    with running_server("clerks", STET_MEMORY="48M"):
        staff, keys = Client("staff"), Client("keys")
        staff.expect(f"PLAN p {LONGEST_PLAN}", "OK")
        staff.expect("ORDER first p", "OK")
        assert fill("ORDER", "", "p")
        keys.expect("NEXT", "DO first a 1")
        staff.expect("CANCEL first", "OK")


def place_an_order_on_each_plan(staff):
    for name, plan in PLANS.items():
        staff.expect(f"PLAN {name} {plan}", "OK")
        staff.expect(f"ORDER {name} {name} {LONGEST_DETAILS}", "OK")
    return list(PLANS)


def make_the_longest_replies(staff):
    give_the_most_verdicts(staff, "settled")
    staff.expect("PLAN p a by printer", "OK")
    requests = [request for i in range(1_000) for request in [f"ORDER {i:064} p", f"CANCEL {i:064}"]]
    assert set(staff.ask_all(requests)) == {"OK"}


def confirmation_of(message):
    assert message.startswith(("DO ", "UNDO ")), message
    return f"CONFIRM {' '.join(message.split()[:4])} {LONGEST_NOTE}"


def see_through(orders, staff, workers):
    """The orders complete and then unwind, with no request refused and no connection lost."""
    def work(number):
        while (reply := workers[number].ask("NEXT")) != "NONE":
            workers[number].expect(confirmation_of(reply), "OK")

    def phases():
        return {staff.ask_for_lines(f"STATUS {order}")[0].split()[2] for order in orders}

    side_by_side(work, len(workers))
    assert phases() == {"completed"}
    assert set(staff.ask_all([f"CANCEL {order}" for order in orders])) == {"OK"}
    side_by_side(work, len(workers))
    assert phases() == {"unwound"}


def fill_with_plans(staff):
    """Nothing is set aside for a plan, so this leaves the least memory unused."""
    for name in ["long", "wide"]:
        add_until_refused(staff, "PLAN", name, PLANS[name])


def check_a_crowd_on_a_full_server(kind, memory="48M"):
    with running_server(f"crowd-{kind}-{memory}", staff_name="%" * 255, STET_MEMORY=memory):
        staff, workers = Client("staff"), [Client("keys") for _ in range(6)]
        make_the_longest_replies(staff)
        orders = place_an_order_on_each_plan(staff)
        fill_with_plans(staff)
        name, requests = CROWDS[kind]
        crowd = sign_in_until_busy(name)
        for client in crowd:
            client.socket.setblocking(False)
            client.socket.send(requests.encode())
        time.sleep(3)  # Time for the unread replies to back up.
        see_through(orders, staff, workers)
        assert not any(client.socket.getsockopt(socket.SOL_SOCKET, socket.SO_ERROR) for client in crowd)


def check_every_connection_working_on_a_full_server():
    with running_server("working", STET_MEMORY="48M"):
        staff = Client("staff")
        orders = place_an_order_on_each_plan(staff)
        fill_with_plans(staff)
        workers = sign_in_until_busy("keys")
        while messages := [reply for worker in workers if (reply := worker.ask("NEXT")) != "NONE"]:
            for worker, message in zip(workers, messages):
                worker.socket.sendall(f"{confirmation_of(message)}\n".encode())
            assert {worker.lines.readline() for worker in workers[:len(messages)]} == {"OK\n"}
        see_through(orders, staff, workers)


def check_every_large_order_timing_out_on_a_full_server():
    with running_server("timeouts", STET_MEMORY="48M"):
        staff, keys = Client("staff"), Client("keys")
        staff.expect("PLAN p " + LONGEST_PLAN.replace(";", " timeout 3 attempts 1;"), "OK")
        orders = fill("ORDER", "", "p")
        fill_with_plans(staff)
        assert "NONE" not in keys.ask_all(["NEXT"] * len(orders))

    # The restart gives them all the same deadline.
    with running_server("timeouts", STET_MEMORY="48M"):
        keys = Client("keys")
        for _ in orders:
            keys.expect(confirmation_of(keys.ask("NEXT 30")), "OK")
        assert list_orders("unwound") == sorted(orders)


def check_every_clerk_racing_for_the_last_memory(command, plan):
    rest = plan if command == "ORDER" else PLANS[plan]
    with running_server(f"race-{command}-{plan}", STET_MEMORY="48M"):
        staff, workers = Client("staff"), [Client("keys") for _ in range(16)]
        orders = place_an_order_on_each_plan(staff)
        clerks = sign_in_until_busy("staff")
        added = fill(command, "", rest, clerks)
        assert added
        see_through(orders + (added if command == "ORDER" else []), staff, workers)


run_checks([
    check_workers_just_after_clerks_have_filled_the_server,
    check_answers_while_many_workers_wait,
    check_every_connection_working_on_a_full_server,
    check_every_large_order_timing_out_on_a_full_server,
    *(partial(check_a_crowd_on_a_full_server, kind) for kind in CROWDS),
    partial(check_a_crowd_on_a_full_server, "queued", "24M"),
    *(partial(check_every_clerk_racing_for_the_last_memory, command, plan)
      for command in ["PLAN", "ORDER"] for plan in PLANS),
], at_once=3)
