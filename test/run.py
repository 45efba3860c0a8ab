#!/usr/bin/env python3
"""Checks a server that has memory to spare, with real sockets, a real kill, the largest requests,
too many connections and 100,000 orders."""
import socket
import time
from concurrent.futures import ThreadPoolExecutor

from harness import (DELUXE, LONGEST_NOTE, LONGEST_STAFF_NAME, SERVICES, Client, cancel,
                     confirm_everything, give_the_most_verdicts, list_orders, repeat_until,
                     running_server, side_by_side, sign_in_until_busy)


def check_largest_order_across_a_kill():
    names = [f"{i:02}".ljust(64, "s") for i in range(64)]
    steps = [f"{name} by keys" + (f" after {','.join(names[max(i - 2, 0):i])}" if i else "")
             for i, name in enumerate(names)]
    order, details = "o" * 64, "é" * 2048
    with running_server("largest"):
        staff, keys = Client("staff"), Client("keys")
        staff.expect(("PLAN long " + "; ".join(steps)).ljust(16384), "OK")
        staff.expect(f"ORDER {order} long {details}", "OK")
        for name in names:
            keys.expect("NEXT", f"DO {order} {name} 1 {details}")
            keys.expect(f"CONFIRM DO {order} {name} 1 {LONGEST_NOTE}", "OK")
        staff.expect(f"CANCEL {order}", "OK")

    with running_server("largest") as server:
        staff, keys = Client("staff"), Client("keys")
        for name in reversed(names):
            keys.expect("NEXT", f"UNDO {order} {name} 1 {details}")
            keys.expect(f"CONFIRM UNDO {order} {name} 1 {LONGEST_NOTE}", "OK")
        assert staff.ask_for_lines(f"STATUS {order}") == (
            "OK 64 unwound canceled undone=64 left=0 kept=0",
            [f"{name} keys done undone {LONGEST_NOTE}" for name in names])
        server.terminate()
        assert server.wait(10) == 0


def check_many_workers(orders=500, workers_per_service=10):
    """The warehouse refuses every odd order. Each message has to arrive once, and in order."""
    seen = {str(number): [] for number in range(orders)}

    def work(service):
        client = Client(service)
        while (message := client.ask("NEXT 60")) not in ("NONE", ""):
            action, order, step, _ = message.split()
            seen[order].append(f"{action} {step}")
            answer = "REFUSE" if step == "ship" and int(order) % 2 else "CONFIRM"
            client.expect(f"{answer} {message}", "OK")

    with ThreadPoolExecutor(len(SERVICES) * workers_per_service) as pool:
        with running_server("busy") as server:
            workers = [pool.submit(work, service) for service in SERVICES * workers_per_service]
            staff = Client("staff")
            staff.expect(DELUXE, "OK")
            for order in seen:
                staff.expect(f"ORDER {order} deluxe", "OK")
            repeat_until(lambda: not list_orders("running") and not list_orders("unwinding"),
                         lambda: time.sleep(0.1), "the orders didn't settle")
            server.terminate()
            for worker in workers:
                worker.result()

    for order, messages in seen.items():
        done, undone = messages[:4], messages[4:]
        assert sorted(done[:3]) == ["DO book", "DO code", "DO engrave"] and done[3] == "DO ship"
        assert done.index("DO book") < done.index("DO engrave")
        assert sorted(undone) == (["UNDO book", "UNDO code", "UNDO engrave"] if int(order) % 2 else [])
        assert not undone or undone.index("UNDO engrave") < undone.index("UNDO book")


def check_an_answer_behind_the_most_nexts():
    with running_server("behind"):
        staff, keys = Client("staff"), Client("keys")
        staff.expect("PLAN p a by keys", "OK")
        staff.expect("ORDER 1 p", "OK")
        keys.expect("NEXT", "DO 1 a 1")
        assert keys.ask_all(["NEXT 90"] * 8_190 + ["CONFIRM DO 1 a 1"]) == ["NONE"] * 8_190 + ["OK"]


def check_a_worker_that_answers_and_stops_sending():
    """Its answer counts, and the NEXT behind that doesn't wait, since it has left."""
    with running_server("half-closed"):
        staff, keys = Client("staff"), Client("keys")
        staff.expect("PLAN p a by keys", "OK")
        staff.expect("ORDER 1 p", "OK")
        keys.expect("NEXT", "DO 1 a 1")
        keys.socket.sendall(b"NEXT 90\nCONFIRM DO 1 a 1\nNEXT 90\n")
        keys.socket.shutdown(socket.SHUT_WR)
        assert keys.lines.read() == "NONE\nOK\n"


def check_too_many_connections():
    """A newcomer is told that the server is busy, and those who had signed in carry on."""
    with running_server("crowded", max_files=128):
        staff, workers = Client("staff"), sign_in_until_busy("keys")
        assert 10 <= len(workers) < 127, len(workers)
        staff.expect(DELUXE, "OK")
        staff.expect("ORDER 7 deluxe", "OK")
        workers[0].expect("NEXT", "DO 7 code 1")


def check_the_most_verdicts_across_a_kill():
    order = "o" * 64
    with running_server("most", staff_name=LONGEST_STAFF_NAME):
        verdicts = give_the_most_verdicts(Client("staff"), order)

    with running_server("most"):
        assert Client("staff").ask_for_lines(f"VERDICTS {order}") == (
            "OK 192", [f"{step} {verdict} {LONGEST_STAFF_NAME} {LONGEST_NOTE}" for step, verdict in verdicts])
        assert list_orders("unwound") == [order]


def check_finding_stuck_orders_among_100_000():
    """It's compared with a phase's list of the same orders, so the machine's speed doesn't matter."""
    def place(clerk):
        client = Client("staff")
        for number in range(clerk, 100_000, 50):
            client.expect(f"ORDER {number} other", "OK")

    def time_to_list(name):
        began = time.perf_counter()
        assert staff.ask_for_lines(f"ORDERS {name}") == ("OK 3", stuck)
        return time.perf_counter() - began

    with running_server("many"):
        staff, keys, stuck = Client("staff"), Client("keys"), ["0a", "5a", "z"]
        staff.expect("PLAN p code by keys", "OK")
        staff.expect("PLAN other book by printer", "OK")
        for order in stuck:
            staff.expect(f"ORDER {order} p", "OK")
        confirm_everything("")
        cancel(stuck)
        for message in keys.ask_all(["NEXT"] * 3):
            keys.expect(f"REFUSE {message}", "OK")

        side_by_side(place, 50)
        best = {name: min(time_to_list(name) for _ in range(200)) for name in ["stuck", "unwinding"]}
        assert best["stuck"] < 10 * best["unwinding"], best


check_largest_order_across_a_kill()
check_many_workers()
check_an_answer_behind_the_most_nexts()
check_a_worker_that_answers_and_stops_sending()
check_too_many_connections()
check_the_most_verdicts_across_a_kill()
check_finding_stuck_orders_among_100_000()
