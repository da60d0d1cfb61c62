#!/usr/bin/env python3
"""Gives the built server the most parts that it allows, and a run far longer than anyone would crank."""
import time
from client import signed_in


def crank(client):
    sculpture = {"sculpture_id": client.call("sculptures/add", title="Orrery")}
    for cycle in range(2, 52):
        client.call("parts/add", **sculpture, details={"name": f"Wheel {cycle}", "cycle": str(cycle)})

    run = {**sculpture, "number": 1}
    client.call("runs/start", **run, note="")
    clicks, scrapes = range(999_999, 976_000, -24), range(5, 18_500, 37)
    for kind, turns in [("click", clicks), ("scrape", scrapes)]:
        for turn in turns:
            client.call("reports/add", **run, noise={"turn": turn, "kind": kind})

    for allowance in range(3):
        client.call("runs/set_allowance", **run, allowance=allowance)
        examine(client, run, allowance)

    correct(client, run)
    change_parts(client, sculpture, run)


def change_parts(client, sculpture, run):
    *_, removed, changed = client.call("parts/list", **sculpture)
    started = time.monotonic()
    client.call("parts/remove", **sculpture, seen=removed, choice={"follow": 1})
    before = client.call("findings/of_run", **run)
    change = {"was": changed["details"], "now": {**changed["details"], "cycle": "99"}}
    client.call("parts/update", **sculpture, part_id=changed["id"], change=change, choice={"end_first": 1})
    print(f"Changing two of 50 parts, and examining the run between, took {time.monotonic() - started:.3f} s")

    assert "ended_at" in client.call("runs/one", **run)["summary"]
    assert len(before["ranking"]) == 49 and client.call("findings/of_run", **run) == before


def correct(client, run):
    wrong, right = {"turn": 999_999, "kind": "click"}, {"turn": 0, "kind": "scrape"}
    before = client.call("reports/list", **run)
    [seen_ids] = [logged["report_ids"] for logged in before if logged["heard"]["noise"] == wrong]
    started = time.monotonic()
    client.call("reports/correct", **run, wrong=wrong, seen_ids=seen_ids, right=right)
    print(f"Correcting one of 1,500 noises took {time.monotonic() - started:.3f} s")

    after = client.call("reports/list", **run)
    assert [logged["heard"]["noise"] for logged in before if logged not in after] == [wrong]
    assert [logged["heard"]["noise"] for logged in after if logged not in before] == [right]


def examine(client, run, allowance):
    started = time.monotonic()
    found = client.call("findings/of_run", **run)
    print(f"With an allowance of {allowance}, 50 dials of 1,500 noises took {time.monotonic() - started:.3f} s")
    assert found["allowance"] == allowance
    assert len(found["noises"]) == 1_500 and found["ranking"][0]["name"] == "Wheel 24"
    assert [suspect["names"] for suspect in found["suspects"]] == [["Wheel 24"], ["Wheel 37"]]
    for dial in found["ranking"]:
        cycle = int(dial["name"].split()[1])
        assert dial["positions"] == [noise["turn"] % cycle for noise in found["noises"]]


with signed_in() as client:
    crank(client)
