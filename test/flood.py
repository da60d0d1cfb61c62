#!/usr/bin/env python3
"""Has one account save as much as it can. It has to be refused before a small server is full."""
import itertools
from client import Refused, signed_in


def add_largest_sculpture(client):
    sculpture_id = client.call("sculptures/add", title="𝄞" * 80)
    for i in range(50):
        details = {"name": chr(0x1F600 + i) * 60, "cycle": "99999.999"}
        client.call("parts/add", sculpture_id=sculpture_id, details=details)
    return sculpture_id


def start_runs(client, numbers):
    sculpture_id = add_largest_sculpture(client)
    for number in numbers:
        client.call("runs/start", sculpture_id=sculpture_id, number=number, note="𝄞" * 200)


# These are the calls that save far more than they're sent.
floods = {
    "runs of one sculpture": lambda client: start_runs(client, itertools.count(1)),
    "runs of many sculptures": lambda client: start_runs(client, range(1, 101)),
    "examples": lambda client: client.call("example/add"),
}

statuses = {}
for name, save_more in floods.items():
    with signed_in(STET_MEMORY="128M") as client:
        try:
            while True:
                save_more(client)
        except Refused as refusal:
            statuses[name] = refusal.args[0]

# A server that's full answers 507.
assert all(status == 400 for status in statuses.values()), statuses
