#!/usr/bin/env python3
"""Opens data that the server saved before runs had allowances.

It has a sculpture with parts of 7, 12 and 19 turns. Run 1 has ended, with clicks at 5, 18, 31, 42,
53, 67, 78, 89 and 103. Run 2 is in progress.
"""
import os, shutil
from client import signed_in

shutil.unpack_archive(os.path.join(os.path.dirname(__file__), "before_allowances.tar.gz"), "old")

with signed_in(DATA=os.path.abspath("old")) as client:
    sculpture = {"sculpture_id": client.call("sculptures/mine")[0]["id"]}
    assert [run["allowance"] for run in client.call("runs/list", **sculpture)] == [0, 0]

    found = client.call("findings/of_run", **sculpture, number=1)
    assert (found["allowance"], len(found["noises"]), found["suspects"]) == (0, 9, [])

    tried = client.call("findings/of_run", **sculpture, number=1, trial=2)
    assert [(it["names"], it["confidence"]) for it in tried["suspects"]] == [(["Wheel 12"], "likely")]
    assert [run["suspects"] for run in client.call("findings/of_each_run", **sculpture)] == [[], []]

    client.call("runs/set_allowance", **sculpture, number=2, allowance=1)
    assert [run["allowance"] for run in client.call("runs/list", **sculpture)] == [1, 0]
