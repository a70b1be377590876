#!/usr/bin/env python3
"""Starts the built server on data that the last release before inspections saved.

older_data.zip has two revisions and two binders. The commander keeps the one at Bytom, which is at
revision 1, and has ticked page 2 on its list to revision 2. The other is at revision 2.
"""
import pathlib
import zipfile

from large_handbook import call, running_server

with zipfile.ZipFile(pathlib.Path(__file__).with_suffix(".zip")) as saved:
    saved.extractall("data")

with running_server(DATA="data", DATA_THERE="1"):
    binders = call("overview/list")
    assert [it["is_up_to_date"] for it in binders] == [False, True]
    assert not any(it["findings"] or it.get("inspected_at") for it in binders)

    bytom = binders[0]["id"]
    listed = call("swaps/list", binder_id=bytom)
    ticks = [(it["step"]["number"], it["is_ticked"]) for it in listed["instructions"]]
    assert ticks == [("1A", False), ("2", True)] and listed["is_started"]

    # A tab that's still open from that release names the list by just its revisions.
    call("swaps/confirm", seen={"binder_id": bytom, "from": 1, "to": 2})
    assert call("overview/one", id=bytom)["is_up_to_date"]
    assert [it["cause"] for it in call("overview/log", id=bytom)] == ["swapped", "added"]
