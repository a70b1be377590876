#!/usr/bin/env python3
"""Runs the built server with 500 full pages, 100 revisions and 50 binders, and reads them back.
Then it finds fault with every page of every binder, and adds pages with typed numbers.
Last, it loses every page of a binder, and saves every page with characters that can't be seen.
"""
import contextlib
import json
import os
import random
import subprocess
import time
import urllib.error
import urllib.request
import uuid

URL = os.environ["URL"]
LOGIN = {"email": "commander@example.com", "password": "a-long-password"}
browser = urllib.request.build_opener(urllib.request.HTTPCookieProcessor())
headers = {"content-type": "application/json"}
slowest = {}


def call(name, **arguments):
    request = urllib.request.Request(
        f"{URL}/_calls/{name}",
        json.dumps(arguments).encode(),
        {**headers, "idempotency-key": str(uuid.uuid4())},
    )
    with browser.open(request, timeout=30) as reply:
        return json.load(reply)


@contextlib.contextmanager
def running_server(**settings):
    settings |= {"ADMIN_EMAIL": LOGIN["email"], "ADMIN_PASSWORD": LOGIN["password"]}
    server = subprocess.Popen(
        [os.environ["PROGRAM"]], env={**os.environ, **settings}, stderr=subprocess.DEVNULL
    )
    try:
        for _ in range(300):
            with contextlib.suppress(OSError), browser.open(f"{URL}/healthz"):
                break
            time.sleep(0.1)
        call("account/sign_in", **LOGIN)
        yield
    finally:
        server.terminate()
        server.wait()


def full_page(wording):
    line = f"Wycofać załogę ze strefy zagrożenia i zameldować się w bazie, wariant {wording}."
    return {"title": "Procedura", "body": "\n".join([line] * 40)}


def publish():
    call("publishing/publish", reviewed=call("publishing/review")["draft_version"], note="Update")


def fill_handbook():
    """Each revision after the first rewords the page that has its own number."""
    previous = None
    for _ in range(500):
        previous = call("draft/add", previous=previous, content=full_page(1))
    publish()
    for number in range(2, 101):
        call("draft/update", number=str(number), change={"was": full_page(1), "now": full_page(2)})
        publish()


def add_binder(revision):
    details = {"station": f"Station {revision}", "name": "Duty room"}
    return call("binders/add", details=details, revision=revision)


def timed(name, **arguments):
    started = time.monotonic()
    reply = call(name, **arguments)
    took = time.monotonic() - started
    slowest[name] = max(took, slowest.get(name, 0))
    assert took < 5, f"{name} took {took:.0f} s."
    return reply


def inspect(binder_id):
    """Finds the first wording of pages 2 to 100, and finds every other page unusable."""
    worksheet = timed("inspections/worksheet", binder_id=binder_id)
    entries = [
        {"number": it["number"], "mark": "another_sheet", "code": it["wordings"][0]["code"]}
        if len(it["wordings"]) == 2
        else {"number": it["number"], "mark": "unusable"}
        for it in worksheet["numbers"]
    ]
    inspection = {"began": worksheet["start"]["began"], "entries": entries}
    timed("inspections/save", binder_id=binder_id, shown_latest=100, inspection=inspection)


def repair(binder_id):
    was = call("overview/one", id=binder_id)["details"]
    now = {**was, "keeper_id": call("people/list")[0]["id"]}
    call("binders/update", id=binder_id, change={"was": was, "now": now})
    timed("swaps/open", binder_id=binder_id, to=100)
    listed = timed("swaps/list", binder_id=binder_id)
    assert len(listed["instructions"]) == 500
    timed("swaps/set_ticked", number="500", list_id=listed["id"], is_ticked=True)
    timed("swaps/confirm", seen=listed["id"])


def lose_every_page(binder_id):
    worksheet = timed("inspections/worksheet", binder_id=binder_id)
    entries = [{"number": it["number"], "mark": "missing"} for it in worksheet["numbers"]]
    inspection = {"began": worksheet["start"]["began"], "entries": entries}
    timed("inspections/save", binder_id=binder_id, shown_latest=100, inspection=inspection)


def save_with_unseen(number):
    """Saves a page as it is, but for what's dropped. Then gives it a wording full of emoji."""
    was = call("draft/page", number=number)["content"]
    now = {**was, "body": was["body"].replace(".", ".\ufe0f\u200d\0") + "\f" * 50_000}
    assert timed("draft/update", number=number, change={"was": was, "now": now}) == was
    now = {**was, "body": "\n".join(["⚠\ufe0f🧑\u200d🚒" * 5] * 40)}
    assert timed("draft/update", number=number, change={"was": was, "now": now}) == now


def add_typed(number):
    """Returns the number that the page is given, or none if the typed one is refused."""
    try:
        return timed("draft/add", content={**full_page(1), "number": number})
    except urllib.error.HTTPError as refusal:
        assert refusal.code == 400 and json.load(refusal)["field"] == "number"


def search(words):
    """Returns the numbers of the pages that are found."""
    started = time.monotonic()
    contents = call("handbook/contents", revision=None, search=" ".join(words))
    took = time.monotonic() - started
    assert took < 5, f"A search for {len(words)} words took {took:.0f} s."
    return [int(page["number"]) for page in contents["found"]]


def drawn_words(count):
    """Every page has all of these, in some case, so no search can stop early."""
    rng = random.Random(count)
    for word in rng.choices("Wycofać zaloge zagrożenia zameldowac Procedura".split(), k=count):
        start, end = sorted(rng.sample(range(len(word) + 1), 2))
        yield "".join(rng.choice([letter, letter.upper()]) for letter in word[start:end])


if __name__ == "__main__":
    with running_server():
        fill_handbook()
        binders = {revision: add_binder(revision) for revision in range(0, 100, 2)}

        started = time.monotonic()
        overview = call("overview/list")
        print(f"The overview took {time.monotonic() - started:.2f} s.")
        assert [binder["pages_in"] for binder in overview] == [500, *range(98, 0, -2)]

        instructions = call("swaps/list", binder_id=binders[10])["instructions"]
        assert [it["step"]["number"] for it in instructions] == [str(n) for n in range(11, 101)]
        assert len(call("swaps/list", binder_id=binders[0])["instructions"]) == 500

        assert search(["wariant"] * 4000) == list(range(1, 501))
        for count in [1, 10, 100, 1000, 10_000, 100_000]:
            words = list(drawn_words(count))
            assert search([*words, "2."]) == list(range(2, 101))
            assert search([*words, "metan"]) == []

        for revision in range(2, 100, 2):
            inspect(binders[revision])
        overview = timed("overview/list")[1:]
        assert [len(it["findings"]) for it in overview] == list(range(402, 500, 2))
        assert {(it["pages_out"], it["pages_in"]) for it in overview} == {(500, 500)}

        for _ in range(100):
            inspect(binders[98])
        repair(binders[98])
        assert call("overview/one", id=binders[98])["is_up_to_date"]
        assert len(timed("overview/log", id=binders[98])) == 103

        typed = ["9999z", " " * 500_000 + "250a", "100", "9" * 500_000]
        assert [add_typed(number) for number in typed] == ["9999Z", "250A", None, None]
        numbers = [it["number"] for it in call("draft/outline")]
        assert numbers == [*map(str, range(1, 251)), "250A", *map(str, range(251, 501)), "9999Z"]

        lose_every_page(binders[98])
        lost = timed("overview/one", id=binders[98])
        assert (lost["pages_out"], lost["pages_in"]) == (500, 500)
        repair(binders[98])

        for number in range(1, 501):
            save_with_unseen(str(number))
        reviewed = timed("publishing/review")["draft_version"]
        assert timed("publishing/publish", reviewed=reviewed, note="Emoji") == 101
        timed("draft/restore", seen=call("draft/page", number="2"), revision=1)
        assert call("draft/page", number="2")["content"] == full_page(1)
        for name, took in slowest.items():
            print(f"{name} took up to {took:.2f} s.")
