#!/usr/bin/env python3
"""Runs the built server with 500 full pages, 100 revisions and 50 binders, and reads them back."""
import contextlib
import json
import os
import random
import subprocess
import time
import urllib.request
import uuid

URL = os.environ["URL"]
LOGIN = {"email": "commander@example.com", "password": "a-long-password"}
browser = urllib.request.build_opener(urllib.request.HTTPCookieProcessor())
headers = {"content-type": "application/json"}


def call(name, **arguments):
    request = urllib.request.Request(
        f"{URL}/_calls/{name}",
        json.dumps(arguments).encode(),
        {**headers, "idempotency-key": str(uuid.uuid4())},
    )
    with browser.open(request, timeout=30) as reply:
        return json.load(reply)


@contextlib.contextmanager
def running_server():
    settings = {"ADMIN_EMAIL": LOGIN["email"], "ADMIN_PASSWORD": LOGIN["password"]}
    server = subprocess.Popen(
        [os.environ["PROGRAM"]], env={**os.environ, **settings}, stderr=subprocess.DEVNULL
    )
    try:
        for _ in range(300):
            with contextlib.suppress(OSError), browser.open(f"{URL}/healthz"):
                break
            time.sleep(0.1)
        call("account/sign_in", **LOGIN)
        yield
    finally:
        server.terminate()
        server.wait()


def full_page(wording):
    line = f"Wycofać załogę ze strefy zagrożenia i zameldować się w bazie, wariant {wording}."
    return {"title": "Procedura", "body": "\n".join([line] * 40)}


def publish():
    call("publishing/publish", reviewed=call("publishing/review")["draft_version"], note="Update")


def fill_handbook():
    """Each revision after the first rewords the page that has its own number."""
    previous = None
    for _ in range(500):
        previous = call("draft/add", previous=previous, content=full_page(1))
    publish()
    for number in range(2, 101):
        call("draft/update", number=str(number), change={"was": full_page(1), "now": full_page(2)})
        publish()


def add_binder(revision):
    details = {"station": f"Station {revision}", "name": "Duty room"}
    return call("binders/add", details=details, revision=revision)


def search(words):
    """Returns the numbers of the pages that are found."""
    started = time.monotonic()
    contents = call("handbook/contents", revision=None, search=" ".join(words))
    took = time.monotonic() - started
    assert took < 5, f"A search for {len(words)} words took {took:.0f} s."
    return [int(page["number"]) for page in contents["found"]]


def drawn_words(count):
    """Every page has all of these, in some case, so no search can stop early."""
    rng = random.Random(count)
    for word in rng.choices("Wycofać zaloge zagrożenia zameldowac Procedura".split(), k=count):
        start, end = sorted(rng.sample(range(len(word) + 1), 2))
        yield "".join(rng.choice([letter, letter.upper()]) for letter in word[start:end])


if __name__ == "__main__":
    with running_server():
        fill_handbook()
        binders = {revision: add_binder(revision) for revision in range(0, 100, 2)}

        started = time.monotonic()
        overview = call("overview/list")
        print(f"The overview took {time.monotonic() - started:.2f} s.")
        assert [binder["pages_in"] for binder in overview] == [500, *range(98, 0, -2)]

        instructions = call("swaps/list", binder_id=binders[10])["instructions"]
        assert [it["step"]["number"] for it in instructions] == [str(n) for n in range(11, 101)]
        assert len(call("swaps/list", binder_id=binders[0])["instructions"]) == 500

        assert search(["wariant"] * 4000) == list(range(1, 501))
        for count in [1, 10, 100, 1000, 10_000, 100_000]:
            words = list(drawn_words(count))
            assert search([*words, "2."]) == list(range(2, 101))
            assert search([*words, "metan"]) == []
