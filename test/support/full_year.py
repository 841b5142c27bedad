"""Plays a year of the longest lists, from the most words, with a large class.

Each list is marked by two parents at once. The server is then killed and started again.
Last, each child of the largest class is given the largest plan.
"""
import contextlib
import http.cookiejar
import json
import re
import socket
import subprocess
import sys
import tempfile
import threading
import time
import urllib.error
import urllib.request
import uuid
from collections import Counter
from concurrent.futures import ThreadPoolExecutor
from pathlib import Path

WORDS, LENGTH, CHILDREN, WEEKS = 1600, 30, 35, 52
MAX_CHILDREN, MAX_OWN_WORDS, MAX_KEPT = 300, 100, 15
PARENTS = ["ann", "bo"]
PASSWORD = "a-long-test-password"

with socket.create_server(("127.0.0.1", 0)) as probe:
    PORT = probe.getsockname()[1]
SITE = f"http://127.0.0.1:{PORT}"
browsers = {
    person: urllib.request.build_opener(
        urllib.request.ProxyHandler({}),
        urllib.request.HTTPCookieProcessor(http.cookiejar.CookieJar()),
    )
    for person in ["admin", *PARENTS]
}


def call(person, export, **arguments):
    headers = {"content-type": "application/json", "origin": SITE, "idempotency-key": uuid.uuid4().hex}
    request = urllib.request.Request(f"{SITE}/_calls/{export}", json.dumps(arguments).encode(), headers)
    with browsers[person].open(request, timeout=30) as reply:
        return json.load(reply)


def sign_in(person):
    call(person, "account/sign_in", email=f"{person}@example.com", password=PASSWORD)


@contextlib.contextmanager
def server(folder):
    """Yields the server's log, which its invitations are printed in."""
    settings = {
        "PORT": str(PORT),
        "DATA": str(folder / "data"),
        "SMTP": "log",
        "ADMIN_EMAIL": "admin@example.com",
        "ADMIN_PASSWORD": PASSWORD,
    }
    log = folder / "log"
    with log.open("w") as output, subprocess.Popen([sys.argv[1]], env=settings, stderr=output) as process:
        try:
            wait_until_up()
            sign_in("admin")
            yield log
        finally:
            process.kill()


def wait_until_up():
    for _ in range(300):
        with contextlib.suppress(OSError), browsers["admin"].open(f"{SITE}/healthz", timeout=1):
            return
        time.sleep(0.1)
    sys.exit("The server didn't start.")


def accept_invitation(parent, log):
    """Follows the one link in the server's log that hasn't been used yet, and signs in."""
    for _ in range(300):
        codes = list(dict.fromkeys(re.findall(r"/reset#([\w.-]+)", log.read_text())))
        if len(codes) > PARENTS.index(parent):
            call(parent, "reset/set_password", code=codes[-1], password=PASSWORD)
            return sign_in(parent)
        time.sleep(0.1)
    sys.exit(f"No invitation was sent to {parent}.")


def try_marking(parent, seen, right, start):
    start.wait(timeout=30)
    try:
        call(parent, "lists/mark", seen=seen, right=right)
        return None
    except urllib.error.HTTPError as refusal:
        return refusal.read().decode()


def play_week(pool, child_id, week):
    """Every child misses the first word every week, and Bo thinks that they missed the last too.

    Returns whose marks were accepted, and the words that they left unticked.
    """
    seen = call("ann", "lists/this_week", child_id=child_id)["list"]
    words = [entry["word"]["spelling"] for entry in seen["entries"]]
    assert seen["number"] == week and words[0] == "word0", seen
    assert len(words) == len(set(words)) == LENGTH, words

    ticks, start = {"ann": words[1:], "bo": words[1:-1]}, threading.Barrier(2)
    tries = {parent: pool.submit(try_marking, parent, seen, ticks[parent], start) for parent in PARENTS}
    [winner] = [parent for parent in PARENTS if tries[parent].result() is None]
    [refusal] = [tries[parent].result() for parent in PARENTS if parent != winner]
    assert f"{winner} has already marked" in refusal, refusal
    return winner, [word for word in words if word not in ticks[winner]]


def set_up_class(log):
    """Ann and Bo are the parents of every child. Returns the class's id, and the children's."""
    class_id = call("admin", "classes/add", settings={"name": "Oaks", "list_length": LENGTH})
    call("admin", "words/add", class_id=class_id, text="\n".join(f"{n}. word{n}: {'s' * 200}" for n in range(WORDS)))
    call("admin", "children/add", class_id=class_id, names="\n".join(f"Child {n}" for n in range(CHILDREN)))
    child_ids = [family["child"]["id"] for family in call("admin", "children/families", class_id=class_id)]
    for parent in PARENTS:
        for child_id in child_ids:
            call("admin", "parents/add", child_id=child_id, name=parent, email=f"{parent}@example.com")
        accept_invitation(parent, log)
    return class_id, child_ids


def check_saved(child_id, accepted):
    saved = [
        (past["marked_by"], [mark["word"]["spelling"] for mark in past["marks"] if not mark["is_right"]])
        for past in call("bo", "lists/past", child_id=child_id)
    ]
    assert saved == accepted, (saved, accepted)


def check_overview(class_id, years):
    started = time.monotonic()
    overview = call("admin", "overview/of_class", class_id=class_id)
    print(f"The overview took {time.monotonic() - started:.2f} s.")
    tricky = [(word["spelling"], word["times_missed"]) for word in overview["tricky_words"]]
    assert tricky[0] == ("word0", CHILDREN * WEEKS), tricky

    # Each missed word is on the next list, so a child is only stuck on those from their last.
    misses = Counter(word for year in years for _, missed in year for word in missed)
    stuck = {word for year in years for word in year[-1][1]}
    in_order = (f"word{n}" for n in range(WORDS))
    assert tricky == [(word, misses[word]) for word in in_order if word in stuck and misses[word] >= 2], tricky


def check_full_class(class_id):
    """The largest class still opens, and takes nobody else."""
    call("admin", "children/add", class_id=class_id, names="\n".join(map(str, range(CHILDREN, MAX_CHILDREN))))
    with contextlib.suppress(urllib.error.HTTPError):
        call("admin", "children/add", class_id=class_id, names="One too many")
    assert len(call("admin", "overview/of_class", class_id=class_id)["children"]) == MAX_CHILDREN


def check_kept_places(class_id, child_ids):
    """The year ends in a wave of checks, so the most places that can be kept change every list."""
    def open_list(child_id):
        return call("ann", "lists/this_week", child_id=child_id)["list"]

    def overview():
        return call("admin", "overview/of_class", class_id=class_id)

    lists_before, overview_before = list(map(open_list, child_ids)), overview()
    saved = call("admin", "classes/one", id=class_id)["settings"]
    call("admin", "classes/update", id=class_id, change={"was": saved, "now": {**saved, "kept_places": MAX_KEPT}})
    assert overview() == overview_before
    for child_id, before in zip(child_ids, lists_before):
        after = open_list(child_id)
        assert after != before and after["entries"][:-MAX_KEPT] == before["entries"][:-MAX_KEPT], after
        assert [entry["reason"] for entry in after["entries"][-MAX_KEPT:]] == ["new"] * MAX_KEPT, after
        call("ann", "lists/mark", seen=after, right=[])


def check_late_lists(class_id):
    """In the largest class, a new word starts a week only once the children have been without a list."""
    def test_days():
        return [child["test_day"] for child in call("admin", "overview/of_class", class_id=class_id)["children"]]

    def remove_and_add(words):
        call("admin", "words/remove", class_id=class_id, spellings=words)
        call("admin", "words/add", class_id=class_id, text="\n".join(words))

    before = test_days()
    remove_and_add(["word0"])
    assert test_days() == before
    remove_and_add([f"word{n}" for n in range(WORDS)])
    [new_day] = set(test_days())
    assert new_day not in before, new_day


def long_word(number):
    """It has 40 letters, which with --wide take four bytes each."""
    first_letter = 0x10428 if "--wide" in sys.argv else ord("a")
    return "".join(chr(first_letter + int(digit)) for digit in f"{number:040}")


def give_largest_plans():
    """Each child passes over all but the last word, and one of those is then corrected.

    Returns the last child's id.
    """
    class_id = call("admin", "classes/add", settings={"name": "Elms", "list_length": 1})
    call("admin", "words/add", class_id=class_id, text="\n".join(map(long_word, range(WORDS))))
    call("admin", "children/add", class_id=class_id, names="\n".join(map(str, range(MAX_CHILDREN))))
    own_words = "\n".join(f"•\t{long_word(WORDS + n)}: {long_word(n) * 5}" for n in range(MAX_OWN_WORDS))
    for family in call("admin", "children/families", class_id=class_id):
        child_id = family["child"]["id"]
        call("admin", "plans/start_at", child_id=child_id, first=long_word(WORDS - 1))
        call("admin", "plans/add_words", child_id=child_id, text=own_words)
    for length in [LENGTH, 0, LENGTH + 1]:
        with contextlib.suppress(urllib.error.HTTPError):
            saved = call("admin", "plans/of_child", child_id=child_id).get("own_length")
            call("admin", "plans/set_length", child_id=child_id, change={"was": saved, "now": length})
    correction = {"was": {"spelling": long_word(0)}, "now": {"spelling": "owl"}}
    call("admin", "words/update", class_id=class_id, old_spelling=long_word(0), change=correction)
    return child_id


def check_largest_plan(child_id):
    passed_over = call("admin", "plans/of_child", child_id=child_id)["passed_over"]
    assert passed_over == ["owl", *map(long_word, range(1, WORDS - 1))]
    entries = call("admin", "lists/this_week", child_id=child_id)["list"]["entries"]
    assert [entry["word"]["spelling"] for entry in entries] == [long_word(WORDS + n) for n in range(LENGTH)]
    assert call("admin", "reports/of_child", child_id=child_id)["tally"]["untried"] == MAX_OWN_WORDS + 1


with tempfile.TemporaryDirectory() as folder:
    with server(Path(folder)) as server_log, ThreadPoolExecutor(2) as threads:
        oaks, children = set_up_class(server_log)
        played = {child: [play_week(threads, child, week) for week in range(1, WEEKS + 1)] for child in children}
    print("Races won:", dict(Counter(winner for year in played.values() for winner, _ in year)))
    with server(Path(folder)):
        for child in children:
            check_saved(child, played[child])
        check_overview(oaks, played.values())
        check_full_class(oaks)
        check_kept_places(oaks, children)
        check_late_lists(oaks)
        planned = give_largest_plans()
    with server(Path(folder)):
        check_largest_plan(planned)
