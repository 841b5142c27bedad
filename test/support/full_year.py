"""Plays a year of the longest lists, from the most words, with a large class.

Each list is sent by two callers at once. The server is then killed and started again.
"""
import contextlib
import http.cookiejar
import json
import os
import socket
import subprocess
import sys
import tempfile
import time
import urllib.error
import urllib.request
import uuid
from concurrent.futures import ThreadPoolExecutor

WORDS, LENGTH, CHILDREN, WEEKS = 1600, 30, 35, 52
ADMIN = {"email": "admin@example.com", "password": "a-long-test-password"}

with socket.create_server(("127.0.0.1", 0)) as probe:
    PORT = probe.getsockname()[1]
SITE = f"http://127.0.0.1:{PORT}"
browser = urllib.request.build_opener(
    urllib.request.ProxyHandler({}),
    urllib.request.HTTPCookieProcessor(http.cookiejar.CookieJar()),
)


def call(export, **arguments):
    headers = {"content-type": "application/json", "origin": SITE, "idempotency-key": uuid.uuid4().hex}
    request = urllib.request.Request(f"{SITE}/_calls/{export}", json.dumps(arguments).encode(), headers)
    with browser.open(request, timeout=30) as reply:
        return json.load(reply)


@contextlib.contextmanager
def server(data):
    settings = {
        "PORT": str(PORT),
        "DATA": data,
        "ADMIN_EMAIL": ADMIN["email"],
        "ADMIN_PASSWORD": ADMIN["password"],
    }
    with subprocess.Popen([sys.argv[1]], env=settings, stderr=subprocess.DEVNULL) as process:
        try:
            wait_until_up()
            call("account/sign_in", **ADMIN)
            yield
        finally:
            process.kill()


def wait_until_up():
    for _ in range(300):
        with contextlib.suppress(OSError), browser.open(f"{SITE}/healthz", timeout=1):
            return
        time.sleep(0.1)
    sys.exit("The server didn't start.")


def try_marking(seen, right):
    try:
        call("lists/mark", seen=seen, right=right)
        return True
    except urllib.error.HTTPError as refusal:
        message = refusal.read().decode()
        assert "already marked" in message, message
        return False


def play_week(pool, child_id, week):
    """Every child misses the first word every week, and gets the rest right."""
    seen = call("lists/this_week", child_id=child_id)["list"]
    words = [entry["word"]["spelling"] for entry in seen["entries"]]
    assert seen["number"] == week and words[0] == "word0", seen
    assert len(words) == len(set(words)) == LENGTH, words
    assert sorted(pool.map(lambda _: try_marking(seen, words[1:]), range(2))) == [False, True]


def play_year():
    class_id = call("classes/add", settings={"name": "Oaks", "list_length": LENGTH})
    call("words/add", class_id=class_id, text="\n".join(f"word{n}: {'s' * 200}" for n in range(WORDS)))
    call("children/add", class_id=class_id, names="\n".join(f"Child {n}" for n in range(CHILDREN)))
    with ThreadPoolExecutor(2) as pool:
        for family in call("children/families", class_id=class_id):
            for week in range(1, WEEKS + 1):
                play_week(pool, family["child"]["id"], week)
    return class_id


def check_overview(class_id):
    started = time.monotonic()
    overview = call("overview/of_class", class_id=class_id)
    print(f"The overview took {time.monotonic() - started:.2f} s.")
    tricky = [(word["spelling"], word["times_missed"]) for word in overview["tricky_words"]]
    assert tricky == [("word0", CHILDREN * WEEKS)], tricky


with tempfile.TemporaryDirectory() as folder:
    with server(folder):
        played = play_year()
    with server(folder):
        check_overview(played)
