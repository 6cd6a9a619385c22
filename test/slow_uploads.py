#!/usr/bin/env python3
"""Trickles proposals of real sizes into the built server, while their team goes on working."""
import json
import threading
import time
from concurrent.futures import ThreadPoolExecutor

from helpers.api import new_team, server, sign_up
from helpers.tables import as_json, tree


def while_uploading(senders, vocabulary, merge_count, meanwhile):
    """Sends proposals at 20 KB/s until `meanwhile` is done, and then at full speed. Returns their replies."""
    body = json.dumps({"merges": as_json(tree(merge_count, stem_size=2))}).encode()
    is_done = threading.Event()

    def pieces():
        for at in range(0, len(body), 2_000):
            yield body[at : at + 2_000]
            is_done.wait(0.1)

    with ThreadPoolExecutor() as pool:
        uploads = [pool.submit(each.send, "POST", vocabulary.path + "/proposals", pieces(), len(body)) for each in senders]
        time.sleep(1)
        try:
            meanwhile()
            assert not any(upload.done() for upload in uploads)
        finally:
            is_done.set()
    return [upload.result() for upload in uploads]


def check_review(team, senders):
    english = team.new_vocabulary("english")
    first = english.propose([(b"t", b"h")])
    replies = while_uploading(senders, english, 50_000, lambda: english.reject(first))
    assert sorted((status, body["number"]) for status, body in replies) == [(201, 2), (201, 3)]


def check_rename(team, bob):
    german = team.new_vocabulary("german")

    def rename():
        german.rename("de")
        refusal = team.owner.post(team.path + "/vocabularies", {"name": "german"}, 409)
        assert refusal["error"] == "name_taken" and refusal["message"].endswith(" de")

    assert while_uploading([bob], german, 5_000, rename) == [(201, {"number": 1, "status": "open"})]
    assert [each["proposed_by"] for each in team.vocabulary("de").get("/proposals")["items"]] == ["bob"]


def check_dismissal(team, bob):
    french = team.new_vocabulary("french")
    french.publish([(b"t", b"h")])
    job, key_path = team.new_key()

    def dismiss():
        team.owner.delete(key_path)
        team.owner.delete(team.path + "/members/bob")
        french.used_by(job).download(1, status=401)

    assert [status for status, _ in while_uploading([bob, bob], french, 100_000, dismiss)] == [404, 404]
    assert french.get("/proposals?status=open")["items"] == []


def check_largest_body(team):
    path = team.new_vocabulary("dutch").path + "/proposals"
    largest = b'{"merges":[{"left":"6f","right":"6e"}]}'.ljust(16 << 20)
    for body, status in [(largest, 201), (largest + b" ", 413)]:
        assert team.owner.send("POST", path, body)[0] == status


with server():
    lab = new_team(sign_up("ann"))
    bob, cyd = lab.new_researcher("bob"), lab.new_researcher("cyd")
    check_review(lab, [bob, cyd])
    check_rename(lab, bob)
    check_dismissal(lab, bob)
    check_largest_body(lab)
