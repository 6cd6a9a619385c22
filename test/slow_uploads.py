#!/usr/bin/env python3
"""Trickles proposals of real sizes into the built server, while their team goes on working."""
import contextlib
import http.client
import json
import os
import threading
import time
from concurrent.futures import ThreadPoolExecutor

from real_size import as_json, call, publish, server, tree

PASSWORD = "a long password"


def send(token, method, path, body=None, size=0):
    """Returns the reply's status and its body."""
    with contextlib.closing(http.client.HTTPConnection("127.0.0.1", int(os.environ["PORT"]))) as connection:
        connection.request(method, path, body, {"authorization": f"Bearer {token}", "content-length": size})
        reply = connection.getresponse()
        return reply.status, json.loads(reply.read() or "null")


def while_uploading(senders, vocabulary, merge_count, meanwhile):
    """Sends proposals at 20 KB/s until `meanwhile` is done, and then at full speed. Returns their replies."""
    body = json.dumps({"merges": as_json(tree(merge_count, stem_size=2))}).encode()
    is_done = threading.Event()

    def pieces():
        for at in range(0, len(body), 2_000):
            yield body[at : at + 2_000]
            is_done.wait(0.1)

    with ThreadPoolExecutor() as pool:
        uploads = [pool.submit(send, each, "POST", vocabulary + "/proposals", pieces(), len(body)) for each in senders]
        time.sleep(1)
        try:
            meanwhile()
            assert not any(upload.done() for upload in uploads)
        finally:
            is_done.set()
    return [upload.result() for upload in uploads]


def new_vocabulary(name):
    call(ann, team + "/vocabularies", {"name": name}, 201)
    return f"{team}/vocabularies/{name}"


def review():
    assert send(ann, "POST", english + "/proposals/1/reject", b"{}", 2)[0] == 204


def dismiss_bob():
    assert send(ann, "DELETE", f"{team}/keys/{key['id']}")[0] == 204
    assert send(ann, "DELETE", team + "/members/bob")[0] == 204
    call(key["key"], french + "/versions/1/merges.csv", status=401)


def rename_german():
    call(ann, german + "/rename", {"name": "de"})
    refusal = call(ann, team + "/vocabularies", {"name": "german"}, 409)
    assert refusal["error"] == "name_taken" and refusal["message"].endswith(" de")


with server():
    ann, bob, cyd = (
        call(None, "/accounts", {"name": name, "password": PASSWORD})["token"] for name in ["ann", "bob", "cyd"]
    )
    team = "/teams/" + call(ann, "/teams", {"name": "lab"}, 201)["id"]
    key = call(ann, team + "/keys", {"label": "job", "password": PASSWORD}, 201)
    role = b'{"role":"researcher"}'
    for name in ["bob", "cyd"]:
        assert send(ann, "PUT", f"{team}/members/{name}", role, len(role))[0] == 204

    english = new_vocabulary("english")
    call(ann, english + "/proposals", {"merges": as_json([(b"t", b"h")])}, 201)
    replies = while_uploading([bob, cyd], english, 50_000, review)
    assert sorted((status, body["number"]) for status, body in replies) == [(201, 2), (201, 3)]

    german = new_vocabulary("german")
    assert while_uploading([bob], german, 5_000, rename_german) == [(201, {"number": 1, "status": "open"})]
    assert [each["proposed_by"] for each in call(ann, team + "/vocabularies/de/proposals")["items"]] == ["bob"]

    french = new_vocabulary("french")
    publish(ann, french, [(b"t", b"h")])
    assert [status for status, _ in while_uploading([bob, bob], french, 100_000, dismiss_bob)] == [404, 404]
    assert call(ann, french + "/proposals?status=open")["items"] == []

    largest = b'{"merges":[{"left":"6f","right":"6e"}]}'.ljust(16 << 20)
    for body, status in [(largest, 201), (largest + b" ", 413)]:
        assert send(ann, "POST", french + "/proposals", body, len(body))[0] == status
