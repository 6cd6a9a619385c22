#!/usr/bin/env python3
"""Checks that saved replies and an open pruning outlast replacing the program.

If OLD_PROGRAM names an older build, that one saves them. Otherwise this is only a restart.
"""
import os

from helpers.api import new_team, server, sign_up


def write_with_keys(english, ann, bob):
    return [
        english.used_by(bob.with_idempotency_key("propose")).propose(
            [(b"o", b"n")], retract=[b"th"], with_dependents=True
        ),
        english.used_by(bob.with_idempotency_key("retract")).retract(b"in"),
        english.used_by(ann.with_idempotency_key("rename")).rename("en"),
    ]


with server(os.environ.get("OLD_PROGRAM")):
    ann = sign_up("ann")
    team = new_team(ann)
    bob, english = team.new_researcher("bob"), team.new_vocabulary("english")
    english.used_by(bob).publish([(b"t", b"h"), (b"th", b"e"), (b"i", b"n")])
    proposal, version, renamed = write_with_keys(english, ann, bob)
    assert (proposal["number"], version["number"], renamed["name"]) == (2, 2, "en")

with server():
    assert write_with_keys(english, ann, bob) == [proposal, version, renamed]

    shown = english.show(proposal)
    assert shown["based_on"] == 1
    assert shown["retracts"] == [
        {"rank": 0, "left": "74", "right": "68", "token": "7468", "named": True},
        {"rank": 1, "left": "7468", "right": "65", "token": "746865", "named": False},
    ]
    assert english.approve(proposal)["number"] == 3
    assert english.download(3) == "rank,left,right,token\r\n0,6f,6e,6f6e\r\n"
