#!/usr/bin/env python3
"""Fills one drama to its limits, and times each route on it.

Run it in an empty folder, with the built server's path in PROGRAM and a free port in PORT.

The 1,000 deals form one chain and all cover the same days. Each has five holdbacks that list nearly
every territory, and that miss the other deals only by their medium, which is compared last.

A second drama has chains of 500 and 450 deals, and a forced airing puts the first in dispute with
all of the second. An amendment then has to compare each of those overlaps with the old ones.

In a third, 999 deals are secured behind one broadcast, and each waits out all of its holdbacks.

A fourth has a chain like the first that's only reserved, and is cleared.
"""
import pathlib
import sys
import time

sys.path.insert(0, str(pathlib.Path(__file__).resolve().parent.parent / "test"))
from harness import MANAGER, MEDIA, Client, running_server

DEALS = 1000
HOLDBACKS = 5
slowest = {}


def note_time(label, seconds):
    slowest[label] = max(slowest.get(label, 0), seconds)


def timed(label, *request):
    reply = manager.call(*request)
    note_time(label, manager.seconds)
    return reply


def add_drama(title):
    drama = manager.add_drama(title)
    note_time("add a drama", manager.seconds)
    return drama


def terms(number, begins, territories, languages):
    holdback = {
        "rights": {"territories": territories, "languages": languages, "media": ["streaming"]},
        "from": {"event": "start"},
        "until": {"event": "end"},
    }
    return {
        "buyer": str(number).rjust(400, "b"),
        "rights": {
            "territories": [territories[number % len(territories)]],
            "languages": [languages[-1 - number // len(territories)]],
            "media": ["broadcast"],
        },
        "start": begins,
        "days": 3650,
        "premiere": {"min_days": 0, "max_days": 1},
        "finale": {"min_days": 0, "max_days": 100},
        "holdbacks": [holdback] * HOLDBACKS,
    }


def sell_chain(drama, date, all_rights):
    deals, begins = [], {"on": date}
    for rights in all_rights:
        holdback = {"rights": rights, "from": {"event": "start"}, "until": {"event": "end"}}
        sent = {
            "buyer": date.rjust(400, "b"),
            "rights": rights,
            "start": begins,
            "days": 100,
            "premiere": {"min_days": 0, "max_days": 0},
            "finale": {"min_days": 0, "max_days": 0},
            "holdbacks": [holdback] * HOLDBACKS,
        }
        deal = timed("reserve", "POST", drama + "/deals", sent)["id"]
        deals.append((f"{drama}/deals/{deal}", sent))
        timed("confirm", "POST", deals[-1][0] + "/confirm", {"revision": 1})
        begins = {"after": {"deal": deal, "airing": "premiere", "days": 0}}
    return deals


def time_a_dispute(territories, languages):
    drama = add_drama("Anne")
    # The deals of each chain share no rights, but each shares some with every deal of the other.
    early = sell_chain(drama, "2020-01-01", [
        {"territories": territories[i::25], "languages": languages[j::20], "media": MEDIA}
        for i in range(25) for j in range(20)
    ])
    sell_chain(drama, "2021-01-01", [
        {
            "territories": territories[25 * i:25 * (i + 1)],
            "languages": languages[20 * j:20 * (j + 1)],
            "media": [medium],
        }
        for i in range(10) for j in range(9) for medium in MEDIA
    ])
    path, sent = early[0]
    late = {"date": "2020-12-01", "force": True}
    changed = timed("force a dispute", "PUT", path + "/airings/premiere", late)["changed"]
    assert [deal["status"] for deal in changed[1:]] == ["disputed"] * (len(early) - 1)
    timed("amend in a dispute", "PUT", path + "?sold=true", sent | {"buyer": "c", "revision": 1})


def time_secured_deals(territories, languages):
    drama = add_drama("Sila")
    first = terms(0, {"on": "2020-01-01"}, territories, languages)
    first["holdbacks"] = [first["holdbacks"][0] | {"until": {"event": "finale"}}] * HOLDBACKS
    deal = timed("reserve", "POST", drama + "/deals", first)["id"]
    path, begins = f"{drama}/deals/{deal}", {"after": {"deal": deal, "airing": "finale", "days": 1}}
    timed("confirm", "POST", path + "/confirm", {"revision": 1})
    for number in range(1, DEALS):
        sent = terms(number, begins, territories, languages)
        sent["rights"]["media"] = ["streaming"]
        sent["holdbacks"][0]["rights"]["media"] = ["pay_tv"]
        follower = timed("reserve", "POST", drama + "/deals", sent)["id"]
        secured = timed("secure", "POST", f"{drama}/deals/{follower}/secure", {"revision": 1})
        assert secured["status"] == "secured"

    later = first | {"start": {"on": "2020-02-01"}, "revision": 1}
    amended = timed("amend before secured deals", "PUT", path + "?sold=true", later)
    assert [each["reason"] for each in amended["conflicts"]] == ["waited_out"] * (DEALS - 1)
    late = {"date": "2020-03-01", "force": True}
    for label, method, airing, body, status in [
        ("force before secured deals", "PUT", "premiere", late, "secured"),
        ("record before secured deals", "PUT", "finale", {"date": "2020-04-01"}, "confirmed"),
        ("withdraw before secured deals", "DELETE", "finale", None, "secured"),
    ]:
        changed = timed(label, method, f"{path}/airings/{airing}", body)["changed"]
        assert [each["status"] for each in changed] == ["confirmed"] + [status] * (DEALS - 1)
    timed("list", "GET", drama + "/deals")
    ask = "/availability?territory=all&language=all&medium=streaming&medium=pay_tv&from=2020-01-01"
    obstacles = timed("availability", "GET", drama + ask)["obstacles"]
    assert [each["after"] for each in obstacles if "after" in each] == [begins["after"]] * HOLDBACKS


def time_clearing(territories, languages):
    drama = add_drama("Cukur")
    begins = {"on": "2020-01-01"}
    for number in range(DEALS):
        sent = terms(number, begins, territories, languages)
        sent["rights"] |= {"territories": territories, "languages": languages}
        deal = timed("reserve", "POST", drama + "/deals", sent)["id"]
        begins = {"after": {"deal": deal, "airing": "premiere", "days": 0}}

    listed = timed("list", "GET", drama + "/deals")["deals"]
    for label, before, canceled in [
        ("clear before a live deal", listed[-1]["dates"]["start"]["latest"], []),
        ("clear", "2026-01-01", listed),
    ]:
        reply = timed(label, "POST", drama + "/reservations/clear", {"before": before})
        assert reply["canceled"] == canceled


# Returns how many deals are left in it.
def time_a_chain(drama, territories, languages):
    paths, begins = [], {"on": "2020-01-01"}
    for number in range(DEALS):
        sent = terms(number, begins, territories, languages)
        deal = timed("reserve", "POST", drama + "/deals", sent)["id"]
        paths.append(f"{drama}/deals/{deal}")
        timed("confirm", "POST", paths[-1] + "/confirm", {"revision": 1})
        begins = {"after": {"deal": deal, "airing": "premiere", "days": 0}}
    manager.call("POST", drama + "/deals", sent, expect=409)

    later = terms(0, {"on": "2020-02-01"}, territories, languages)
    timed("amend", "PUT", paths[0] + "?sold=true", later | {"revision": 1})
    premiere = paths[0] + "/airings/premiere"
    for label, method, body in [
        ("record", "PUT", {"date": "2020-02-01"}),
        ("force", "PUT", {"date": "2020-03-01", "force": True}),
        ("withdraw", "DELETE", None),
    ]:
        assert len(timed(label, method, premiere, body)["changed"]) == DEALS
    timed("cancel", "DELETE", paths.pop() + "?sold=true")
    timed("show", "GET", paths[-1])
    ask = "/availability?territory=all&language=all&medium=streaming&from=2020-01-01"
    report = timed("availability", "GET", drama + ask)
    assert len(report["obstacles"]) == len(paths) * HOLDBACKS
    return len(paths)


try:
    with running_server():
        manager = Client(MANAGER)
        note_time("log in", manager.seconds)
        ezel = add_drama("Ezel")
        codes = manager.accepted_codes(ezel)
        left = time_a_chain(ezel, *codes)

    began = time.monotonic()
    with running_server():
        note_time("start", time.monotonic() - began)
        listed = timed("list", "GET", ezel + "/deals")["deals"]
        assert [deal["status"] for deal in listed] == ["confirmed"] * left
        time_a_dispute(*codes)
        time_secured_deals(*codes)
        time_clearing(*codes)
finally:
    for label, seconds in slowest.items():
        print(f"{label}: {seconds:.3f} s")
