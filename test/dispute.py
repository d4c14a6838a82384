#!/usr/bin/env python3
"""Changes a drama in which hundreds of deals are in dispute, in the way that takes most work.

Half of the deals follow one buyer's premiere, and half its finale. Each holds back the other half's
rights, in one holdback for each medium, and withdrawing the finale makes the halves overlap. The
halves have different buyers, so those holdbacks bind. No set of codes is inside another, so they
can't be compared by any shortcut.

slow/largest_dispute.sh runs this on a full drama.
"""
import itertools
import os

from harness import MANAGER, MEDIA, Client, running_server

DEALS = int(os.environ.get("DEALS", 600))
AGENT = {"name": "ayla", "password": "another long password"}


def timed(label, client, *request):
    client.call(*request)
    print(f"{label}: {client.seconds:.3f} s")
    return client.seconds


def rights(territories, languages, media=MEDIA):
    return {"territories": territories, "languages": languages, "media": media}


def terms(covered, start, days=100, finale=(0, 0), holdbacks=(), buyer="Nova"):
    return {
        "buyer": buyer,
        "rights": covered,
        "start": start,
        "days": days,
        "premiere": {"min_days": 0, "max_days": 0},
        "finale": {"min_days": finale[0], "max_days": finale[1]},
        "holdbacks": [
            {"rights": held, "from": {"event": "start"}, "until": {"event": "end"}}
            for held in holdbacks
        ],
    }


def sell(sent):
    deal = manager.call("POST", f"{drama}/deals", sent)["id"]
    manager.call("POST", f"{drama}/deals/{deal}/confirm", {"revision": 1})
    return deal


# Each deal has two territories of `own` and two languages, and one of each is held back.
def sell_half(start, own, theirs):
    buyer = own[0].rjust(400, "b")  # as long as a name can be, and different only at its end
    holdbacks = [
        rights(theirs[::2] + [territories[i]], languages[-40::2] + [languages[i]], [medium])
        for i, medium in enumerate(MEDIA)
    ]
    for number in range(DEALS // 2):
        t, l = 2 * (number // 20), 2 * (number % 20)
        covered = rights(own[t:t + 2], languages[-40:][l:l + 2])
        sell(terms(covered, start, holdbacks=holdbacks, buyer=buyer))


def amend_reservation(label):
    return min(
        timed(label, agent, "PUT", reservation, reserved | {"revision": revision})
        for revision in itertools.islice(revisions, 5)
    )


with running_server():
    manager = Client(MANAGER)
    manager.call("POST", "/staff", AGENT | {"job": "agent"})
    agent = Client(AGENT)
    drama = manager.add_drama("Ezel")
    territories, languages = manager.accepted_codes(drama)

    spain = rights(["ES"], ["es"])
    first = sell(terms(spain, {"on": "2020-01-01"}, days=400, finale=(50, 300)))
    path = f"{drama}/deals/{first}"
    manager.call("PUT", f"{path}/airings/premiere", {"date": "2020-01-01"})
    manager.call("PUT", f"{path}/airings/finale", {"date": "2020-10-01"})
    east, west = territories[-100:-50], territories[-50:]
    sell_half({"after": {"deal": first, "airing": "premiere", "days": 0}}, east, west)
    sell_half({"after": {"deal": first, "airing": "finale", "days": 0}}, west, east)
    reserved = terms(spain, {"on": "2050-01-01"})
    reservation = f"{drama}/deals/" + agent.call("POST", f"{drama}/deals", reserved)["id"]
    revisions = itertools.count(1)
    usual = amend_reservation("amend a reservation")

    changed = manager.call("DELETE", f"{path}/airings/finale")["changed"]
    assert [deal["status"] for deal in changed].count("disputed") == DEALS // 2

    # An amendment that has nothing to do with the dispute doesn't pay for it.
    assert amend_reservation("amend it during the dispute") < 5 * usual

    # These move hundreds of deals and add no overlap, so every pair has to be compared. They're
    # valid, so they have to be accepted however long that takes.
    manager.call("DELETE", f"{path}/airings/premiere")
    wider = terms(spain, {"on": "2019-12-31"}, days=400, finale=(52, 302))
    timed("move both halves", manager, "PUT", path + "?sold=true", wider | {"revision": 1})
    manager.call("PUT", f"{path}/airings/premiere", {"date": "2019-12-31"})
    manager.call("PUT", f"{path}/airings/finale", {"date": "2020-02-21"})
    early = {"date": "2019-12-30", "force": True}
    timed("force one half back", manager, "PUT", f"{path}/airings/premiere", early)
