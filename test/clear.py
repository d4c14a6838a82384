#!/usr/bin/env python3
"""Fills a drama with stale reservations, and clears them in the time that README.md gives."""
import time

from harness import MANAGER, Client, running_server

NOVA = {
    "buyer": "Nova",
    "rights": {"territories": ["ES"], "languages": ["es"], "media": ["broadcast"]},
    "start": {"on": "2026-03-01"},
    "days": 365,
    "premiere": {"min_days": 0, "max_days": 30},
    "finale": {"min_days": 100, "max_days": 160},
    "holdbacks": [{
        "rights": {"territories": ["ES"], "languages": ["all"], "media": ["streaming"]},
        "from": {"event": "start"},
        "until": {"event": "finale", "days": 90},
    }],
}

with running_server():
    manager = Client(MANAGER)
    drama = manager.add_drama("Ezel")
    for _ in range(1000):
        manager.call("POST", drama + "/deals", NOVA, expect=201)
    assert manager.call("POST", drama + "/deals", NOVA, expect=409)["error"] == "too_many_deals"
    listed = manager.call("GET", drama + "/deals", expect=200)["deals"]

    before = {"before": "2026-03-02"}
    began = time.monotonic()
    reply = manager.call("POST", drama + "/reservations/clear", before, expect=200)
    seconds = time.monotonic() - began
    print(f"clear: {seconds:.3f} s")
    assert reply == {"canceled": listed} and len(listed) == 1000
    assert seconds < 1
    manager.call("POST", drama + "/deals", NOVA, expect=201)
