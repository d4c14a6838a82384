#!/usr/bin/env python3
"""Fills a drama with stale reservations, and clears them in the time that README.md gives."""
import http.client
import json
import os
import subprocess
import time

MANAGER = {"name": "meral", "password": "a long password"}
NOVA = {
    "buyer": "Nova",
    "rights": {"territories": ["ES"], "languages": ["es"], "media": ["broadcast"]},
    "start": {"on": "2026-03-01"},
    "days": 365,
    "premiere": {"min_days": 0, "max_days": 30},
    "finale": {"min_days": 100, "max_days": 160},
    "holdbacks": [{
        "rights": {"territories": ["ES"], "languages": ["all"], "media": ["streaming"]},
        "from": {"event": "start"},
        "until": {"event": "finale", "days": 90},
    }],
}
headers = {"content-type": "application/json"}


def call(expected_status, method, path, body=None):
    connection = http.client.HTTPConnection("127.0.0.1", int(os.environ["PORT"]), timeout=60)
    connection.request(method, path, body and json.dumps(body), headers)
    response = connection.getresponse()
    reply = response.read()
    assert response.status == expected_status, (method, path, response.status, reply)
    return json.loads(reply)


settings = {"MANAGER_NAME": MANAGER["name"], "MANAGER_PASSWORD": MANAGER["password"]}
server = subprocess.Popen(
    [os.environ["PROGRAM"]], env=os.environ | settings, stdout=subprocess.PIPE
)
try:
    assert server.stdout.readline(), "the server didn't start"
    headers["authorization"] = "Bearer " + call(200, "POST", "/login", MANAGER)["token"]
    drama = "/dramas/" + call(201, "POST", "/dramas", {"title": "Ezel"})["id"]
    for _ in range(1000):
        call(201, "POST", drama + "/deals", NOVA)
    assert call(409, "POST", drama + "/deals", NOVA)["error"] == "too_many_deals"
    listed = call(200, "GET", drama + "/deals")["deals"]

    began = time.monotonic()
    reply = call(200, "POST", drama + "/reservations/clear", {"before": "2026-03-02"})
    seconds = time.monotonic() - began
    print(f"clear: {seconds:.3f} s")
    assert reply == {"canceled": listed} and len(listed) == 1000
    assert seconds < 1
    call(201, "POST", drama + "/deals", NOVA)
finally:
    server.kill()
