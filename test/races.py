#!/usr/bin/env python3
"""Has banders and the leader race on two copies of the built server."""
from concurrent.futures import ThreadPoolExecutor

from copies import DAY, call, fit, run, stock_kit


def repeats():
    """On a new station, each of 25 numbers is sent four times at once, to both copies."""
    kit = call("POST", "/kits", {"name": "Dune"})["id"]
    stock_kit(kit, "2811-12301", 100)
    with ThreadPoolExecutor(4) as pool:
        for band in range(281112301, 281112326):
            entries = pool.map(lambda i: fit(kit, str(band), i % 2), range(4))
            assert sorted(entry["standing"] for entry in entries) == ["counted"] + ["held"] * 3
    (stock,) = call("GET", "/stock")["sizes"]
    assert (stock["fitted"], stock["in_kit"]) == (25, 75), stock


def crowds():
    """After 5,000 entries, up to 32 banders at once fit a band, and then all replace it."""
    kit = call("POST", "/kits", {"name": "Cove"})["id"]
    for first in range(10000, 16000, 1000):
        stock_kit(kit, str(first), 1000)
    for band in range(10000, 15000):
        fit(kit, str(band))

    replacement = {"kind": "replaced", "day": DAY, "kit_id": kit, "species": "S0"}
    band = 15000
    for banders in [2] * 100 + [32] * 3:

        def replace(i):
            bands = {"old_band": str(band), "band": str(band + 1 + i)}
            return call("POST", "/entries", {**replacement, **bands}, i % 2)

        for send, problem in [(lambda i: fit(kit, str(band), i % 2), "already_used"), (replace, "already_replaced")]:
            with ThreadPoolExecutor(banders) as pool:
                problems = sorted(entry["problems"] for entry in pool.map(send, range(banders)))
            assert problems == [[]] + [[problem]] * (banders - 1), problems
        band += 1 + banders


def races_with_the_leader():
    """The leader accepts a held fitting of each of 100 bands, just as a bander fits it."""
    kit = call("POST", "/kits", {"name": "Reef"})["id"]
    held = {band: fit(kit, str(band))["id"] for band in range(20000, 20100)}
    stock_kit(kit, "20000", 100)
    for band, id in held.items():
        resolution = {"note": "x", "decisions": [{"entry_id": id, "action": "accept"}]}
        with ThreadPoolExecutor(1) as pool:
            accepting = pool.submit(call, "POST", "/resolutions", resolution)
            problems = fit(kit, str(band), 1)["problems"]
        if refusal := accepting.exception():
            assert problems == [] and '"code":"already_used"' in str(refusal), refusal
        else:
            assert problems == ["already_used"], problems


run([repeats, crowds, races_with_the_leader])
