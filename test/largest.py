#!/usr/bin/env python3
"""Sends the built server the largest inputs that its limits allow."""
import datetime

from copies import DAY, LAST_YEAR, TODAY, call, fit, run, stock_kit


def largest_string():
    """A string of 1000 with the longest numbers, full pages of findings, and 100 decisions at once."""
    kit = call("POST", "/kits", {"name": "Marsh"})["id"]
    first = 1234567890123000
    stock_kit(kit, str(first), 1000)
    ids = [fit(kit, str(first + 2 * i))["id"] for i in range(100)]
    assert len(call("GET", "/skips")["items"]) == 20
    for i in range(25):
        fit(kit, str(first + 2 * i))
    assert len(call("GET", "/conflicts")["items"]) == 20

    decisions = [
        {"entry_id": id, "action": "correct", "changes": {"band": str(first + i)}}
        for i, id in enumerate(ids)
    ]
    assert len(call("POST", "/resolutions", {"note": "x" * 1000, "decisions": decisions})["entries"]) == 200
    assert call("GET", "/skips")["items"] == []
    assert call("GET", f"/kits/{kit}/contents")["sizes"][0]["count"] == 900


def largest_years():
    """Three years in which 110 species are caught every day, which nearly fills a request."""
    for year in range(LAST_YEAR - 3, LAST_YEAR):
        days = [str(datetime.date(year, 1, 1) + datetime.timedelta(n)) for n in range(365)]
        catches = [{"day": day, "species": f"S{n}", "birds": 9} for day in days for n in range(110)]
        call("PUT", f"/past-catches/{year}", {"catches": catches})
        assert len(call("GET", f"/past-catches/{year}")["catches"]) == len(catches)

    forecast = call("GET", f"/forecast?through={TODAY + datetime.timedelta(363)}&years=30")
    (outlook,) = forecast["sizes"]
    assert outlook["needed"] == max(season["birds"] for season in forecast["seasons"]) > 350_000
    assert outlook["on_hand"] + outlook["order"]["bands"] >= outlook["needed"] * 1.1


def largest_stocktakes():
    """100 strings of 1000 in one kit, which has one fewer of each for 100 nights."""
    kit, other = (call("POST", "/kits", {"name": name})["id"] for name in ["Point", "Ridge"])
    firsts = [2234567890000000 + 1000 * n for n in range(100)]
    for first in firsts:
        stock_kit(kit, str(first), 1000)

    def find(kit, night):
        day = datetime.date.fromisoformat(DAY) + datetime.timedelta(night)
        runs = [{"first": str(first + night), "last": str(first + 999)} for first in firsts]
        return call("POST", "/stocktakes", {"kit_id": kit, "day": str(day), "runs": runs})["id"]

    def differences(id):
        items = call("GET", f"/stocktakes/{id}/differences")["items"]
        return [(item["kind"], item["count"]) for item in items]

    def on_hand():
        return call("GET", f"/forecast?through={TODAY + datetime.timedelta(363)}")["sizes"][0]["on_hand"]

    before = on_hand()
    ids = [find(kit, night) for night in range(100)]
    assert [len(item["runs"]) for item in call("GET", "/stocktakes")["items"]] == [100] * 100
    assert differences(ids[0]) == []
    assert differences(ids[-1]) == [("missing", 99)] * 20
    assert differences(find(other, 0)) == [("stray", 1000)] * 20
    assert call("GET", "/skips")["items"] == []
    assert on_hand() == before - 9900

    call("POST", f"/stocktakes/{ids[-1]}/strike", {"note": "x" * 1000})
    assert on_hand() == before - 9800

    back_on = str(datetime.date.fromisoformat(DAY) + datetime.timedelta(98))
    for checkout in call("GET", f"/checkouts?kit_id={kit}")["items"]:
        call("POST", f"/checkouts/{checkout['id']}/return", {"back_on": back_on})
    assert differences(ids[98]) == [("missing", 98)] * 20
    assert on_hand() == before - 9800


def largest_withdrawal():
    """The longest note, for a fitting whose bird was then given the rest of a string of 1000."""
    kit = call("POST", "/kits", {"name": "Spit"})["id"]
    first = 3234567890123000
    stock_kit(kit, str(first), 1000)
    account = call("POST", "/accounts", {"name": "Ann", "role": "bander"})["id"]
    ann = call("POST", f"/accounts/{account}/token")["token"]
    fitting = fit(kit, str(first))["id"]
    replacement = {"kind": "replaced", "day": DAY, "kit_id": kit, "species": "S0"}
    for band in range(first + 1, first + 1000):
        call("POST", "/entries", {**replacement, "band": str(band), "old_band": str(band - 1)}, token=ann)
    assert call("GET", f"/kits/{kit}/contents")["sizes"] == []

    assert call("POST", f"/entries/{fitting}/withdraw", {"note": "x" * 1000})["standing"] == "struck"
    assert call("GET", f"/entries/{fitting}", copy=1)["withdrawn"]["note"] == "x" * 1000
    assert call("GET", f"/kits/{kit}/contents")["sizes"][0]["count"] == 1000


run([largest_string, largest_years, largest_stocktakes, largest_withdrawal])
