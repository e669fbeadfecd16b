#!/usr/bin/env python3
"""Sends a made-up year of travel to the built server in the largest batches that it takes, and
checks the report against the travelers. CARDS sets how many cards there are."""
import collections
import concurrent.futures
import datetime
import json
import os
import random
import signal
import subprocess
import time
import urllib.error
import urllib.request

CARDS = int(os.environ.get("CARDS", 50_000))
BATCH = 10_000
ADMIN_TOKEN = "the-office-token-for-this-script"
ISLANDS = ["AG", "AI", "BB", "BQ-SA", "DM", "GD", "KN", "LC", "MS", "SX", "TT", "VC"]
HOMES = ["US"] * 10 + ["GB"] * 3 + ["CA"] * 3 + ["FR", "DE", "NL", "BR"]
ALL_TIME = "from=1900-01-01&to=9999-12-31"


def call(path, token, body=None, method=None):
    data = None if body is None else json.dumps(body).encode()
    headers = {"authorization": f"Bearer {token}", "content-type": "application/json"}
    request = urllib.request.Request(os.environ["URL"] + path, data, headers, method=method)
    with urllib.request.urlopen(request) as reply:
        return None if reply.status == 204 else json.load(reply)


def refusal_of(path, token, body=None):
    try:
        call(path, token, body)
    except urllib.error.HTTPError as refusal:
        return refusal.code, json.load(refusal)
    raise SystemExit(f"{path} wasn't refused")


def timed(label, action):
    start = time.monotonic()
    result = action()
    print(f"{label}: {time.monotonic() - start:.2f} s", flush=True)
    return result


def tour(rng, home, party_size, islands, arrived, draw_nights):
    """Yields each island of one party's trip from home and back, with its card there, less the serial.
    draw_nights is given the ports on each side of a stay."""
    ports = [home] + islands + [home]
    for previous, island, following in zip(ports, ports[1:], ports[2:]):
        departed = arrived + datetime.timedelta(draw_nights(previous, following))
        yield island, {
            "arrived": str(arrived), "departed": str(departed), "party_size": party_size,
            "home_country": home, "previous_port": previous, "next_port": following,
        }
        arrived = departed + datetime.timedelta(rng.randrange(2))


def nights_on(card):
    return (datetime.date.fromisoformat(card["departed"]) - datetime.date.fromisoformat(card["arrived"])).days


def travel():
    """Returns each island's cards, the people who traveled, those of them who stayed a night or more,
    and the nights that they spent."""
    def draw_nights(*_ports):
        return 366 if rng.randrange(2000) == 0 else rng.randrange(10)

    rng = random.Random(1)
    cards = collections.defaultdict(list)
    count = people = stayovers = nights = 0
    while count < CARDS:
        home, party_size = rng.choice(HOMES), rng.choice([1, 1, 2, 2, 2, 2, 3, 4, 5, 8])
        islands = rng.sample(ISLANDS, rng.choice([1, 1, 1, 2, 2, 3, 4]))
        arrived = datetime.date(2026, 1, 1) + datetime.timedelta(rng.randrange(365))
        people += party_size
        nights_before = nights
        for island, card in tour(rng, home, party_size, islands, arrived, draw_nights):
            cards[island].append(card | {"serial": f"{count:064}"})
            count += 1
            nights += party_size * nights_on(card)
        if nights > nights_before:
            stayovers += party_size
    return cards, people, stayovers, nights


def wait_until_ready():
    for _ in range(600):
        try:
            return urllib.request.urlopen(os.environ["URL"] + "/healthz").close()
        except OSError:
            time.sleep(0.1)
    raise SystemExit("the server didn't start")


def send_all(cards, tokens):
    """The units send at the same time. Returns how many cards were new."""
    def send(island):
        own = cards[island]
        batches = [own[at:at + BATCH] for at in range(0, len(own), BATCH)]
        return sum(call("/cards", tokens[island], {"cards": batch})["added"] for batch in batches)

    with concurrent.futures.ThreadPoolExecutor(len(tokens)) as pool:
        return sum(pool.map(send, tokens))


def check_stayovers(token, cards, people, usual):
    report = timed("without day visits", lambda: call(f"/report?{ALL_TIME}&day_visits=exclude", token))
    print(f"{people} people stayed a night or more, and were counted as {report['visitors']}")
    assert report["visitors"]["low"] <= people < report["visitors"]["high"] < usual["visitors"]["high"]
    assert report["gateways"] == usual["gateways"] and report["visitor_nights"] == usual["visitor_nights"]
    for island, before in zip(report["islands"], usual["islands"], strict=True):
        visits = [card["party_size"] for card in cards[island["island"]] if card["arrived"] == card["departed"]]
        assert island == before | {"cards": before["cards"] - len(visits), "arrivals": before["arrivals"] - sum(visits)}


def check_day_trips(tokens):
    """Sends as many cards again, of couples who all look alike and make up to four day visits
    between two stays. Few of their links are certain, so the low end has to find its way through."""
    def draw_nights(*ports):
        return rng.randint(1, 7) if "US" in ports else 0

    rng = random.Random(2)
    cards = collections.defaultdict(list)
    count = couples = 0
    while count < CARDS:
        islands = rng.sample(ISLANDS, rng.randint(3, 6))
        arrived = datetime.date(2033, 1, 1) + datetime.timedelta(rng.randrange(330))
        couples += 1
        for island, card in tour(rng, "US", 2, islands, arrived, draw_nights):
            cards[island].append(card | {"serial": f"day-trip-{count}"})
            count += 1

    send_all(cards, tokens)
    year = "from=2033-01-01&to=2033-12-31"
    timed("a year of day trips", lambda: call(f"/report?{year}", tokens["BB"]))
    report = timed("without day visits", lambda: call(f"/report?{year}&day_visits=exclude", tokens["BB"]))
    assert report["arrivals"] == 4 * couples
    assert report["visitors"]["low"] == 2 * couples < report["visitors"]["high"] <= 4 * couples


def check_largest_batch(token, batch):
    one_more = batch[0] | {"serial": "one-more"}
    assert refusal_of("/cards", token, {"cards": batch + [one_more]})[0] == 400
    assert timed("largest batch", lambda: call("/cards", token, {"cards": batch}))["added"] == BATCH


def withdraw(token, card):
    call(f"/cards/{card['serial']}", token, method="DELETE")


def check_withdrawal(token, batch):
    """A saved batch is refused once its last card has been withdrawn."""
    withdraw(token, batch[-1])
    status, error = refusal_of("/cards", token, {"cards": batch})
    assert (status, error["code"], error["field"]) == (409, "serial_withdrawn", f"cards[{len(batch) - 1}].serial")


def check_listing(token, batch, card):
    """A listing goes on through the repeat of a saved batch, but not through the withdrawal of a card."""
    listing = f"/trips?{ALL_TIME}&limit=1"
    second_page = f"{listing}&after={call(listing, ADMIN_TOKEN)['next']}"
    assert call("/cards", token, {"cards": batch})["added"] == 0
    timed("a page of all the trips", lambda: call(second_page, ADMIN_TOKEN))
    withdraw(token, card)
    status, error = refusal_of(second_page, ADMIN_TOKEN)
    assert (status, error["code"]) == (409, "list_changed")


def check_long_pause(token):
    """Chaining a large cohort can take seconds between two queries. Stopping the server stands in
    for that, while it reads a batch in which each card is a cohort."""
    batch = [{
        "serial": f"size-{size}", "arrived": "2030-01-01", "departed": "2030-01-01", "party_size": size,
        "home_country": "US", "previous_port": "US", "next_port": "US",
    } for size in range(1, BATCH + 1)]
    call("/cards", token, {"cards": batch})

    day = "from=2030-01-01&to=2030-01-01"
    with concurrent.futures.ThreadPoolExecutor() as pool:
        report = pool.submit(call, f"/report?{day}", token)
        page = pool.submit(call, f"/trips?{day}", ADMIN_TOKEN)
        time.sleep(0.2)
        server.send_signal(signal.SIGSTOP)
        try:
            time.sleep(4)
        finally:
            server.send_signal(signal.SIGCONT)
        assert report.result()["cards"] == BATCH and page.result()["items"]


def check_busy_crossing(tokens):
    """Sends as many cards again, of couples from one country who all cross on one day."""
    def couple(year, passage, island):
        arrived, departed, previous, following = {
            "AG": ("2031-01-01", "2031-01-03", "US", "MS"), "MS": ("2031-01-03", "2031-01-08", "AG", "US"),
        }[island]
        return {
            "serial": f"busy-{len(cards[island]):059}", "arrived": arrived, "departed": departed,
            "party_size": 2, "home_country": "US", "previous_port": previous, "next_port": following,
            "birth_year": year, "arrived_by": passage, "departed_by": passage,
        }

    def check(label, complete, doubtful):
        send_all(cards, {island: tokens[island] for island in cards})
        report = timed(label, lambda: call(f"/report?{january}", tokens["BB"]))
        assert report["trips"] == {
            "complete": complete, "with_doubtful_link": doubtful, "with_mismatch": 0, "with_missing_card": 0,
        }, report["trips"]
        assert report["visitors"] == {"low": 2 * len(cards["AG"]), "high": 2 * (complete + doubtful)}

        page = timed("a page of open cards", lambda: call(f"/open-cards?{january}", tokens["MS"]))
        assert len(page["items"]) == (min(1000, len(cards["MS"])) if doubtful else 0)

    # Each couple has a sailing of its own, which is enough even where the year is blank.
    january, couples = "from=2031-01-01&to=2031-01-31", CARDS // 2
    cards = {"AG": [], "MS": []}
    for number in range(couples):
        for island, blank_every in [("AG", 5), ("MS", 7)]:
            year = 1930 + number % 70 if number % blank_every else None
            cards[island].append(couple(year, f"ferry-{number:011}", island))
    check("a busy crossing", complete=couples, doubtful=0)

    # Those who name no sailing could be anyone of their age.
    for number in range(couples // 10):
        for island in cards:
            cards[island].append(couple(1930 + number % 70 if number % 3 else None, None, island))
    check("the same with blanks", complete=0, doubtful=2 * len(cards["AG"]))


def main():
    wait_until_ready()
    tokens = {}
    for code in ISLANDS:
        call("/islands", ADMIN_TOKEN, {"code": code, "name": code})
        tokens[code] = call(f"/islands/{code}/token", ADMIN_TOKEN, {})["token"]

    cards, people, stayovers, nights = travel()
    every_card = [card for own in cards.values() for card in own]
    assert timed(f"{len(every_card)} cards", lambda: send_all(cards, tokens)) == len(every_card)
    assert timed("the same again", lambda: send_all(cards, tokens)) == 0

    report = timed("whole report", lambda: call(f"/report?{ALL_TIME}", tokens["BB"]))
    print(f"{people} people made {report['arrivals']} arrivals, and were counted as {report['visitors']}")
    assert report["arrivals"] == sum(card["party_size"] for card in every_card)
    assert report["visitor_nights"] == nights
    assert report["visitors"]["low"] <= people < report["visitors"]["high"] < report["arrivals"]
    check_stayovers(tokens["BB"], cards, stayovers, report)

    # A week's pages of trips have each of its cards once, and agree with its report.
    week = "from=2026-06-01&to=2026-06-07"
    report = timed("a week's report", lambda: call(f"/report?{week}", ADMIN_TOKEN))
    page = timed("a page of trips", lambda: call(f"/trips?{week}", ADMIN_TOKEN))
    trips = page["items"]
    while page.get("next"):
        page = call(f"/trips?{week}&after={page['next']}", ADMIN_TOKEN)
        trips += page["items"]

    def in_week(some):
        return sorted(card["serial"] for card in some if "2026-06-01" <= card["arrived"] <= "2026-06-07")

    assert in_week(card for trip in trips for card in trip["cards"]) == in_week(every_card)
    assert sum(trip["cards"][0]["party_size"] for trip in trips) == report["visitors"]["high"]

    details = {"birth_year": 1960, "arrived_by": "a-" * 16, "departed_by": "1 " * 16}
    largest = [cards["BB"][0] | details | {"serial": f"{number:x>64}"} for number in range(BATCH)]
    check_largest_batch(tokens["BB"], largest)
    check_listing(tokens["BB"], largest, cards["BB"][0])
    check_withdrawal(tokens["BB"], largest)
    check_long_pause(tokens["BB"])
    check_busy_crossing(tokens)
    check_day_trips(tokens)


server = subprocess.Popen([os.environ["PROGRAM"]], env=os.environ | {"ADMIN_TOKEN": ADMIN_TOKEN})
try:
    main()
finally:
    server.terminate()
    server.wait()
