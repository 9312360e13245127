#!/usr/bin/env python3
# Divides the largest estate that's allowed, through the built server, and checks the brief's rules
# on what each heir is then sent. The server limits a request's time, so this also shows that it fits.
# First it replaces every belonging in each of the pauses that are allowed, for the longest record.
# Afterward every heir makes a day's worth of the largest offers, and some more, which are accepted.
import json, os, random, time
import served
from served import Person

HEIRS, ITEMS, PAUSES = 30, 300, 20
NAMED_PER_DAY, PER_SIDE = 20, 10
OFFERS = int(os.environ.get("OFFERS", 25))  # by each heir. slow/most_offers.sh has all 300.


# Every other belonging has the same name.
def name_of(number):
    return f"Item {number % 2 * number}".ljust(100, "x")


def prepare(executor, heirs):
    estate = executor.call("estates/start", name="The largest estate")
    due, listed = served.in_a_week(), []
    for pauses in range(PAUSES + 1):
        if pauses > 0:
            executor.call("stages/pause", estate_id=estate, round=pauses)

        # Most heirs are listed last, or the day's invitations would run out.
        for heir in heirs[:2] if pauses == 0 else heirs[2:] if pauses == PAUSES else []:
            executor.call("heirs/add", estate_id=estate, name=heir.name, email=heir.email)
        for item in listed:
            executor.call("belongings/remove", estate_id=estate, seen=item)
        for number in range(ITEMS):
            description = dict(name=name_of(number), note="x" * 1000)
            executor.call("belongings/add", estate_id=estate, description=description)
        listed = executor.call("belongings/list", estate_id=estate)
        executor.call("stages/open", estate_id=estate, due=due)
    return estate


# The heirs mostly want the same things, which makes for plenty of envy.
def spend(heir, estate, lots):
    blank = heir.call("wishes/mine", estate_id=estate)["wishes"]
    ids = [wish["item_id"] for wish in blank]
    chosen = lots.choices(ids, weights=[1 / (10 + at) for at in range(ITEMS)], k=100)
    points = {id: chosen.count(id) for id in ids}
    wishes = [dict(item_id=id, points=points[id]) for id in ids]
    heir.call("wishes/save", estate_id=estate, round=PAUSES + 1, change=dict(was=blank, now=wishes))
    return points


def check(outcome, points):
    shares = [(share["is_yours"], [item["id"] for item in share["items"]]) for share in outcome["shares"]]
    assert sorted(id for _, ids in shares for id in ids) == sorted(points)
    [own] = [sum(points[id] for id in ids) for is_yours, ids in shares if is_yours]
    for _, ids in shares:
        values = [points[id] for id in ids]
        assert sum(values) - max(values, default=0) <= own


def check_leftovers(outcome, lists):
    leftovers = [id for id in lists[0] if not any(points[id] for points in lists)]
    hands = [[item["id"] for item in share["items"] if item["id"] in leftovers] for share in outcome["shares"]]
    assert leftovers and hands == [leftovers[at::HEIRS] for at in range(HEIRS)]


# Two heirs swap all that one offer allows, back and forth, and then pass one belonging to and fro.
def trade(pair, estate, held):
    for number in range(OFFERS):
        for maker, taker in [pair, pair[::-1]]:
            if number < NAMED_PER_DAY:
                terms = dict(to=dict(heir=taker.id), gives=held[maker][-PER_SIDE:], asks=held[taker][-PER_SIDE:])
            else:
                terms = dict(to="any_heir", gives=held[maker][-1:], asks=[])
            maker.call("offers/make", estate_id=estate, terms=terms)
            earlier = number if number < NAMED_PER_DAY else number - NAMED_PER_DAY
            taker.call("agreements/accept", estate_id=estate, seen=dict(maker_id=maker.id, number=earlier, terms=terms))
            held[maker] = [id for id in held[maker] if id not in terms["gives"]] + terms["asks"]
            held[taker] = [id for id in held[taker] if id not in terms["asks"]] + terms["gives"]


def check_trading(heirs, estate):
    held = {}
    for heir, share in zip(heirs, heirs[0].call("shares/outcome", estate_id=estate)["shares"]):
        heir.id, held[heir] = share["heir_id"], [item["id"] for item in share["items"]]
    started = time.monotonic()
    by_count = sorted(heirs, key=lambda heir: len(held[heir]))
    for pair in zip(by_count[::2], by_count[1::2]):
        trade(pair, estate, held)
    print(f"Making and accepting {HEIRS * OFFERS} offers took {time.monotonic() - started:.2f} s.")

    replies = {}
    for query in ["offers/list", "offers/awaiting", "agreements/record", "shares/outcome", "handover/checklist"]:
        started = time.monotonic()
        replies[query] = heirs[1].call(query, estate_id=estate)
        print(f"{query} took {time.monotonic() - started:.3f} s, for {len(json.dumps(replies[query]))} bytes.")
    holders = {id: heir.id for heir in heirs for id in held[heir]}
    assert {entry["item"]["id"]: entry["holder_id"] for entry in replies["handover/checklist"]} == holders
    assert {item["id"]: it["heir_id"] for it in replies["shares/outcome"]["holdings"] for item in it["items"]} == holders
    labels = [name_of(at) + ("" if at % 2 else f" ({at // 2 + 1})") for at in range(ITEMS)]
    assert [entry["item"]["label"] for entry in replies["handover/checklist"]] == labels
    assert len(replies["agreements/record"]) == HEIRS * OFFERS
    assert max(len(it["given"]["item_ids"] + it["returned"]["item_ids"]) for it in replies["agreements/record"]) == 2 * PER_SIDE


def main():
    heirs = [Person(f"heir{number}") for number in range(HEIRS)]
    executor, lots = heirs[0], random.Random(1)
    estate = prepare(executor, heirs)
    lists = [spend(heir, estate, lots) for heir in heirs]

    started = time.monotonic()
    executor.call("closing/close", estate_id=estate, seen=executor.call("closing/readiness", estate_id=estate))
    print(f"Dividing took {time.monotonic() - started:.2f} s.")
    for heir, points in zip(heirs, lists):
        check(heir.call("shares/outcome", estate_id=estate), points)
    check_leftovers(executor.call("shares/outcome", estate_id=estate), lists)

    started = time.monotonic()
    record = heirs[1].call("corrections/record", estate_id=estate)
    print(f"Reading the record took {time.monotonic() - started:.2f} s.")
    assert [len(reopening["items"]) for reopening in record] == [2 * ITEMS] * PAUSES
    assert len(record[0]["heirs"]) == HEIRS - 2
    check_trading(heirs, estate)


with served.server():
    main()
