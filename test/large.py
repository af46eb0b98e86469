#!/usr/bin/env python3
"""Runs the built program on a large catalog, and checks the rules from the files that it writes."""
import csv
import os
import random
import subprocess
from collections import Counter
from functools import cache

SUBJECTS, BOOKS, LOOPS, MAX_DEPTH, MAX_TAGS = 30_000, 100_000, 50, 6, 8


def write(path, header, rows):
    with open(path, "w", newline="") as file:
        csv.writer(file).writerows([header, *rows])


def read(folder, name):
    with open(f"{folder}/{name}.csv", newline="") as file:
        return list(csv.DictReader(file))


def routes_by(links):
    """Returns a function from a book's tags to the subjects from which browsing finds it."""

    @cache
    def above(tag):
        found, pending = set(), [tag]
        while pending:
            subject = pending.pop()
            if subject not in found:
                found.add(subject)
                pending += links[subject]
        return found

    return lambda tags: set().union(*map(above, tags))


# There are 20 tops. A quarter of the other subjects have a second parent.
random.seed(1)
ids = [f"s{at}" for at in range(SUBJECTS)]
broader = {subject: [] for subject in ids}
for at in range(20, SUBJECTS):
    broader[ids[at]].append(ids[at // 4 - 5])
    if random.random() < 0.25:
        broader[ids[at]].append(ids[random.randint(at // 8, at // 3)])
for subject in [ids[20], *random.sample(ids[21:], LOOPS)]:
    broader[broader[subject][0]].append(subject)
books = {f"b{at}": random.sample(ids, random.randint(1, 5)) for at in range(BOOKS)}

write("web.csv", ["id", "broader"], ((key, "|".join(links)) for key, links in broader.items()))
write("books.csv", ["id", "subjects"], ((key, "|".join(tags)) for key, tags in books.items()))


def run(books_file, options):
    arguments = f"web.csv {books_file} --max-depth {MAX_DEPTH} --max-tags {MAX_TAGS} {options}"
    subprocess.run([os.environ["PROGRAM"], *arguments.split()], check=True)


def check(folder, mended, places):
    """`mended` has the links that aren't struck, and `places` each placed subject's one or none."""
    links = mended | places
    parents, depths = {}, {"": 0}
    for row in read(folder, "tree"):
        assert row["id"] not in parents
        parents[row["id"]] = [row["parent"]] if row["parent"] else []
        assert set(parents[row["id"]]) <= set(links[row["id"]]), row
        depths[row["id"]] = depths[row["parent"]] + 1
        assert int(row["depth"]) == depths[row["id"]] <= MAX_DEPTH

    folded = [row for row in read(folder, "cross_references") if row["kind"] == "see"]
    assert sorted([*parents, *(row["from"] for row in folded)]) == sorted(ids)
    assert all(row["to"] in parents for row in folded)
    assert all(parents[subject] == place for subject, place in places.items())

    given_routes, old_routes = routes_by(broader), routes_by(mended)
    placed_routes, new_routes = routes_by(links), routes_by(parents)
    assert all(row["to"] in placed_routes([row["from"]]) for row in folded)

    # No top was below another, and just the subjects within the depth limit of a top survive.
    tops = {subject for subject in parents if not parents[subject]}
    assert all(placed_routes([top]) & tops == {top} for top in tops)
    near = set(tops)
    for _ in range(MAX_DEPTH - 1):
        near |= {subject for subject in ids if near.intersection(links[subject])}
    assert near == set(parents)

    before, after, losses = Counter(), Counter(), []
    retagged = read(folder, "books")
    assert [row["id"] for row in retagged] == list(books)
    for row in retagged:
        tags = row["subjects"].split("|")
        old, new = old_routes(books[row["id"]]), new_routes(tags)
        possible = {subject for subject in old if subject in parents}
        needed = possible - {parent for subject in possible for parent in parents[subject]}
        assert len(tags) <= MAX_TAGS and new <= old, row
        assert new == possible or len(needed) > MAX_TAGS == len(tags), row
        given = given_routes(books[row["id"]])
        before.update(given)
        after.update(new)
        losses.extend((row["id"], subject, "struck link") for subject in given - old)
        for subject in old - new:
            limit = "tag limit" if subject in parents else "depth limit"
            losses.append((row["id"], subject, limit))

    reported = [(row["book"], row["subject"], row["lost_to"]) for row in read(folder, "lost_routes")]
    assert sorted(reported) == sorted(losses)
    columns = ["before", "after", "gained", "lost"]
    browsing = read(folder, "browsing")
    counts = {row["id"]: [int(row[column]) for column in columns] for row in browsing}
    assert counts == {key: [before[key], after[key], 0, before[key] - after[key]] for key in ids}


run("books.csv", "--out new")
check("new", broader, {})

# A third of the second links are struck. 300 subjects go to the top, or straight under a top.
strikes = {(key, up[-1]) for key, up in broader.items() if len(up) > 1 and random.random() < 1 / 3}
mended = {key: [it for it in up if (key, it) not in strikes] for key, up in broader.items()}
higher, places = routes_by(mended), {}
for subject in random.sample(ids[20:], 300):
    tops = sorted(it for it in higher([subject]) if not mended[it] and it != subject)
    places[subject] = tops[: random.randint(0, 1)]
rows = [["strike", *link] for link in sorted(strikes)]
rows += [["place", subject, "".join(place)] for subject, place in places.items()]
write("decisions.csv", ["action", "id", "broader"], rows)
run("books.csv", "--decisions decisions.csv --out decided")
check("decided", mended, places)

write("later.csv", ["id", "subjects"], ((f"b{at}", random.choice(ids)) for at in range(BOOKS // 4)))
run("later.csv", "--decisions decided/freeze.csv --out frozen")
assert read("frozen", "tree") == read("decided", "tree")
