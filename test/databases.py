#!/usr/bin/env python3
# Runs the built program, $PROGRAM, against two databases served on $PORT. It checks the report and
# the shortlist against exact fractions, and then tries listings far larger than any real one.
import csv
import http.server
import json
import os
import random
import re
import subprocess
import threading
import urllib.parse
from fractions import Fraction

PAGE_SIZE = 50

# By database and metal, rows of (method, platinum atoms, partner atoms, energy in meV).
listings = {}


class Databases(http.server.BaseHTTPRequestHandler):
    def do_GET(self):
        url = urllib.parse.urlsplit(self.path)
        metal, number = re.fullmatch(r"elements=Pt,(\w+)&page=(\d+)", url.query).groups()
        rows = listings[url.path.removeprefix("/").removesuffix("/entries"), metal]
        start = (int(number) - 1) * PAGE_SIZE
        entries = [
            {"id": f"e{i}", "formula": formula(pt, n, metal), "method": method, "energy": mev / 1000}
            for i, (method, pt, n, mev) in enumerate(rows[start : start + PAGE_SIZE], start)
        ]
        page = {"pages": -(-len(rows) // PAGE_SIZE), "total": len(rows), "entries": entries}
        body = json.dumps(page).encode()
        self.send_response(200)
        self.send_header("Content-Length", str(len(body)))
        self.end_headers()
        self.wfile.write(body)

    def log_message(self, *_):
        pass


def formula(pt, partner, metal):
    terms = [("Pt", pt), (metal, partner)]
    return "".join(f"{symbol}{n if n > 1 else ''}" for symbol, n in terms if n)


def name(share, metal="Al"):
    return formula(share.denominator - share.numerator, share.numerator, metal)


def output_of(*args):
    url = f"http://127.0.0.1:{server.server_port}"
    env = {**os.environ, "DATABASE_A_URL": f"{url}/a", "DATABASE_B_URL": f"{url}/b"}
    return subprocess.check_output([os.environ["PROGRAM"], *args], env=env, text=True, timeout=120)


def run(a, b):
    """Returns the cells of the report's verdicts and of its disagreements."""
    listings["a", "Al"], listings["b", "Al"] = a, b
    verdicts, _, disagreements = output_of("Al").partition("Disagreements")
    return [
        [re.split(" {2,}", line) for line in table.splitlines()[1:] if line.startswith("Pt")]
        for table in (verdicts, disagreements)
    ]


def random_rows(rng, method):
    zero_pt, zero_partner = rng.randrange(-60_000, 0), rng.randrange(-9_000, 0)
    cells = [(1, 0), (3, 0), (0, 2), (0, 7)]
    cells += [(rng.randint(1, 6), rng.randint(1, 6)) for _ in range(25)]

    def energy(pt, partner):
        binding = 900 * pt * partner // (pt + partner)
        return pt * zero_pt + partner * zero_partner - binding + rng.randrange(300)

    return [(method, pt, partner, energy(pt, partner)) for pt, partner in cells]


def formation_energies(rows):
    """Returns one method's (partner's share, energy per atom) points."""
    pure_pt = min(Fraction(energy, pt) for _, pt, partner, energy in rows if partner == 0)
    pure_partner = min(Fraction(energy, partner) for _, pt, partner, energy in rows if pt == 0)
    return [
        (
            Fraction(partner, pt + partner),
            (energy - pt * pure_pt - partner * pure_partner) / (pt + partner),
        )
        for _, pt, partner, energy in rows
    ]


def findings(points):
    """Returns each alloy's lowest energy and its height over the lowest chord, by share."""
    lowest = dict(sorted(points, reverse=True))

    def line(x):
        return min(
            lowest[left] + (lowest[right] - lowest[left]) * (x - left) / (right - left)
            for left in lowest
            for right in lowest
            if left <= x < right
        )

    return {x: (lowest[x], lowest[x] - line(x)) for x in sorted(lowest) if 0 < x < 1}


def rounds_to(cell, exact):
    return abs(Fraction(cell.replace("<0.1", "0")) - exact) < Fraction("0.05001")


def check_products(cell, x, combined):
    """They're the nearest stable compositions, in the shares that the lever rule gives."""
    stable = [Fraction(0), Fraction(1)] + [at for at, (_, height) in combined.items() if not height]
    left, right = max(at for at in stable if at < x), min(at for at in stable if at > x)
    shown = re.fullmatch(r"(\S+)% (\w+) \+ (\S+)% (\w+)", cell)
    assert (shown[2], shown[4]) == (name(left), name(right)), (x, cell)
    assert rounds_to(shown[1], 100 * (right - x) / (right - left)), (x, cell)
    assert rounds_to(shown[3], 100 * (x - left) / (right - left)), (x, cell)


def check_against_fractions(seed):
    rng = random.Random(seed)
    methods = [random_rows(rng, method) for method in ("PBE", "SCAN", "PBE")]
    verdicts, disagreements = run(methods[0] + methods[1], methods[2])

    points = [formation_energies(rows) for rows in methods]
    combined = findings(sum(points, []))
    assert [row[0] for row in verdicts] == [name(x) for x in combined], seed
    for row, (x, (energy, distance)) in zip(verdicts, combined.items()):
        assert rounds_to(row[2], energy) and rounds_to(row[3], distance), (seed, row)
        assert row[4] == ("unstable" if distance else "stable"), (seed, row)
        if distance:
            check_products(row[5], x, combined)

    by_method = [findings(own) for own in points]
    disputed = []
    for x, (energy, distance) in combined.items():
        own = [found[x] for found in by_method if x in found]
        if any(e - energy > 25 or bool(d) != bool(distance) for e, d in own):
            disputed += [(name(x), "unstable" if d else "stable") for _, d in own]
    assert [(row[0], row[4]) for row in disagreements] == disputed, seed


def check_shortlist(seed):
    rng = random.Random(seed)
    metals, limit = ["V", "Al", "Ni"], rng.randrange(60)
    low, high = rng.choice(["0", "16.7", "33.3"]), rng.choice(["66.7", "83.3", "100"])
    listed = []
    for metal in metals:
        methods = [random_rows(rng, method) for method in ("PBE", "SCAN", "PBE")]
        listings["a", metal], listings["b", metal] = methods[0] + methods[1], methods[2]
        points = [formation_energies(rows) for rows in methods]
        by_method = dict(zip(["A/PBE", "A/SCAN", "B/PBE"], map(findings, points)))
        for x, (_, distance) in findings(sum(points, [])).items():
            own = {label: found[x][1] for label, found in by_method.items() if x in found}
            is_near = min(own.values()) <= limit
            if is_near and Fraction(low) <= round(100 * (1 - x), 1) <= Fraction(high):
                listed.append((metal, x, distance, own))

    args = ["--shortlist", str(limit), "--min-pt", low, "--max-pt", high, "--csv", *metals]
    check_ranking(seed, args, listed, limit, voter=lambda label: label)
    check_ranking(seed, ["--vote-by-name", *args], listed, limit, voter=lambda label: label[2:])


def check_ranking(seed, args, listed, limit, voter):
    """`voter` says whose vote a method, such as "A/PBE", has a say in."""
    ranked = []
    for metal, x, distance, own in listed:
        against = {voter(label) for label in own if own[label] > limit}
        support = {voter(label) for label in own} - against
        standing = (len(against), -len(support), max(own.values()), 1 - x, metal)
        ranked.append((standing, name(x, metal), distance, own))

    expected = [
        (str(rank), alloy, label, distance, own_distance)
        for rank, (_, alloy, distance, own) in enumerate(sorted(ranked), 1)
        for label, own_distance in own.items()
    ]
    rows = csv.DictReader(output_of(*args).splitlines())
    for row, (rank, alloy, label, distance, own_distance) in zip(rows, expected, strict=True):
        assert (row["rank"], row["alloy"], row["entry"].split()[0]) == (rank, alloy, label), seed
        assert row["verdict"] == ("unstable" if distance else "stable"), (seed, row)
        assert row["supports"] == ("yes" if own_distance <= limit else "no"), (seed, row)

        # The pure metals and the distance are each rounded by less than a billionth of an eV.
        for column, exact in [("above_line", distance), ("own_above_line", own_distance)]:
            assert abs(Fraction(row[column]) - exact) < Fraction("0.000002"), (seed, row)


def check_large_shortlist(atoms):
    """Every alloy of 28 metals is stable by both methods, so they're ranked by share and symbol."""
    metals = "Sc Ti V Cr Mn Fe Co Ni Cu Zn Y Zr Nb Mo Tc Ru Rh Pd Ag Cd Hf Ta W Re Os Ir Au Hg".split()
    rows = [("PBE", pt, atoms - pt, -pt * (atoms - pt)) for pt in range(atoms + 1)]
    listings.update({(database, metal): rows for database in "ab" for metal in metals})
    expected = [name(1 - Fraction(pt, atoms), m) for pt in range(1, atoms) for m in sorted(metals)]
    lines = output_of("--shortlist", "0", *metals).splitlines()
    assert lines[0] == f"Shortlist: {len(expected)} alloys"
    assert [line.split()[1] for line in lines[3:-1]] == expected


def check_many_names(count):
    """Both databases have every name. B is against PtAl by each odd one, and A is never against."""
    for database in "ab":
        listings[database, "Al"] = [
            (f"m{i}", pt, partner, 100 if pt and partner and database == "b" and i % 2 else 0)
            for i in range(count)
            for pt, partner in [(1, 0), (0, 1), (1, 1)]
        ]
    row = output_of("--shortlist", "0", "--vote-by-name", "Al").splitlines()[3]
    assert row.split()[:6] == ["1", "PtAl", "50.0", str(count // 2), "of", str(count)]


def check_large_listings(atoms):
    """A's alloys lie on a parabola, so all are stable. B's are all above its pure metals."""
    pure = [("PBE", 1, 0, 0), ("PBE", 0, 1, 0)]
    a = [("PBE", pt, atoms - pt, -pt * (atoms - pt)) for pt in range(1, atoms)]
    b = [("PBE", pt, atoms - pt, 1) for pt in range(1, atoms)]
    verdicts, disagreements = run(pure + a, pure + b)
    assert [row[4] for row in verdicts] == ["stable"] * len(a)
    assert [row[4] for row in disagreements] == ["stable", "unstable"] * len(a)


server = http.server.ThreadingHTTPServer(("127.0.0.1", int(os.environ["PORT"])), Databases)
threading.Thread(target=server.serve_forever, daemon=True).start()
for seed in range(30):
    check_against_fractions(seed)
    check_shortlist(seed)
check_large_listings(100_000)
check_large_shortlist(3_500)
check_many_names(5_000)
