# Stable platinum mixtures

A command that pages through two databases of calculated energies, and finds which alloys of platinum with one other metal are stable. It measures each entry against the pure metals from the same method, and draws the lower convex hull, the line beneath all those formation energies. It reports the stable compositions, how far above the line each other one is and what it would separate into, and where methods disagree.

## Running it

`stet build` writes the program to tmp/main. Give it one or more metals, and the databases' addresses in `DATABASE_A_URL` and `DATABASE_B_URL`. To try it on the made-up Pt-Al energies in demo/, serve them from another terminal:

    python3 -m http.server 8000 --bind 127.0.0.1 --directory demo

Then run:

    DATABASE_A_URL=http://127.0.0.1:8000/a DATABASE_B_URL=http://127.0.0.1:8000/b tmp/main Al

It prints:

    Pt-Al: stable at Pt3Al, PtAl

    Alloy  % Pt  Formation  Above line  Verdict   Separates into            Lowest entry
    Pt3Al  75.0     -700.0         0.0  stable                              A/PBE e3
    Pt2Al  66.7     -790.0        10.0  unstable  66.7% Pt3Al + 33.3% PtAl  A/PBE e5
    PtAl   50.0    -1000.0         0.0  stable                              A/PBE e4
    PtAl3  25.0     -400.0       100.0  unstable  50.0% PtAl + 50.0% Al     A/PBE e6
    Energies are in meV per atom, and percentages are of atoms.

    Disagreements, with what each method finds by itself:
    Alloy  Differs in       Formation  Above line  Verdict   Lowest entry
    Pt2Al  verdict             -790.0        10.0  unstable  A/PBE e5
    Pt2Al  verdict             -785.0         0.0  stable    B/SCAN e5
    PtAl   energy, by 40.0    -1000.0         0.0  stable    A/PBE e4
    PtAl   energy, by 40.0     -960.0         0.0  stable    B/SCAN e4

    Not measured, since a pure metal wasn't found by the same method:
    PtAl2  B/HSE e6

Methods disagree if one would give another verdict by itself, or if their formation energies are over 25 meV per atom apart. `--tolerance MEV` changes that figure.

If anything for a pair couldn't be read, all its verdicts say "(provisional)", and the report lists what's missing. The exit code is 0 if everything was read, 1 if any pair is provisional, and 2 for a wrong command line or address.

## What a database has to serve

`GET ADDRESS/entries?elements=Pt,Al&page=1` returns a page of the calculations that have only those metals, including the pure ones, as in demo/a/entries. Pages count from 1. `pages` and `total` are the numbers of pages and entries in the whole listing. `energy` is in eV, for all the atoms of the formula as it's written. Other fields are ignored. This API is an assumption, and is the first open question in NOTES.md.

## What's proved, and what's tested

| Proved | Only tested |
|-|-|
| An entry is measured against the lowest pure metals of its own method, and is set aside only if one of those is missing. | Reading an entry's method and energy from JSON, and telling a pure metal from an alloy. |
| Two formulas reduce to one composition exactly when their ratios are the same. | Reading a formula from text. |
| Among the points given to the hull, one is on the line exactly when separating into any two on either side of it would release no energy. | Choosing each composition's lowest point, and turning its place into a verdict. |
| Any other point lies between two that are on the line, with no point below the line through them. | The distances and the products' shares in the report. |
| A listing has a gap if a page fails or isn't reached, and a pair is provisional exactly when either listing has a gap. | Noticing bad, repeated or missing entries, printing the mark, and the exit code. |
| | Finding disagreements, retrying, and the report's text. |

That the hull's points are in order is checked on every call. The tests use fake databases that fail in many ways, and test/databases.py compares the built program with exact fractions and runs it on 200,000 entries. It hasn't been run against a real database.
