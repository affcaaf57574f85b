# Stable platinum mixtures

This command helps a research group choose which alloys of platinum with one other metal to make. It reads two databases of calculated energies, and reports which compositions are stable, what each of the others would separate into, and where the methods of calculation disagree. It can also rank the alloys of many metals in one shortlist.

Raw energies from different methods can't be compared. So each alloy is measured against the pure metals from its own method, which gives its *formation energy*. Those energies are plotted against proportion, and the stable alloys are the ones on *the line* that's stretched beneath all the points, which is their lower convex hull.

## Running it

Give the program one or more metals, and put the databases' addresses in `DATABASE_A_URL` and `DATABASE_B_URL`. To try it on the made-up Pt-Al energies in demo/, serve them from this folder:

    python3 -m http.server 8000 --bind 127.0.0.1 --directory demo

Then build the program and run it in another terminal, from the same folder:

    stet build
    export DATABASE_A_URL=http://127.0.0.1:8000/a DATABASE_B_URL=http://127.0.0.1:8000/b
    tmp/main Al

The last command prints:

    Pt-Al: stable at Pt3Al, PtAl; 1 entry not measured

    Alloy  % Pt  Formation  Above line  Verdict   Separates into            Lowest entry
    Pt3Al  75.0     -700.0         0.0  stable                              A/PBE e3
    Pt2Al  66.7     -790.0        10.0  unstable  66.7% Pt3Al + 33.3% PtAl  A/PBE e5
    PtAl   50.0    -1000.0         0.0  stable                              A/PBE e4
    PtAl3  25.0     -400.0       100.0  unstable  50.0% PtAl + 50.0% Al     A/PBE e6
    Energies are in meV per atom, and percentages are of atoms.

    Disagreements, with what each method finds by itself:
    Alloy  Differs in       Formation  Above line  Verdict   Lowest entry
    Pt2Al  verdict             -790.0        10.0  unstable  A/PBE e5
    Pt2Al  verdict             -785.0         0.0  stable    B/SCAN e5
    PtAl   energy, by 40.0    -1000.0         0.0  stable    A/PBE e4
    PtAl   energy, by 40.0     -960.0         0.0  stable    B/SCAN e4

    Not measured, since a pure metal wasn't found by the same method:
    PtAl2  B/HSE e6

The first table has a row for each composition. `Above line` says how far it is from being stable, and `Lowest entry` gives the database, method and id of the calculation that was used.

The second table shows where methods disagree. They do if one would give another verdict by itself, or if their formation energies are over 25 meV per atom apart. `--tolerance MEV` changes that figure.

An alloy whose method lacks a pure metal is listed as not measured, and the heading counts the rows of that list. They don't make the pair provisional, or change the exit code.

If anything for a pair of metals couldn't be read, all its verdicts say "(provisional)", and the report lists what's missing.

The exit code is 0 if everything was read, 1 if any pair is provisional, and 2 for a wrong command line or address.

## A shortlist for many metals

`--shortlist MEV` prints one ranked list for all the metals named, in place of their reports. The databases are read in the same way, and the exit codes are the same. On the demo, `tmp/main --shortlist 25 Al` prints:

    Shortlist: 3 alloys; 1 entry not measured

    Rank  Alloy  % Pt  Support  Above line  Verdict   Differs in       Each method
       1  PtAl   50.0  2 of 2          0.0  stable    energy, by 40.0  A/PBE 0.0, B/SCAN 0.0
       2  Pt3Al  75.0  2 of 2          0.0  stable                     A/PBE 0.0, B/SCAN 0.0
       3  Pt2Al  66.7  2 of 2         10.0  unstable  verdict          A/PBE 10.0, B/SCAN 0.0
    Energies are in meV per atom, and percentages are of atoms.

    Incomplete:
    Pt-Al: stable at Pt3Al, PtAl; 1 entry not measured

Each method that measured an alloy judges it by its *own line*, which is drawn from that method's entries alone. It's for the alloy if that distance, under `Each method`, is at most MEV meV per atom, and otherwise against. An alloy is listed if any method is for it, and `Support` counts those, unless they vote by name (see below). `Above line`, `Verdict` and `Differs in` are those of the pair's report, so an alloy can have full support and still be far above the line beneath all methods.

The alloys with the fewest methods against them come first. Ties go to the most methods for, then the smallest worst distance by a method's own line, then the smallest exact share of platinum, and then the metal's symbol. Distances are compared before they're rounded for print.

A pair is incomplete if it's provisional, has an entry that wasn't measured, or has no measured alloy. Such pairs come last, in the order named, each with its heading and what couldn't be read. The shortlist's heading counts the unmeasured entries of all pairs, and says "(provisional)" if any pair is.

These options need `--shortlist`:

- `--min-pt PERCENT` and `--max-pt PERCENT` leave out alloys whose % Pt, as printed, is below or above that figure. Each is from 0 to 100, with one decimal place at most, and the minimum can't be above the maximum. Alloys that are left out still shape the lines.
- `--vote-by-name` gives methods with the same name one vote on each alloy, so that PBE counts once though both databases have it. Names are compared exactly as they're written. A name votes if any of its methods measured the alloy. It's for the alloy if all that did are for it, and otherwise against. `Support` then gives the votes for, out of all the votes, and the order begins with fewest votes against, then most votes for. The same alloys are listed, so one can have `0 of 1`. `Each method` and the CSV's `supports` still give each method's own answer.
- `--csv` prints only CSV, with a row for each method of each listed alloy. Its columns are `rank`, `metal`, `alloy`, `percent_pt`, `above_line`, `verdict` and `differs_in`, then that method's `entry`, `formation`, `own_above_line` and `supports`, and last `note`. Both distances have six decimal places. Each line about an incomplete pair is a row at the end, with only `metal` and `note`.

## What a database has to serve

`GET ADDRESS/entries?elements=Pt,Al&page=1` returns a page of the calculations that have only those metals, including the pure ones, as in demo/a/entries. Pages count from 1. `pages` and `total` are the numbers of pages and entries in the whole listing. `energy` is in eV, for all the atoms of the formula as it's written. `id` is text, and with `method` it names one calculation. Other fields are ignored. An entry with any other element means that something is wrong, so it's listed as unreadable, and its pair is provisional.

## When a database changes or fails

A database's *listing* is all of its pages for one pair of metals. A *gap* is anything that may be missing from a listing, and it makes the pair provisional. NOTES.md has the finer rules.

**Changes.** A listing of more than one page is read twice, unless the first reading has a gap. The verdicts come from the first reading alone, and are provisional if the second has a gap or holds other entries. That catches any one change while it's read. Two readings can still miss an entry if the listing changes more than once and both go wrong alike, as when an entry is swapped for another, swapped back before the second reading and then swapped again. Nor can they show an entry that's left out of both the pages and the total each time, or a change after the last page.

**Caches.** Every request asks for a fresh page, by `Cache-Control: no-cache, no-store` and `Pragma: no-cache`, so a cache that honours that request makes no difference. A cache that gives a stored page anyway isn't noticed, since an `Age` header doesn't make a pair provisional. Behind one, the verdicts can be out of date or come from a mix of old and new pages, with no mark. The same goes for a database that tells its cache that a changed page is unchanged.

**Tries and waits.** A page gets three tries. If an answer with any status from 400 up asks for a wait, by `Retry-After`, that database is sent nothing until the wait is over. A wait of up to 96 s is waited out. During a longer one the run goes on without that database, lists what it skipped as unread, and uses it again for pairs begun after the wait ends. A wait isn't remembered from one run to the next, and isn't seen if its answer has a gzip body that can't be unpacked, since the HTTP client then drops the headers.

**Giving up.** Once every try at a database has timed out for two metals in a row, the run gives up on it. Each later pair is provisional, and says so under what couldn't be read. Until then, any answer from it, or any other kind of failure, starts the count again. The other database is read as usual.

## What's proved, and what's only tested

The compiler proves the statements below for every input, within the limits at the end of this section. Three jobs around them are only tested:

- **Reading the input is only tested.** That covers the options, which pages to ask for, the three tries, when to give up on a database, which answers and entries are unreadable, and what an entry's formula, method and energy are. It also covers everything about waits: that no request comes during one, how long it lasts, that a short one costs no page, and that a database is used again after a long one.
- **Passing it on is only tested.** The tests check that every metal that's named is read and then reaches its report or the shortlist, with the listings that came for it, and that A's methods are kept apart from B's.
- **Writing the output is only tested,** except where wording is mentioned below. That covers its names, numbers and order, the CSV's quoting, and that headings and tables are put together and printed.

### Verdicts

- It's proved that an alloy is measured against the lowest pure metals of its own method, and is set aside only if one of those is missing. Telling which entries are pure metals is only tested.
- It's proved that two formulas count as one composition exactly when their ratios are the same, and that each measured composition has one verdict, from its lowest entry. Counting a formula's atoms, and which entry wins a tie, are only tested.
- It's proved that an alloy is called stable exactly when no mixture of the measured alloys and the pure metals has the same atoms and less energy. That the pure metals are plotted at zero is only tested.
- It's proved that any other alloy separates into two stable alloys or pure metals, one on each side of it. Its distance is its height above the line between them, and no measured alloy is below that line. The two products' shares add up to 100%, and give back the alloy's proportion as nearly as tenths of a percent can. That they're the nearest two, if more are in line, is only tested.
- It's proved that methods are said to disagree exactly when one of them would give another verdict from its own entries alone, or their best formation energies are more than the tolerance apart. Each method that measured the alloy then has a row with its own verdict. Whether they're said to differ in verdict or in energy is only tested.

### What may be missing

- It's proved that a listing has a gap if a page fails or isn't reached, an entry is unreadable, or the count of entries isn't the database's total. If it has no gap, no entry that came was dropped. Counting the entries and the other causes of a gap are only tested. So is that a sound listing has no gap, and that no entry is made up.
- It's proved that a pair is provisional exactly when either listing has a gap, and that its heading and all its verdicts then say so. A run that reports exits with 1 if any pair is provisional, and otherwise with 0. Exit code 2 is only tested.
- It's proved that a pair is provisional unless every entry that came for it was read as a formula of its two metals. It's only tested that a formula with a third element is never read as one, and that the element is named.
- It's proved that a listing of several pages with no gap was read twice, and that both readings had no gap and were found to match. The entries that are used all come from one reading. Comparing the readings and using the first are only tested. So is that two readings catch any one change, and that a cache which honours a request for a fresh page makes no difference.
- It's proved that a pair's heading says how many entries weren't measured, if any weren't. That each is listed under the tables is only tested.

### The shortlist

- It's proved that the shortlist has just the alloys that are within the platinum limits, and at most MEV above some method's own line. The limits go by % Pt to the nearest tenth. The ranking is only tested, with or without `--vote-by-name`.
- It's proved that a listed alloy keeps the findings of its pair's report, whatever the limits, with each method that measured it once. Its verdict says "(provisional)" exactly when its pair is. That each method is written out is only tested.
- It's proved that the shortlist's heading counts the unmeasured entries of the pairs that reach it, and says "(provisional)" if any of them is. Each of them that's incomplete is named at the end, in both the text and the CSV. The lines there that say what couldn't be read are only tested.
- It's proved that each method that measured an alloy has one vote on it. With `--vote-by-name`, each of their names has one instead, and no other name has any. A name's vote is against an alloy exactly when a method of that name puts it more than MEV above its own line.
- It's proved that if no name is in both databases, `--vote-by-name` lists the same alloys, with the same support. That the ranking and the output are then the same is only tested.

### Limits of the proofs and tests

The proofs are about runs that finish, and don't rule out a crash. That the hull's points are in order is checked on every call, and arithmetic that overflowed would stop the program.

They're also about the entries that came, with energies read to about 15 significant digits, and energies, pure metals and distances rounded to a billionth of an eV. That rounding can break an exact tie between methods.

The tests use fake databases that fail in many ways, ask for waits, change between pages or are behind a cache, and compare verdicts, disagreements and shortlists with slow searches on generated entries. test/databases.py compares the built program with exact fractions and runs it on 200,000 entries, both for one metal and for a shortlist of 28, and on 5,000 names that share votes. It hasn't been run against a real database.

## Working on it

src/main.stet is the command. A page is fetched in database.stet, whose every try goes through gate.stet, and its entries are read in decoding.stet and collected in listing.stet. survey.stet turns a pair's two listings into findings, which report.stet and shortlist_report.stet write out.

A module's own tests are beside it. The tests of whole runs are in src/tests/, with a file for each subject. A change has to pass `stet prove --thorough` and `stet test --thorough --scripts`.
