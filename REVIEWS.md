# Reviews

## 2027-01-08, at dcdddeb

Two small bugs, both against NOTES.md. Neither gives a wrong verdict.

### What was tried

All of it was on the built program, against fake databases.

- 2,000 generated shortlists of three metals, full of ties, with and without `--vote-by-name`, against exact fractions. The alloys, support and order always matched. Two runs differed in one alloy's verdict or disagreement, as the rounding of pure metals allows (question 8).
- Odd formulas, energies, JSON, addresses and options; control characters, commas and quotes in ids and method names; exact ties at all-electron energies; and a full disk.
- Pages that hang, drip, are cut off or come twice; one change to a listing at each point of its two readings; and `Retry-After` in 26 forms and with 11 statuses, in real time.
- A page of 16 MiB and one a byte over, 160,000 alloys at the limits of atoms and energy, 60,000 methods, and 20,000 pages. Each took under 4 s.

### Bugs

**1. A 429 or 503 whose gzip body can't be unpacked gets one try, and the page is lost.**
- Input: run `Al`, with B empty. A answers its first request with 503, `Content-Encoding: gzip`, `Content-Length: 4` and the plain body `busy`, with no `Retry-After`. After that it serves one sound page: Pt -6, Al -4, PtAl -12 and Pt3Al -23, by PBE.
- Right answer: `Pt-Al: stable at PtAl`, and exit code 0. NOTES.md gives a page three tries at these statuses, and neither of its two exceptions applies. README.md only warns that such an answer's wait is missed.
- What it did: A got one request. It printed `Pt-Al: no alloy could be measured (provisional)`, and exited with 1. A 429 does the same. With that body, a 200 or a 500 is tried again.

**2. An entry with a third element isn't unreadable when its energy is beyond a billion eV.** This is harmless, and it may be the note that should change.
- Input: run `Al`, with B empty. A has Pt -6, Al -4, PtAl -12 and PtAlO 1e12, by PBE.
- Right answer: a provisional pair, and exit code 1. NOTES.md ignores an entry with a third element "unless it's unreadable", and calls such an energy unreadable.
- What it did: it printed `Pt-Al: stable at PtAl`, and exited with 0. With `null` for that energy, the pair is provisional.

### For the owner to decide

These follow the rules as they're written, but could hurt. Each was seen. Energies are in eV, and pure metals are at 0 unless they're given.

1. **Should an alloy far above the line outrank a stable one, because one method had nothing to compare it with?** A/HSE has only Pt3Al -0.04. A/PBE and A/LDA have PtAl -2. B/SCAN has PtAl -1.4, Pt2Al -3 and PtAl2 -0.1. `--shortlist 25` puts Pt3Al (`1 of 1`, 740 meV above the line) ahead of PtAl (`2 of 3`, stable).
2. **Should an alloy with no vote for it come last?** With `--vote-by-name`, a `0 of 1` was ranked first, ahead of a `3 of 5`.
3. **Should a poor pure metal be flagged?** A/PBE has Pt -6, Al -4 and PtAl -12. B/SCAN has Pt -0.5 (a lone atom), Al -4 and Pt3Al -21.6. The heading is `stable at Pt3Al`, with no mark, and PtAl is 1,683 meV above the line. Only the table of disagreements hints at it, and that has no row for B/SCAN.
4. **Should more waits be heeded?** For 28 metals, a database that asked for 120 s got 28 requests within 0.1 s, if it asked with a 403, or with a 429 whose gzip body can't be unpacked. One whose clock was two minutes slow, and that asked by date for 60 s, was asked again after 0.3 s, though its `Date` header showed the difference. Any of these could get the group blocked.
5. **Should the same address for A and B be refused?** It's accepted without a warning, and one calculation then reads `2 of 2`.
6. **Should two versions of one calculation on one page make a pair provisional?** With e3 by PBE as both PtAl -12 and PtAl -9, the lower is used, with no mark and exit code 0. On two pages, the same entries make the pair provisional.
7. **Should waits have a total limit, or be announced?** Three waits of 40 s for one page kept the run silent for two minutes. At 96 s each, for 28 metals, that would be over two hours.
8. **Two limits that were accepted earlier still give an unmarked wrong verdict.**
   - Rounding: A has Pt3 -18.001, Al -4 and Pt3Al -24.001. B has Pt -6, Al -4, PtAl -12 and Pt2Al -18. Pt2Al is exactly on the line, but is `unstable` by `<0.1`.
   - A listing that's swapped, swapped back and swapped again, as README.md describes, gave `stable at Pt3Al, PtAl3` and exit code 0, where only PtAl was ever stable.

## 2027-01-08, at 99d4c1e

A second look at the same code, where the first didn't look. Two more bugs, of which one gives a wrong verdict with no mark. The numbers carry on from the review above, whose findings are still open.

### What was tried

All of it was on the built program, against fake databases.

- 2,000 generated reports against exact fractions, cell by cell, with ties, missing pure metals, shuffled entries and pages that fail. All matched. 3,000 answers with damaged bytes gave no crash, and the exit code always agreed with the mark.
- HTTPS, trusted and not; kept-open connections that are closed, go silent or answer twice; chunks, gzip in several forms, interim answers and odd headers; and a cache.
- Waits whose answer is cut off, reset, hung or over 16 MiB. All were heeded. So was one during which the run was suspended. A key in a database's address wasn't printed after any of four kinds of failure.
- All 97 metals in one shortlist of 390,000 entries; 200,000 entries that are unreadable, unmeasured or have a third element; and an id and a formula of 2 MB. Each took under 4 s and 220 MB.

### Bugs

**3. Behind an HTTP cache, one change to a listing gives wrong verdicts with no mark.**
- Input: run `Al`, with B empty. A has two pages of three entries, by PBE: e1 Pt -6, e2 Al -4, e3 PtAl3 -18.4, e4 PtAl -12, e5 Pt3Al -23 and e6 Pt2Al -17. Once page 1 has been served, e3 is withdrawn and e7 PtAl2 -14.3 is added at the end. A's answers have `Cache-Control: max-age=60`. Its cache gives a stored page again, with an `Age` header, unless the request asks for a fresh one, as HTTP allows.
- Right answer: a provisional pair, or `Pt-Al: stable at PtAl`, which is true both before and after the change. That's rule 7 in NOTES.md. README.md says that the second reading "catches any one change", and a cache isn't among its exceptions.
- What it did: it printed `Pt-Al: stable at Pt3Al, Pt2Al`, and exited with 0. Neither was ever stable, and PtAl is missing from the report. The whole second reading came from the cache. Without the cache, the pair is provisional.

**4. An energy with more than about 16 digits is rounded by more than a billionth of an eV.** This only breaks exact ties in very large cells, and it may be the note that should change.
- Input: run `Al`, with B empty. A has Pt -501234.123456789, Al -6605.987654321, PtAl -507842.11111111 and Pt216Al108 -108980233.333333092, by PBE. The last is exactly 108 PtAl and 108 Pt.
- Right answer: Pt2Al is stable. NOTES.md rounds energies to a billionth of an eV, which changes none of these, and says that nothing else is rounded before a verdict.
- What it did: it called Pt2Al `unstable` by `<0.1`. With the same tie as Pt128Al64, it's stable.

### For the owner to decide

These follow the rules as they're written, or nearly, but could hurt. Each was seen.

9. **Should entries with a third element be counted in the heading?** README.md has a database serve only the two metals, so such an entry means that something is wrong. Yet it's dropped without a word, and the exit code is 0.
   - For `Ni`, A has Pt -6, Ni -5, Pt3Ni -23.2 and `PtNI` -12, which is read as nitrogen and iodine. The heading is `stable at Pt3Ni`. With `PtNi`, that alloy is 200 meV above the line.
   - A answers the request for Ni with its Pt-Al page, as a cache that ignores the query would. B is sound. The shortlist looks complete, and nothing says that A gave no alloy.
10. **Should an energy of `NaN` cost only its own entry?** It isn't JSON, but Python writes it by default, and a failed calculation could have it. The whole page is lost, and on page 1 so is the rest of the listing. The same goes for a `NaN` or a Latin-1 letter in a field that's otherwise ignored. The pair is marked provisional.
11. **Should a database that never answers be given up on?** It costs 91 s for each metal, and three metals took 274 s. A shortlist of 28 would be silent for over 40 minutes, and one that's stopped prints nothing.
12. **Should a wait be remembered between runs?** README.md says that it isn't. Three runs in a row, one for each metal, sent three requests within 0.1 s to a database that asked for 120 s each time.
13. **Should names that look alike be pointed out?** If B's `PBE` ends in a space or an invisible direction mark, `--vote-by-name` gives `2 of 2`. With the mark, the row reads `A/PBE 0.0, B/PBE 0.0`, so nothing shows why PBE voted twice.
14. **Should NOTES.md name one more exception to the three tries?** A 429 or 503 with `X-Should-Retry: false` gets one try. That seems right, and the pair is marked provisional.
