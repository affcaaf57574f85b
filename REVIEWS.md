# Reviews

## 2027-01-08, at dcdddeb

Two small bugs, both against NOTES.md. Neither gives a wrong verdict.

### What was tried

All of it was on the built program, against fake databases.

- 2,000 generated shortlists of three metals, full of ties, with and without `--vote-by-name`, against exact fractions. The alloys, support and order always matched. Two runs differed in one alloy's verdict or disagreement, as the rounding of pure metals allows (question 8).
- Odd formulas, energies, JSON, addresses and options; control characters, commas and quotes in ids and method names; exact ties at all-electron energies; and a full disk.
- Pages that hang, drip, are cut off or come twice; one change to a listing at each point of its two readings; and `Retry-After` in 26 forms and with 11 statuses, in real time.
- A page of 16 MiB and one a byte over, 160,000 alloys at the limits of atoms and energy, 60,000 methods, and 20,000 pages. Each took under 4 s.

### Bugs

**1. A 429 or 503 whose gzip body can't be unpacked gets one try, and the page is lost.**
- Input: run `Al`, with B empty. A answers its first request with 503, `Content-Encoding: gzip`, `Content-Length: 4` and the plain body `busy`, with no `Retry-After`. After that it serves one sound page: Pt -6, Al -4, PtAl -12 and Pt3Al -23, by PBE.
- Right answer: `Pt-Al: stable at PtAl`, and exit code 0. NOTES.md gives a page three tries at these statuses, and neither of its two exceptions applies. README.md only warns that such an answer's wait is missed.
- What it did: A got one request. It printed `Pt-Al: no alloy could be measured (provisional)`, and exited with 1. A 429 does the same. With that body, a 200 or a 500 is tried again.

**2. An entry with a third element isn't unreadable when its energy is beyond a billion eV.** This is harmless, and it may be the note that should change.
- Input: run `Al`, with B empty. A has Pt -6, Al -4, PtAl -12 and PtAlO 1e12, by PBE.
- Right answer: a provisional pair, and exit code 1. NOTES.md ignores an entry with a third element "unless it's unreadable", and calls such an energy unreadable.
- What it did: it printed `Pt-Al: stable at PtAl`, and exited with 0. With `null` for that energy, the pair is provisional.

### For the owner to decide

These follow the rules as they're written, but could hurt. Each was seen. Energies are in eV, and pure metals are at 0 unless they're given.

1. **Should an alloy far above the line outrank a stable one, because one method had nothing to compare it with?** A/HSE has only Pt3Al -0.04. A/PBE and A/LDA have PtAl -2. B/SCAN has PtAl -1.4, Pt2Al -3 and PtAl2 -0.1. `--shortlist 25` puts Pt3Al (`1 of 1`, 740 meV above the line) ahead of PtAl (`2 of 3`, stable).
2. **Should an alloy with no vote for it come last?** With `--vote-by-name`, a `0 of 1` was ranked first, ahead of a `3 of 5`.
3. **Should a poor pure metal be flagged?** A/PBE has Pt -6, Al -4 and PtAl -12. B/SCAN has Pt -0.5 (a lone atom), Al -4 and Pt3Al -21.6. The heading is `stable at Pt3Al`, with no mark, and PtAl is 1,683 meV above the line. Only the table of disagreements hints at it, and that has no row for B/SCAN.
4. **Should more waits be heeded?** For 28 metals, a database that asked for 120 s got 28 requests within 0.1 s, if it asked with a 403, or with a 429 whose gzip body can't be unpacked. One whose clock was two minutes slow, and that asked by date for 60 s, was asked again after 0.3 s, though its `Date` header showed the difference. Any of these could get the group blocked.
5. **Should the same address for A and B be refused?** It's accepted without a warning, and one calculation then reads `2 of 2`.
6. **Should two versions of one calculation on one page make a pair provisional?** With e3 by PBE as both PtAl -12 and PtAl -9, the lower is used, with no mark and exit code 0. On two pages, the same entries make the pair provisional.
7. **Should waits have a total limit, or be announced?** Three waits of 40 s for one page kept the run silent for two minutes. At 96 s each, for 28 metals, that would be over two hours.
8. **Two limits that were accepted earlier still give an unmarked wrong verdict.**
   - Rounding: A has Pt3 -18.001, Al -4 and Pt3Al -24.001. B has Pt -6, Al -4, PtAl -12 and Pt2Al -18. Pt2Al is exactly on the line, but is `unstable` by `<0.1`.
   - A listing that's swapped, swapped back and swapped again, as README.md describes, gave `stable at Pt3Al, PtAl3` and exit code 0, where only PtAl was ever stable.
