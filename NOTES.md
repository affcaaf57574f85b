# Notes

## Rules that must always hold
1. An alloy is only measured against pure metals calculated by its own method. Raw energies from different methods are never compared.
2. Formulas with the same whole-number ratio count as one composition, and formulas with different ratios never do.
3. An alloy is called stable exactly when no mixture of other compositions has a lower energy. Any other alloy separates into two stable compositions, one on each side of it, and its distance is measured to the line between them.
4. A disagreement between methods is never hidden by combining them.
5. If any page for a pair of metals couldn't be read, or any entry that came for it has a third element, every verdict for that pair is marked provisional.
6. If a listing changes once while it's read, its pair is either provisional, or gets the verdicts of the whole listing as it was before or after. That also holds behind a cache that honours a request for a fresh page.
7. No heading hides that an entry went unmeasured, and no shortlist, as text or CSV, looks complete when a pair is incomplete.
8. No database is asked for anything during a wait that we can see, whatever error status it came with.
9. An alloy within the platinum limits is on the shortlist exactly when some method, by itself, puts it within MEV of its line.
10. A listed alloy shows every method that measured it, with the verdict, distance and disagreement of its pair's report, whatever the limits.
11. With `--vote-by-name`, no name has more than one vote on an alloy, and that vote is never for an alloy that a method of that name is against. If no name is in both databases, the option changes nothing.

## Other rules

### The command line
- A metal is named by its exact symbol, and metalloids such as Si count. One that's named twice is reported once, and counts once in a shortlist.
- A figure's decimal places are counted without trailing zeros, so `--min-pt 66.70` is accepted.

### Verdicts
- A method is a database and a name together, exactly as the name is written. So "PBE" in A and "PBE" in B are two methods, each with its own pure metals and its own line, even if they share a vote or A and B have the same address.
- Verdicts come from one line beneath all methods' points. That favours whichever method binds most strongly, and one whose only pure metal is a poor structure, such as a lone atom, can push every other method's alloys off the line. It shows as disagreements.
- Of several entries for a composition or a pure metal, the lowest in energy per atom counts. The first wins a tie, with database A before B.
- An alloy exactly on the line is stable. If several stable compositions are in line, an alloy above them separates into the nearest on each side.
- Only an entry's energy (to the nearest billionth of an eV) and a pure metal's energy per atom (up to the next) are rounded before a verdict, or before energies are compared with the tolerance. So an alloy exactly on another method's line can be "unstable", and methods exactly the tolerance apart can disagree. The shortlist ranks distances rounded up to a billionth, as its CSV gives them, and two that are the same to that many places are a tie.
- A distance above the line, or a difference that methods disagree by, is printed as `<0.1` if it's too small to show, and never as `0.0`.
- Methods that differ in both verdict and energy are listed as differing in "verdict", with each one's energy beside it.

### Reading
- A pair is provisional if either of its listings has any of these gaps:
  - **A page is unreadable.** A 404 or a redirect is one, and not an empty listing. So is a page of over 16 MiB, or one that isn't valid JSON, even for one `NaN`. Reading goes on past it. It stops, for that database and pair, if page 1 is unreadable, after three bad pages in a row, or at a long wait.
  - **An entry is unreadable.** A field is missing, null, blank or of the wrong type (such as a number for `id`), its energy is beyond a billion eV, or its formula is bad. A good formula has the pair's symbols with whole-number counts of up to a million, in any order, with or without spaces between terms, and with no brackets. The rest of the page is used.
  - **The pages don't fit together.** A page brings nothing new, the listing's size changes, or its entries don't add up to its total. Or an id and method come again on a later page with another formula or energy, and then both versions are used. On one page, they're just two entries.
  - **Two readings differ** in an entry's id, method, formula as it's written, or energy before it's rounded. Order, page breaks and other fields don't count. They aren't compared if the second has a gap of its own.
- The line for an unreadable entry gives one fault. If a third element is all that's wrong with its formula, the line names the first such element, whatever the other fields hold. Otherwise it gives a field that's missing, null, blank or of the wrong type, or else the formula's other fault, or else the energy's size. So `PtO2` with a null energy is said to have O, but `PtO0.5` with a null energy is said to have a null energy.
- A try lasts up to 30 s. A page is tried again, however many retries came before it, after a timeout, a failed connection, a status of 429, 500, 502, 503 or 504, or a 507 that asks for a wait (unless that's a date which has passed by our clock). It isn't tried again after a long wait, an answer that says `X-Should-Retry: false` (whose wait is still heeded), a 429 or 503 whose gzip body can't be unpacked, or a page that's cut off and didn't give its length.
- The limit of 96 s is for each wait, and not for their sum, and nothing is printed during one. A wait that's given as a date is measured from the answer's own `Date`, or by our clock if that's missing or can't be read.
- Towards giving up on a database, a try has timed out if its time runs out before all its headers have come, even while connecting. An answer whose body stalls is still an answer. A metal that's skipped during a wait doesn't count.
