# Notes

## Open questions
- Should a page that comes with an `Age` above 0 make its pair provisional? We take a cache to obey HTTP if it honours a request for a fresh page, but RFC 9111 lets one decline, and many public ones do. Marking such pages would catch that, and could leave every pair provisional behind such a cache. For now they aren't marked, and README.md gives the limit.

## Rules that must always hold
1. An alloy is only measured against pure metals calculated by its own method. Raw energies from different methods are never compared.
2. Formulas with the same whole-number ratio count as one composition, and formulas with different ratios never do.
3. An alloy is called stable exactly when no mixture of other compositions has a lower energy.
4. Any other alloy separates into two stable compositions, one on each side of it, and its distance is measured to the line between them.
5. If any page for a pair of metals couldn't be read, every verdict for that pair is marked provisional.
6. A disagreement between methods is never hidden by combining them.
7. If a listing changes once while it's read, even behind a cache that obeys HTTP, its pair is either provisional, or gets the verdicts of the whole listing as it was before or after.
8. No heading hides that an entry went unmeasured.
9. No database is asked for anything during a wait that we can see, whatever error status it came with.
10. An alloy within the platinum limits is on the shortlist exactly when some method, by itself, puts it within MEV of its line.
11. A listed alloy shows every method that measured it, with the verdict, distance and disagreement of its pair's report, whatever the limits.
12. No shortlist, as text or CSV, looks complete when a pair is incomplete.
13. With `--vote-by-name`, no name has more than one vote on an alloy.
14. A name's vote is never for an alloy that a method of that name is against.
15. If no name is in both databases, `--vote-by-name` changes nothing.
16. A pair is provisional if any entry that came for it has a third element.

## Other rules
- A method is a database and a name together, so "PBE" in A and "PBE" in B are two methods. With `--vote-by-name` they share a vote, but each still has its own pure metals and its own line.
- Verdicts come from one line beneath all methods' points. That favours whichever method binds most strongly, and one whose only pure metal is a poor structure, such as a lone atom, can push every other method's alloys off the line. It shows as disagreements.
- Of several entries for a composition or a pure metal, the lowest in energy per atom counts. The first wins a tie, with database A before B.
- An alloy exactly on the line, after the rounding below, is stable. One that's above it by too little to show is printed as `<0.1`, never `0.0`. So is a difference in energy that methods disagree by.
- An energy is read to about 15 significant digits, and then rounded to a billionth of an eV. A pure metal's energy per atom is rounded up to one. Nothing else is rounded before a verdict, or before energies are compared with the tolerance. That rounding stands even where it breaks an exact tie between methods: an alloy exactly on another method's line can be "unstable" by `<0.1`, and methods exactly the tolerance apart can disagree.
- If several stable compositions are in line, an alloy separates into the nearest on each side.
- Methods that differ in both verdict and energy are listed as differing in "verdict", with each one's energy beside it.
- Method names are compared exactly as they're written.
- A formula is element symbols with whole-number counts, in any order, with or without spaces between terms.
- An entry is unreadable if a field is missing, null, blank or of the wrong type (such as a number for `id`), its formula has a third element, fractions, brackets or a count over a million, or its energy is beyond a billion eV. The pair is then provisional, and the rest of the page is used.
- The line for an entry with a third element names the first one, whatever its other fields hold. If the formula has another fault too, the line gives that instead.
- A pair is also provisional if a page brings nothing new, the listing's size changes while it's read, or its entries don't add up to its total.
- So is a pair for which an id and method come again on a later page, with another formula or energy. Both versions are used. On one page, they're just two entries.
- Two readings are compared by each entry's id, method, formula as it's written, and energy before it's rounded. Order, page breaks and other fields don't count. They aren't compared if the second has a gap.
- A page gets 16 MiB, and three tries of 30 s if it times out, the connection fails or the status is 429, 500, 502, 503 or 504, however many retries came before it. It gets fewer if the database asks for a wait of over 96 s, or cuts off a page whose length it didn't give. A 404 or a redirect is an unreadable page, and not an empty listing.
- A 429 or 503 whose gzip body can't be unpacked gets one try, since its wait can't be seen. So does one that says `X-Should-Retry: false`, though its wait is heeded.
- A page that isn't valid JSON is lost whole, even for one `NaN`.
- A wait counts with any status from 400 up. The limit of 96 s is for each wait, and not for their sum. Nothing is printed during one.
- A 507 that asks for a wait is tried again too, unless it gives a date that has passed by our own clock.
- A wait that's given as a date is measured from the answer's own `Date`. If that's missing or can't be read, our clock is used.
- Reading goes on past a bad page. It stops, for that database and pair, if page 1 is unreadable, after three bad pages in a row, or at a wait of over 96 s.
- Towards giving up on a database, a try has timed out if its time runs out before all its headers have come, even while connecting. An answer whose body stalls is still an answer. A metal that's skipped during a wait doesn't count.
- A and B may have the same address, and then each calculation counts as two methods'.
- A metal is named by its exact symbol, and metalloids such as Si count. One that's named twice is reported once, and counts once in a shortlist.
- The shortlist ranks distances to a billionth of an eV, rounded up, as its CSV gives them. Two that are the same to that many places are a tie.
- Votes rank the shortlist, and don't pick it (rule 10). So with `--vote-by-name`, an alloy that only A's PBE is for, and B's PBE is against, is listed with no vote for it. Its `0 of 1` ranks below `1 of 2` and above `1 of 3`, since fewest votes against comes first.
- A figure's decimal places are counted without trailing zeros, so `--min-pt 66.70` is accepted.
