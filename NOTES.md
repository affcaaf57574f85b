# Notes

## Open questions
- **Which two databases, and what do they speak?** SPEC.md names neither. Both are taken to serve the small paged API in README.md. A real service with another API needs src/database.stet adapted to it.
- **Is "PBE" in one database the same method as "PBE" in the other?** Taken as no. Databases use different codes and settings under one name, which shifts raw energies by more than the differences that decide stability. So a method is a database and a name together.
- **One line for all methods, or one each?** The verdicts come from one line beneath all the formation energies, which favours whichever method binds most strongly. So each method's own line is drawn too, and any verdict that it would change is reported as a disagreement.
- **How far apart may two methods be before they disagree?** Taken as 25 meV per atom, about the thermal energy at room temperature. `--tolerance` changes it.

## Rules that must always hold
1. An alloy is only measured against pure metals calculated by its own method. Raw energies from different methods are never compared.
2. Formulas with the same whole-number ratio count as one composition, and formulas with different ratios never do.
3. An alloy is called stable exactly when no mixture of other compositions has a lower energy.
4. Any other alloy separates into two stable compositions, one on each side of it, and its distance is measured to the line between them.
5. If any page for a pair of metals couldn't be read, every verdict for that pair is marked provisional.
6. A disagreement between methods is never hidden by combining them.
