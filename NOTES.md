# Notes

## Open questions
- The old code prices a postal code in an unknown zone as if it were on the mainland. The spec asks
  both for the old prices and for an unknown zone to stop the quote. Stopping wins, and `compare`
  lists those postal codes without counting them as changed prices.
- The spec doesn't say when two rules conflict. Here they do if they're for the same surcharge, fit
  the same parcel and have different prices. If their prices agree, the parcel pays once.
- The spec doesn't say what a gap does to a quote. Here it stops it, so a parcel is only free of a
  surcharge if a rule says 0.00.
- The spec doesn't say when two names are the same surcharge. Here they are if they read the same,
  as the rules below spell out. Two that merely resemble each other, such as `toll` and `tolls`, or
  `two-man` and `two man`, are both charged. `check` only notices if one of them leaves a gap. Should
  the table have to list its surcharges apart from its rules? A slip in a name would then be refused.
- The spec doesn't say whether a table may leave out one of the old surcharges. Here it may. So a
  table that has lost all its area rows passes `check`, and quotes less with no warning. Only
  `compare` shows it. A list of the surcharges would catch this too.
- The spec asks for parcels around every threshold, and doesn't say in which combinations. Here
  `compare` tries them all, which takes minutes on a finely banded table (README.md has times).
  Stepping around one measure at a time, at one postal code for each zone, would try far fewer. It
  would find the same changes, but only while the old prices are flat within their bands.

## Rules that must always hold
1. Nobody pays the same surcharge twice.
2. Every charge comes from a rule that fits my parcel, and the total is just those charges.
3. An unknown zone, two conflicting rules or a gap stops the quote, and I'm told why. Nothing else
   in a readable table does.
4. The supplied table gives the old prices, to the cent.
5. If my edit changes a price, I'm shown a parcel with both totals.
6. If the check finds nothing, the table can price every parcel. What it does find is real.

## Other rules
- A postal code is four digits. A parcel weighs at least a gram, and each side is at least 1 cm.
- A zone from the old lookup has to be exactly LOCAL, MAINLAND, REMOTE or ISLAND. A new zone needs a
  change to the program, and not only to the table.
- Capitals, extra spaces, invisible characters, the kind of space, dash, apostrophe or quotation
  mark, and forms such as ligatures don't make a different surcharge. Any other spelling does. An
  accent that stands alone counts as an apostrophe. Single and double quotes differ.
- A surcharge is shown under that evened-out name, in small letters. So ß is shown as ss, and the
  Turkish ı as i.
- A surcharge's name is refused if it has a character that can't be shown, or a word that mixes
  Latin, Greek or Cyrillic letters.
- A table is refused whole, at its first mistake. That includes a blank condition, an extra column,
  no rules, a limit beyond what the depot takes, and a rule that no parcel could meet.
- A price is from 0.00 to a billion, in whole cents. No number is ever rounded.
- A gap or a conflict only stops the quotes of the parcels in it.
- Where rules with the same price overlap, the quote cites the first.
- `compare` goes by totals, so renaming a surcharge, or two edits that cancel out, is no difference.
  A parcel that can no longer be quoted is one. Where another edit does change a parcel's total, a
  renamed surcharge is listed too, as one that's gone and one that's new.
