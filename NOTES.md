# Notes

## Open questions
- For a rename, does the old code have a surcharge that it doesn't charge this parcel? Here it does:
  it always has weight, size and area, though its invoices leave out what's free. Otherwise a rename
  would be blamed again as soon as you raised a price from 0.00.

## Rules that must always hold
1. Nobody pays the same surcharge twice.
2. Every charge comes from a rule that fits my parcel, and the total is just those charges.
3. An unknown zone, two conflicting rules or a gap stops the quote, and I'm told why. Nothing else
   in a readable table does.
4. The supplied table gives the old prices, to the cent.
5. If my edit changes a price, I'm shown a parcel with both totals.
6. If the check finds nothing, the table can price every parcel. What it does find is real.
7. I'm never charged a surcharge that the table doesn't list, and every quote has exactly one line
   for each that it does.
8. Once it has the right list, a table gives every answer that it gave before lists were needed,
   apart from row numbers that the list has moved, the names `surcharges` and `total`, the refusal
   of a cell that may hide rows, and `compare`'s reaches and its rule for renames.
9. Every scan is on exactly one billed or held line, and no parcel is billed twice, however many of
   the bill's manifests it's in.
10. A billed parcel pays exactly what its quote says, and a held one pays nothing.
11. Each customer's amounts, and those of `all`, are the sums of their billed lines from all the
    manifests, to the cent.
12. `--against` never changes what's billed or held.
13. With one manifest, the bill is exactly as it was before `bill` took several, apart from the
    refusal of a cell that may hide rows, ß, ı and İ in customers' names, and rows with the wrong
    number of cells.
14. Every parcel whose total changes is within the reach of each of its causes, and some such parcel
    meets each bound shown.

## Other rules
- A postal code is four digits. A parcel weighs at least a gram, and each side is at least 1 cm.
- A zone from the old lookup has to be exactly LOCAL, MAINLAND, REMOTE or ISLAND. A new zone needs a
  change to the program, and not only to the table.
- An unknown zone stops a quote, though the old code prices it as the mainland. `compare` lists those
  postal codes without counting them as changed prices.
- Two rules conflict only if they're for the same surcharge, fit the same parcel and have different
  prices.
- A gap stops a quote, so a parcel is only free of a surcharge if a rule says 0.00.
- The row that's shown for a missing list follows the table's own order of columns. A table with
  neither a list nor rules is refused for having no rules.
- Capitals, extra spaces, invisible characters, the kind of space, dash, apostrophe or quotation
  mark, and forms such as ligatures don't make a different surcharge. Any other spelling does. An
  accent that stands alone counts as an apostrophe. Single and double quotes differ.
- A surcharge is shown under that evened-out name, in small letters. So ß is shown as ss, and the
  Turkish ı as i.
- A surcharge's name is refused if it has a character that can't be shown, or a word that mixes
  Latin, Greek or Cyrillic letters.
- A table is refused whole, at its first mistake. That includes a blank condition, an extra column,
  no rules, a limit beyond what the depot takes, and a rule that no parcel could meet. A mistake
  within a row comes first, then a rule that isn't listed, and then a listed name with no rule.
- A cell with a line break and four or more commas is reported before its file's other mistakes,
  unless the CSV is broken before its row ends. A line break in a cell is an LF or a CR.
- A price is from 0.00 to a billion, in whole cents. No number is ever rounded.
- A gap or a conflict only stops the quotes of the parcels in it.
- Where rules with the same price overlap, the quote cites the first.
- `compare` tries every combination of thresholds, however long that takes.
- `compare` goes by totals, so renaming a surcharge, or two edits that cancel out, is no difference.
  A parcel that can no longer be quoted is one. Where a renamed surcharge also has a new price,
  it's listed as one that's gone and one that's new.
- A manifest's row has the wrong number of cells even if the extra one is empty, or the missing one
  is in a column that's ignored. A scan that's cut off inside quotation marks isn't well-formed CSV,
  so its manifest is refused.
- Blank rows may come before a manifest's header, and other columns may share a name.
- A manifest's row that only has something in another column, such as a time or a footer, is a scan.
  It's held for its parcel number.
- In a manifest, control characters count as invisible, and any kind of space as a space. A parcel,
  a customer or a row with nothing else in it is blank. How an accent was typed doesn't count, and
  a parcel number's capitals pair up as in a surcharge's name. So do a customer's, apart from ß, ı
  and İ. There an i or I with a dot added as an accent is İ.
- A customer is spelled as on the first row of any manifest that names them, even one that's a
  parcel's second scan. Their line of sums is placed by their first billed or held line.
- A good scan in a later manifest doesn't release a held parcel. A number that's used again for
  another parcel is taken for the same one.
- A manifest whose name is typed twice changes no amount or count. Its rows are just listed twice.
  Under another name, its rows with no parcel number are held a second time.
- A bill is always UTF-8, so a byte of a manifest's name that isn't is shown as a stand-in character.
- A mistake in either table is reported before one in a manifest.
- A surcharge may be named `why`, `was` or as another of a bill's own columns, which then has that
  heading twice.
- A bill's names are written unaltered, even one that a spreadsheet would take for a formula.
- `--against old` always means the old code. A table with that name is `./old`.
