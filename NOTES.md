# Notes

## Rules that must always hold
1. Nobody pays the same surcharge twice, or one that the table doesn't list. Every quote has exactly
   one line for each surcharge that it does list.
2. Every charge comes from a rule that fits my parcel, and the total is just those charges.
3. An unknown zone stops my quote, and so does a gap or a conflict that my parcel is in, and I'm told
   why. Nothing else in a readable table does.
4. The supplied table gives the old prices, to the cent.
5. If my edit changes a price, I'm shown a parcel with both totals. Every parcel whose total changes
   is within the reach of each of its causes, and some such parcel meets each bound shown.
6. If the check finds nothing, the table can price every parcel. What it does find is real.
7. Every scan is on exactly one billed or held line, and no parcel is billed twice, however many of
   the bill's manifests it's in.
8. A billed parcel pays exactly what its quote says, and a held one pays nothing. `--against` never
   changes what's billed or held.
9. Each customer's amounts, and those of `all`, are the sums of their billed lines from all the
   manifests, to the cent.

## Other rules
These are the ones that neither SPEC.md nor README.md gives.

### Zones
- A zone from the old lookup has to be exactly LOCAL, MAINLAND, REMOTE or ISLAND. Any other is
  unknown, though the old code prices it as the mainland. A new zone needs a change to the program,
  and not only to the table.

### Tables
- A table is refused whole, at its first mistake. That includes a blank condition, an extra column,
  no rules, a limit beyond what the depot takes, and a rule that no parcel could meet. A mistake
  within a row comes first, then a rule that isn't listed, and then a listed name with no rule.
- The row that's shown for a missing list follows the table's own order of columns. A table with
  neither a list nor rules is refused for having no rules.
- A price is from 0.00 to a billion, in whole cents. No number is ever rounded.
- A surcharge is shown under its evened-out name, in small letters. So ß is shown as ss, and the
  Turkish ı as i. An accent that stands alone counts as an apostrophe. Single and double quotes
  differ.

### Tables and manifests
- A cell that may hide rows is reported before its file's other mistakes, unless the CSV is broken
  before its row ends. A line break in a cell is an LF or a CR.
- A mistake in either of a bill's tables is reported before one in a manifest.

### Comparing
- `compare` goes by totals, so two edits that cancel out are no difference. A parcel that can no
  longer be quoted is one, and a postal code with no known zone isn't.
- For a rename, the old code always has weight, size and area, even where they're free. Where a
  renamed surcharge also has a new price, it's listed as one that's gone and one that's new.

### Manifests
- A row has the wrong number of cells even if the extra one is empty, or the missing one is in a
  column that's ignored. A scan that's cut off inside quotation marks isn't well-formed CSV, so its
  manifest is refused.
- Blank rows may come before the header, and other columns may share a name.
- A row that only has something in another column, such as a time or a footer, is a scan. It's held
  for its parcel number.
- Control characters count as invisible. A parcel, a customer or a row with only spaces and
  invisible characters is blank. How an accent was typed doesn't count. In a customer's name, an i
  or I with a dot added as an accent is İ.

### Bills
- A customer is spelled as on the first row of any manifest that names them, even one that's a
  parcel's second scan. Their line of sums is placed by their first billed or held line.
- A number that's used again for another parcel is taken for the same one.
- A manifest whose name is typed twice changes no amount or count. Its rows are just listed twice.
  Under another name, its rows with no parcel number are held a second time.
- A bill is always UTF-8, so a byte of a manifest's name that isn't is shown as a stand-in character.
- A surcharge may be named `why`, `was` or as another of a bill's own columns, which then has that
  heading twice.
- `--against old` always means the old code. A table with that name is `./old`.
