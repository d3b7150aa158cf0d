# Parcel surcharge rule table

Prices a depot's parcel surcharges from a table that a clerk can edit, [tariff.csv](tariff.csv), in
place of the nested conditions in [legacy/depot.py](legacy/depot.py). It still asks that Python
module for a postal code's zone, and can compare any table with its prices. It also bills the
parcels in one or more days' manifests.

Build it with `stet build`, which needs Python 3.11 or later and a C compiler. That writes tmp/main,
and tmp/main.foreign, which has to stay beside it.

## Commands
`quote` shows the rule behind each charge. An unknown zone, a conflict or a gap stops it.

    $ tmp/main quote tariff.csv --to 8100 --kg 2.5 --cm 210x20x20
    2.5 kg, 210x20x20 cm to 8100 (island): length 210 cm, size 250 cm
    weight   0.00  W1 (row 2)   Standard weight [weight under 21 kg]
    size    18.00  S4 (row 10)  Oversize by length [length from 200 cm]
    area     7.00  A5 (row 16)  Ferry [zone island, weight under 21 kg]
    total   25.00

`check` finds gaps and conflicts. Edit a copy of the table, since the tests hold tariff.csv itself to
the old prices.

    $ sed 's/over 50/over 51/' tariff.csv > tmp/mine.csv
    $ tmp/main check tmp/mine.csv
    Gap: no rule for the weight surcharge fits
      where: weight over 50 up to 51 kg
      example: 50.001 kg, 1x1x1 cm, zone local
    1 gap and 0 conflicts.

`compare` tries parcels at, just below and just above every threshold of the table and of the old
code, in every combination, at both ends of each zone's postal codes. It shows one parcel for each
cause of a difference.

    $ sed 's/8.04/8.05/' tariff.csv > tmp/mine.csv
    $ tmp/main compare tmp/mine.csv
    Changed: A6 (row 17) charges 8.05 for area, where the old code charged 8.04
      example: 21 kg, 1x1x1 cm to 8000 (island)
      old total 12.54, new total 12.55
      reach: zone island, weight 21 to 70 kg, length 1 to 270 cm, size 3 to 810 cm
    Not compared: 0000 to 0999, where the old lookup gives no zone.
    Not compared: 9900 to 9999, where the old lookup gives the unknown zone "FIELDPOST".
    Different: 1,488 of the 21,080 parcels tried.

**Read each reach,** since a slip can have the same cause as an edit that you meant. It gives the
zones, and the least and greatest of each measure, of all the parcels whose total changes with that
cause, whether tried or not. Not every parcel within a reach need have changed. A "Stopped" entry,
for a parcel that can no longer be quoted, has no reach.

A rename isn't a cause. For each parcel, `compare` adds up the surcharges that only the table has,
and those that only the old code has. If the two sums are equal, it blames none of them for that
parcel.

The run above takes under a second. The combinations multiply, so 70 weight bands with 10 each of length and
size make 4 million parcels and take about half a minute. With 140 weight bands and 27 each of length
and size, it's 39 million parcels and about eight minutes, with nothing printed until the end.

`bill` prices a day's manifest, and writes the bill as CSV. `--against old` adds what the old code
charges, and `--against OTHER` what another table does.

    $ cat tmp/day.csv
    parcel,customer,to,kg,cm
    P1,Acme,8100,21,210x20x20
    P2,Acme,3000,heavy,10x10x10
    p1,ACME,8100,21.0,20x210x20
    $ tmp/main bill tmp/mine.csv tmp/day.csv --against old
    line,customer,parcel,rows,weight,size,area,total,was,change,why
    billed,Acme,P1,2 4,4.50,18.00,8.05,30.55,30.54,0.01,W3; S4; A6
    held,Acme,P2,3,,,,,,,row 3: bad kg
    customer,Acme,,,4.50,18.00,8.05,30.55,30.54,0.01,1 billed; 1 held
    all,,,,4.50,18.00,8.05,30.55,30.54,0.01,1 billed; 1 held

Give it several manifests for one bill that covers them all.

    $ cat tmp/mon.csv
    parcel,customer,to,kg,cm
    P1,Acme,8100,2.5,210x20x20
    $ cat tmp/tue.csv
    parcel,customer,to,kg,cm
    P2,ACME,3000,21,30x30x30
    P3,Acme,3000,heavy,10x10x10
    P1,Acme,8100,2.5,210x20x20
    $ tmp/main bill tariff.csv tmp/mon.csv tmp/tue.csv
    line,customer,parcel,rows,weight,size,area,total,why
    billed,Acme,P1,tmp/mon.csv:2 tmp/tue.csv:4,0.00,18.00,7.00,25.00,W1; S4; A5
    billed,Acme,P2,tmp/tue.csv:2,4.50,0.00,0.00,4.50,W3; S1; A1
    held,Acme,P3,tmp/tue.csv:3,,,,,tmp/tue.csv row 3: bad kg
    customer,Acme,,,4.50,18.00,7.00,29.50,2 billed; 1 held
    all,,,,4.50,18.00,7.00,29.50,2 billed; 1 held

200,000 rows, in one manifest or in 25, take one to three seconds and about 230 MB. With a table of
7,500 rules, they take about ten seconds.

The exit code is 1 if a quote stops, something is found or a parcel is held, 2 for a bad option,
table or manifest, and 3 if the old code raises an error or output is lost. It's 101 if the Python
dies, or answers with the wrong type of value, such as a number for a zone.

**Don't use `"` as a ditto mark.** In CSV, all that's between two of them is one cell, even whole
rows. So a table or manifest is refused, with the row named, if any cell has both a line break and
four or more commas. Other cells may have line breaks.

## The table
It's a CSV file in UTF-8, with commas between cells and points in numbers. One row lists the
surcharges, and each of the others is a rule. Every parcel needs a rule for every surcharge, even if
that says 0.00. Rules for one surcharge may overlap where their prices agree, and are then charged
once. Their order never changes a price.

| Column | What to write |
|-|-|
| rule | A name that no other row has. `surcharges` is kept for the list. |
| surcharge | What the charge is for, which has to be in the list. Capitals, extra spaces and invisible characters don't count. `total` is kept for a quote's last line. |
| zones | `any`, or some of `local mainland remote island`. |
| weight_kg | `any`, or limits, to the gram. The depot takes up to 70 kg. |
| length_cm | The same for the longest side, in whole centimeters. The depot takes up to 270. |
| size_cm | The same for the three sides added up. |
| price | A flat amount, such as `4.50`. |
| reason | Words to show on the quote. |

A limit is `from 2` or `up to 5`, which include the number, or `over 2` or `under 5`, which don't.
For two, put the lower first: `over 2 up to 5`.

The supplied table keeps the old code's quirks. "Over 20 kg" starts at 21 (W1), local parcels skip
the first weight charge (W2), very heavy ones skip the charge for being long (S3), small remote ones
go free (A2), and 7.00 plus 15% comes to 8.04 (A6).

### The list of surcharges
    surcharges,weight; size; area,,,,,,

This row can be anywhere below the header. Its names have semicolons between them, and are read as a
rule's surcharge is. Its reason cell may hold a note, and its other cells are blank. It has a row
number but charges nothing, and its place and order change neither a price nor the order of a quote.
A bill's columns follow its order. If a name has a semicolon of its own, list it with the wide one,
`；`.

Every command refuses a table unless it has one list, with each of its rules' surcharges just once,
and no others. So a table with an unlisted name, or one that has lost all of a surcharge's rules,
never gives a price.

    $ sed 's/A3,area/A3,aera/' tariff.csv > tmp/mine.csv
    $ tmp/main check tmp/mine.csv
    surcharge: tmp/mine.csv: row 14, surcharge: "aera" isn't listed. Row 18 lists weight; size; area

If there's no list, the message shows the row to add. Read it before you paste it in, since it's
made from the rules, with any slip that they have.

**To add a surcharge,** put its name in the list, and add rules that cover every parcel. To drop one,
take out both its name and its rules. `compare` shows what either does to the prices.

    $ sed 's/; area/; area; fuel/' tariff.csv > tmp/mine.csv
    $ echo 'F1,fuel,any,any,any,any,0.40,Fuel levy' >> tmp/mine.csv
    $ tmp/main check tmp/mine.csv
    No gaps or conflicts.

## The manifest and the bill
A manifest is CSV in UTF-8, with a row for each scan, numbered as a table's rows are. It needs the
columns `parcel`, `customer`, `to`, `kg` and `cm`, once each, in any order and capitals. The last
three are read as `quote` reads its options. Other columns, blank rows and spaces around a cell are
ignored.

Capitals, extra spaces and invisible characters don't make a different parcel or customer, and each
is shown as the manifest first writes it. In a customer's name, though, ß (or ẞ) differs from ss, and
ı and İ differ from each other and from i and I. So `Weiß` and `WEISS` are two customers.

Each parcel has one line, in the order of its first row, with that row's customer. It's billed once,
with its quote's charges and their rules, unless it's held for the first of these reasons that
applies:

| Reason | When |
|-|-|
| `row 3: wrong number of cells`, or `row 3: bad kg` | A row has more or fewer cells than its header, or a cell is blank, unreadable or beyond what the depot takes. The earliest such row is named, for its number of cells, or else for its first bad column in the order above. Each row with no parcel number is held by itself. |
| `its rows disagree` | They differ in customer, postal code, weight or sides. Sides may come in any order. |
| The words of `quote` | The zone is unknown, or the parcel is in a gap or a conflict. |

A row with the wrong number of cells, such as a cut-off scan or a footer, has its parcel and customer
in their usual places, or blank if they're missing. If it also has a line break in a cell, the
manifest is refused. A table is refused for any row with the wrong number of cells.

Each customer on those lines, unless blank, then has a line of sums, and `all` comes last.

With `--against`, `was` is the other total, and `change` is the total less that. Where the other
table stops the quote, both are blank, and the parcel is still billed, but marked `not compared`.
Lines of sums count such parcels, and leave them out of `was` and `change`.

### Several manifests
Each has its own header, order of columns and row numbers. Their rows are billed as if they were in
one manifest, in the order given, and a row's number comes with its manifest's name, as you typed
it. If any is refused, there's no bill, and the message names the first.

**A parcel that's in two manifests has one line,** among the first one's parcels, with all its rows.
It's billed once if they agree, and is held if they don't or if any is bad. So a week can come to
less than its daily bills do. A bill knows nothing of other bills, so a parcel that's in two weeks'
manifests is on both weeks' bills.

## What's proved, and what isn't
The proofs cover working out an answer, for any table, manifests and parcel, and whatever the Python
returns. Reading the files and options, and writing the answer out as text or CSV, are only tested.
The proofs don't rule out a crash or a long wait.

**Proved of every command:** it only works on a table in which every rule's surcharge is listed,
every listed one has a rule, and none is named `total`.

**Proved of `quote`:**
- A quote has exactly one charge for each listed surcharge, and no other charge.
- No quote has two charges for one surcharge. Names that differ only in invisible characters, or in
  the kind of space, are one surcharge.
- Each charge is the first rule for its surcharge that fits the parcel, no surcharge is left out,
  and the total is their sum.
- A quote stops exactly when its zone is unknown, or the parcel is in a gap or a conflict. A gap or
  a conflict that it names is real.
- The quote that's printed is for the weight and sides that were asked for, in the zone that the old
  lookup gave for that postal code. Without a known zone, none is printed.

**Proved of `check`:**
- It passes a table exactly when no parcel is in a gap or a conflict.
- Each gap or conflict that it reports has a parcel in it, and the surcharge or the two rules that
  it names are at fault for every such parcel.
- None is missed. Every gap is reported with its surcharge, and every conflict with its two rules.

**Proved of `compare`:**
- An example's old total is that of the Python's invoice for that parcel and postal code. Its new
  total is what the table charges there, or none if the quote stops. The two differ, and the cause
  that's named is true of that parcel. It's never one of a rename whose two sums are equal.
- No changed total is missed, **so long as the old prices depend only on the zone and on the bands
  of weight, length and size listed in src/probes.stet.** If any parcel's total changes, there's an
  example for each cause of that. If its quote stops, there's one for at least one of the reasons.
- On that same condition, every parcel whose total changes is within the reach of each of its
  causes. Each zone and each end of a reach is met by a parcel whose total changes with that cause.
- It passes a table exactly when it has no example to show.

Those leave out postal codes with no known zone. The old code priced them, and no table can.

**Proved of `bill`:**
- The bill is made from every scan that was read from each of the manifests, and from no others.
- Every scan is on exactly one billed or held line, which has all of that parcel's rows and no
  others. No parcel has two lines, even if it's in several manifests. Telling which rows are for the
  same parcel or customer, by their spelling, is only tested.
- A parcel is billed exactly when its rows are readable, agree, and have a quote in the zone that
  the old lookup gave. It has that quote's total, and each of its charges in that surcharge's column.
- A held parcel has no amounts, and its reason is the first of the three above that applies. If
  several of its rows are bad, the earliest is named.
- Each customer's amounts and counts, and those of `all`, are the sums of their lines from all the
  manifests, to the cent. Every customer on a line has sums, unless blank, and nobody else has.
- `--against` never changes what's billed or held. `was` is the parcel's total by the old code or
  the other table, and is blank exactly when that table stops the quote. `change` is the total less
  `was`. Picking the table or code that you named is only tested.
- If the old code raises an error, no part of a bill is printed.
- A printed bill counts as a success exactly when no parcel is held.

**Only tested:**
- That the old prices depend only on the zone and the bands. test/old_bands.py checks that on the
  real Python, for every zone and combination of bands, assuming that it remembers nothing between
  calls. `compare` doesn't check it, so after an edit to legacy/depot.py, run that test. Build again
  too, since the program runs its own copy of that file.
- That the old code's surcharges are just those listed in src/legacy.stet, which the rule for renames
  relies on. test/old_bands.py checks that too.
- That the supplied table gives the old prices wherever the zone is known. `compare` passes it,
  which with the above covers every such parcel's total. Other tests match each charge at every
  gram, length, size and postal code, though not at every combination of those.
- The other ways in which two names are one surcharge: capitals, extra spaces, dashes, apostrophes,
  quotation marks and forms such as ligatures. Also refusing a name that could pass for another.
- Reading the table and the options, apart from the three numbers in `--cm`. That includes reading
  the list's names, refusing a missing, second or malformed list, and the row that's shown to add.
- Refusing a table or manifest with a cell that may hide rows.
- Reading a manifest: that each row becomes a scan, with its own number and its manifest's name,
  whether it has the wrong number of cells, and which of them is the first bad one.
- That the manifests are taken in the order given, which also decides a parcel's earliest row and
  the refused manifest that's named.
- The order of a bill's lines, and writing them as CSV, with no manifest's name if there's only one.
  test/bill_model.py holds whole bills to a plain model, on up to 25 random manifests with up to
  200,000 rows in all.
- That each charge is printed as one line, with one total after them.
- That the rules' order never changes a price.
- That `compare` tries both ends of a zone's postal codes, and goes just below and just above each
  threshold. The proof needs only one postal code for each zone, and one parcel in each combination
  of bands.
- The exit codes, and all the wording and the numbers as they're written out.
- That each reach is printed under its own entry, with its zones in order. test/compare_model.py
  holds the causes and reaches of random tables to a plain model.
- `compare`'s counts, and the postal codes that it lists as not compared.

**Checked on every call:** that the Python's zone is a known one, that it gives one invoice for each
parcel, with prices in whole cents and in range, that a changed total has a cause to name, and that
a bill's sums don't overflow. Nothing is proved about the Python, which runs in a sandbox.

**Not caught:** the list is taken at its word, and resemblance is never guessed at. If it has both
`two-man` and `two man`, or `toll` and `to11`, they're two surcharges, each with its own line on the
quote, so a parcel may pay both. The same goes for a look-alike letter, unless its word mixes Latin,
Greek or Cyrillic. A rule that's put under the wrong listed name isn't refused either, so run `check`
and `compare` after an edit.

In a manifest, another kind of apostrophe or dash makes a different name. So `O'Neil` and `O’Neil`
are two customers, each with their own sums, and `P-1` and `P–1` are two parcels, which are both
billed.

A last cell that's cut short but readable is trusted, so `20x20x210` that has lost its 0 is billed as
`20x20x21`. So is a parcel number that a spreadsheet has spoiled: `00123` and `123` are two parcels,
and all those saved as `3.40434E+17` are one. Two stray quotation marks with fewer than four commas
between them can still hide a scan that's also cut off.

Names are written unaltered, so a spreadsheet that opens a bill may take one, such as `=1+1`, for a
formula.
