# Parcel surcharge rule table

This program prices a depot's parcel surcharges from a table that a clerk can edit,
[tariff.csv](tariff.csv), in place of the nested conditions in [legacy/depot.py](legacy/depot.py).
It shows the rule behind each charge, finds mistakes in the table, shows what an edit does to the
old prices, and bills the parcels that the depot has scanned. It still asks the old Python module
which zone a postal code is in.

## From a quote to a bill
Run these commands in order, from the project's folder. The build needs Python 3.11 or later and a
C compiler. It writes tmp/main, and tmp/main.foreign, which has to stay beside it.

    $ stet build

**1. Quote a parcel.** Each charge comes with the rule that made it.

    $ tmp/main quote tariff.csv --to 8100 --kg 52 --cm 60x40x30
    52 kg, 60x40x30 cm to 8100 (island): length 60 cm, size 130 cm
    weight  25.00  W5 (row 6)   Needs a tail lift [weight over 50 kg]
    size     0.00  S1 (row 7)   Standard size [length up to 120 cm, size up to 300 cm]
    area     8.04  A6 (row 17)  Ferry for a heavy parcel [zone island, weight from 21 kg]
    total   33.04

**2. Edit a copy of the table.** A rule is one row, which says what the charge is for, which parcels
it fits and what they pay. Here W5 charges 25.00 for any parcel over 50 kg.

    $ grep -E '^(rule|W4|W5),' tariff.csv
    rule,surcharge,zones,weight_kg,length_cm,size_cm,price,reason
    W4,weight,any,from 31.5 up to 50,any,any,12.00,Two-person lift
    W5,weight,any,over 50,any,any,25.00,Needs a tail lift

Suppose that the tail lift is now only needed over 55 kg. You can make the edit in a spreadsheet
too, but always save it as a copy, since the tests hold tariff.csv itself to the old prices.

    $ sed 's/over 50/over 55/' tariff.csv > tmp/draft.csv

**3. Check it.** A *gap* is where a parcel has no rule for one of the surcharges. A *conflict* is
where two rules for one surcharge fit it, at different prices. Either stops that parcel's quote, as
an unknown zone does. Our edit has left a gap, so W4 has to go up to 55 kg as well.

    $ tmp/main check tmp/draft.csv
    Gap: no rule for the weight surcharge fits
      where: weight over 50 up to 55 kg
      example: 50.001 kg, 1x1x1 cm, zone local
    1 gap and 0 conflicts.
    $ sed 's/up to 50/up to 55/' tmp/draft.csv > tmp/mine.csv
    $ tmp/main check tmp/mine.csv
    No gaps or conflicts.

**4. Compare it with the old code.** For each cause of a difference, you get a parcel with both
totals, and a *reach*, which takes in all the parcels that the cause changes. Read each reach, since
a slip can have the same cause as an edit that you meant.

    $ tmp/main compare tmp/mine.csv
    Changed: W4 (row 5) charges 12.00 for weight, where the old code charged 25.00
      example: 50.001 kg, 1x1x1 cm to 1000 (local)
      old total 25.00, new total 12.00
      reach: zone local or mainland or remote or island, weight 50.001 to 55 kg, length 1 to 270 cm, size 3 to 810 cm
    Not compared: 0000 to 0999, where the old lookup gives no zone.
    Not compared: 9900 to 9999, where the old lookup gives the unknown zone "FIELDPOST".
    Different: 4,216 of the 25,296 parcels tried.

**5. Bill with it.** A *manifest* has a row for each scan of a parcel. A parcel that's scanned twice
is billed once, and one that can't be priced is *held*, with the reason. `--against old` is
optional, and adds what the old code would have charged.

    $ cat > tmp/day.csv <<END
    parcel,customer,to,kg,cm
    P1,Acme,8100,52,60x40x30
    P2,Acme,3000,heavy,10x10x10
    p1,ACME,8100,52.0,30x60x40
    END
    $ tmp/main bill tmp/mine.csv tmp/day.csv --against old
    line,customer,parcel,rows,weight,size,area,total,was,change,why
    billed,Acme,P1,2 4,12.00,0.00,8.04,20.04,33.04,-13.00,W4; S1; A6
    held,Acme,P2,3,,,,,,,row 3: bad kg
    customer,Acme,,,12.00,0.00,8.04,20.04,33.04,-13.00,1 billed; 1 held
    all,,,,12.00,0.00,8.04,20.04,33.04,-13.00,1 billed; 1 held

## What is proved, and what is only tested
### What is proved
The proofs cover working out an answer, for any table, manifests and parcel. Every command works
only on a table in which each rule's surcharge is listed, each listed one has a rule, and none is
named `total`.

**`quote`**
- A quote has exactly one charge for each listed surcharge, and no other. Names that differ only in
  invisible characters, or in the kind of space, are one surcharge.
- Each charge is the first rule for its surcharge that fits the parcel, and the total is their sum.
- A quote stops exactly when its zone is unknown, or the parcel is in a gap or a conflict. A gap or
  a conflict that it names is real.
- The printed quote is for the weight and sides that were asked for, in the zone that the old lookup
  gave for that postal code.

**`check`**
- It passes a table exactly when no parcel is in a gap or a conflict.
- It reports every gap with its surcharge, and every conflict with its two rules. Each one that it
  reports has a parcel in it, and what it names is at fault for every such parcel.

**`compare`**, for postal codes whose zone is known
- An example has the Python's total for that parcel and postal code, and the table's total, or none
  if the quote stops. The two differ, and the cause is true of that parcel and isn't a mere rename.
- If any parcel's total changes, there's an example for each cause of that, and the parcel is within
  the reach of each. If its quote stops, there's an example for at least one of the reasons.
- Each zone and each end of a reach is met by a parcel whose total changes with that cause.
- It passes a table exactly when it has no example to show.

**`bill`**
- The bill is made from every scan that was read from the manifests, and from no others.
- Every scan is on exactly one billed or held line, which has all of that parcel's rows and no
  others. No parcel has two lines, even if it's in several manifests.
- A parcel is billed exactly when its rows are readable, agree, and have a quote in the zone that
  the old lookup gave. It has that quote's total, and each charge in its surcharge's column.
- A held parcel has no amounts, and its reason is the first of [the three](#the-bill) that applies.
- Each customer's amounts and counts, and those of `all`, are the sums of their lines, to the cent.
  Every customer on a line has sums, unless blank, and nobody else has.
- `--against` never changes what's billed or held. It adds the parcel's other total and the
  difference, and leaves them out exactly when the other table stops the quote.
- If the old code raises an error, no part of a bill is printed. A printed bill counts as a success
  exactly when no parcel is held.

### What the proofs assume
They say nothing of a run that crashes or never ends, and nothing about the Python, which runs in a
sandbox. The program checks on every call that the Python's zone is a known one, and that it gives
one invoice for each parcel, with prices in whole cents and in range. It also checks that a changed
total has a cause to name, and that a bill's sums don't overflow.

`compare` relies on two lists in [src/old_tariff.stet](src/old_tariff.stet), which are copied from
the old code by hand. It misses no change and gives exact reaches **only if the old prices depend on
nothing but the zone and the bands of weight, length and size in the first.** Its rule for renames
assumes that the old code has just the surcharges in the second. test/old_bands.py tests both on the
real Python, assuming that it remembers nothing between calls. After an edit to legacy/depot.py, run
that test, and build again, since the program runs its own copy of that file.

### What is only tested
- The supplied table gives the old prices wherever the zone is known. `compare` passes it, which
  covers every total on the assumption above. Other tests match each charge at every gram, length,
  size and postal code, though not at every combination of those.
- The order of the rules never changes a price.
- Tables, manifests and options are read as described below, and are refused if they're malformed or
  may hide rows. That includes making each row a scan with its own number, and finding its first
  fault. Only the reading of the three numbers in `--cm` is proved.
- Spellings of a parcel number or a customer are matched as described below. So are a surcharge's,
  beyond the two ways that are proved, and a name that could pass for another is refused.
- Manifests are taken in the order given, and `--against` uses the table or code that you named.
- `compare` tries both ends of a zone's postal codes, and goes just below and just above each
  threshold. It counts its parcels, and lists the postal codes that it couldn't compare.
- Answers are written out correctly, with their wording, numbers, order of lines and exit codes.

test/bill_model.py holds whole bills to a plain model, and test/compare_model.py does the same for
causes and reaches. test/readme.py runs this page's examples.

## Formats
### The table
A table is a CSV file in UTF-8, with commas between cells and points in numbers. One row lists the
surcharges, and each of the others is a rule. Every parcel needs a rule for every surcharge, even if
that says 0.00. Rules for one surcharge may overlap where their prices agree.

| Column | What to write |
|-|-|
| rule | Give a name that no other row has. `surcharges` is kept for the list. |
| surcharge | Say what the charge is for. `total` is kept for a quote's last line. |
| zones | Write `any`, or some of `local mainland remote island`. |
| weight_kg | Write `any`, or limits, to the gram. |
| length_cm | Do the same for the longest side, in whole centimeters. |
| size_cm | Do the same for the three sides added up. |
| price | Give a flat amount, such as `4.50`. |
| reason | Write the words to show on the quote. |

A limit is `from 2` or `up to 5`, which include the number, or `over 2` or `under 5`, which don't.
For two, put the lower first, as in `over 2 up to 5`.

The supplied table keeps the old code's quirks. "Over 20 kg" starts at 21 (W1), local parcels skip
the first weight charge (W2), very heavy ones skip the charge for being long (S3), small remote ones
go free (A2), and 7.00 plus 15% comes to 8.04 (A6).

### The list of surcharges
    $ tail -n 1 tariff.csv
    surcharges,weight; size; area,,,,,,

This row can be anywhere below the header. Its reason cell may hold a note, and its other cells are
blank. Its order is that of a bill's columns, and changes nothing on a quote. If a name has a
semicolon of its own, list it with the wide one, `；`.

A table is refused unless it has one list, with each of its rules' surcharges just once, and no
others. So to add a surcharge, list its name and add rules that cover every parcel. To drop one,
take out both its name and its rules. If there's no list, the message shows a row to add. Read it
before you paste it in, since it's made from the rules, with any slip that they have.

### The comparison
`compare` tries parcels at, just below and just above every threshold of the table and of the old
code, in every combination, at both ends of each zone's postal codes.

A reach gives the zones, and the least and greatest of each measure, of all the parcels that its
cause changes, whether tried or not. Not every parcel within it need have changed. A "Stopped"
entry, for a parcel that can no longer be quoted, has no reach.

A rename isn't a cause. For each parcel, `compare` adds up the surcharges that only the table has,
and those that only the old code has. If the two sums are equal, it blames none of them.

### The manifest
A manifest is CSV in UTF-8, and its rows are numbered as in a spreadsheet. It needs the columns
`parcel`, `customer`, `to`, `kg` and `cm`, once each, in any order and capitals. The last three are
read as `quote` reads its options. Other columns, blank rows and spaces around a cell are ignored.

A row with the wrong number of cells, such as a cut-off scan or a footer, has its parcel and
customer in their usual places, or blank if they're missing. In a table, such a row is a mistake.

**Don't use `"` as a ditto mark.** In CSV, all that's between two of them is one cell, even whole
rows. So a table or manifest is refused if a cell has both a line break and four or more commas, or
if a row has both a line break and the wrong number of cells. Other cells may have line breaks.

### The bill
Each parcel has one line, in the order of its first row, with that row's customer. It's billed with
its quote's charges and their rules, unless it's held for the first of these reasons that applies.

| Reason | When it applies |
|-|-|
| `row 3: wrong number of cells`, or `row 3: bad kg` | A row has more or fewer cells than its header, or a cell is blank, unreadable or beyond what the depot takes. The earliest such row is named, for its number of cells, or else for its first bad column in the order above. Each row with no parcel number is held by itself. |
| `its rows disagree` | They differ in customer, postal code, weight or sides. Sides may come in any order. |
| The words of `quote` | The zone is unknown, or the parcel is in a gap or a conflict. |

Each customer on those lines, unless blank, then has a line of sums, and `all` comes last.

`--against` takes `old` or another table. `was` is then the parcel's total by that, and `change` is
the total less `was`. Where the other table stops the quote, both are blank, and the parcel is
marked `not compared`. Lines of sums count such parcels, and leave them out of `was` and `change`.

Name several manifests for one bill that covers them all. Each has its own header and row numbers,
and a row is then shown with its manifest's name as you typed it, as in `mon.csv:2`. Their rows are
billed as if they were in one manifest, in the order given. So a bad scan on any day holds its
parcel, and a week can come to less than its daily bills do. If any manifest is refused, there's no
bill, and the message names the first.

### When two names are the same
Capitals, extra spaces, the kind of space and invisible characters never make a different name.
Beyond that, the three kinds of name have their own rules.

| These are | In a surcharge | In a parcel number | In a customer |
|-|-|-|-|
| ß (or ẞ) and ss, or any two of ı, İ and i | the same | the same | different |
| two kinds of dash, apostrophe or quotation mark | the same | different | different |
| ² and 2, or wide and plain letters | the same | different | different |

So `Weiß` and `WEISS` are two customers, as are `O'Neil` and `O’Neil`, and `P-1` and `P–1` are two
parcels, which are both billed. A bill shows each as the manifests first write it.

Other forms, such as ligatures, don't make a different surcharge. Its name is refused if it has a
character that can't be shown, or a word that mixes Latin, Greek or Cyrillic letters.

### Exit codes
| Code | What it means |
|-|-|
| 0 | All is well. |
| 1 | A quote stopped, `check` or `compare` found something, or a parcel was held. |
| 2 | An option, a table or a manifest was refused. |
| 3 | The old code raised an error, or output was lost. |
| 101 | The Python died, or gave the wrong type of value, such as a number for a zone. |

## Limits
A postal code has four digits. The depot takes parcels from a gram to 70 kg, with sides from 1 to
270 cm.

`compare` takes under a second on the supplied table. It tries every combination, however long that
takes, and prints nothing until the end. So 70 weight bands with 10 each of length and size make 4
million parcels and take about half a minute. With 140 and 27, it's 39 million parcels and about
eight minutes.

Billing 200,000 rows, in one manifest or in 25, takes one to four seconds and about 230 MB. With a
table of 7,500 rules, it takes ten to fifteen seconds.

These mistakes aren't caught:
- The list of surcharges is taken at its word. If it has both `two-man` and `two man`, or `toll` and
  `to11`, a parcel may pay both. The same goes for a look-alike letter, unless its word mixes
  alphabets. Nor is a rule refused for being under the wrong listed name, so run `check` and
  `compare` after every edit.
- A bill knows nothing of other bills, so a parcel that's in two weeks' manifests is on both.
- A last cell that's cut short but readable is trusted, so `20x20x210` that has lost its 0 is billed
  as `20x20x21`. So is a parcel number that a spreadsheet has spoiled: `00123` and `123` are two
  parcels, and all those saved as `3.40434E+17` are one.
- Two stray quotation marks with fewer than four commas between them can still hide a scan that's
  also cut off.
- Names are written unaltered, so a spreadsheet that opens a bill may take one, such as `=1+1`, for
  a formula.
