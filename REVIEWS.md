# Reviews

## 2027-01-06, at 5079287
**No bug found.**

### What I tried, in the built program
- 120 randomly edited and shuffled tables, each with three manifests of 600 parcels at the
  thresholds, against a model of my own and the old Python. Every total, `was` and sum agreed, and
  so did each example from `check` and `compare`.
- Manifests with a byte-order mark, CR LF, quoted commas and line breaks, odd numbers, control
  characters, or Latin-1. Also one that's empty, named twice, pasted into itself, piped in, reached
  through a link or oddly named, a bill given as a manifest, and a refused one among good ones.
- Tables with gaps, conflicts, odd names and prices, blank rows, and a missing list.
- A full disk, killing the Python during a bill, and a scratch copy of the old code that raises,
  prints or returns half a cent. Each failure had its exit code, and the Python's left no part of
  a bill.
- 200,000 rows in 25 or 4,000 manifests: under 2 s and about 250 MB. In 25, `--against old` takes
  3 s, and one 7,560-rule table against another takes 29 s. `check` takes 3 to 17 s on tables of up
  to 7,560 rules with thousands of gaps or conflicts.

### For the owner to decide
I saw each of these. None breaks the spec, but each could cost someone money.

1. **Two stray quotation marks can hide scans.** This bills P2 alone and exits with 0, so P3's 33.04
   is lost. It's well-formed CSV, in which P3 is part of P2's note. Should a cell with a line break
   hold its parcel?

       parcel,customer,to,kg,cm,note
       P2,Acme,8100,1,1x1x1,"
       P3,Acme,8100,60,1x1x1,"

2. **A manifest that's cut short in its last cell is billed as it stands.** If the last row,
   `P1,Acme,8100,2.5,20x20x210`, loses its final 0, it's billed 7.00 in place of 25.00, with exit
   code 0. The only sign is the missing line end, which CSV allows. Should that row be held?
3. **An edit to legacy/depot.py does nothing until the next `stet build`.** I made 4418 remote, and
   3 kg was still quoted as mainland, 0.00 in place of 3.50, with no warning. If the edit adds a
   threshold, such as 1.00 between 10 and 11 kg, even a rebuilt `compare` says that every parcel has
   its old price. Only test/old_bands.py notices. Does anyone still edit that file?
4. **A later day can take a parcel off the bill.** Acme's P1 is billed 25.00 by itself. Add a day
   with P1's weight blank, or with that number used again for Bob, and it's held. Bob then has no
   line at all. NOTES.md already asks about this.
5. **Bills know nothing of each other,** so a parcel that's scanned on Friday and again on Monday is
   charged in both weeks.
6. **A name can be a formula.** The customer `=1+1` is written unaltered, for a spreadsheet to run,
   and so are a terminal's escape codes. That matters if customers type their own names.

These are as you've already decided, and as README.md says: `P-1` and `P–1` are both billed, a table
that lists `toll` and `to11` charges both, and parcels to 0000–0999 or 9900–9999 get no price, though
the old code gave them one.

## 2027-01-06, a second review, at 7df8c83
**No bug found.**

### What I tried, in the built program
- 400 random tables with limits at the depot's extremes, against a model of my own. It agreed on
  which are refused, on the `where:` wording of 2,924 gaps and conflicts, and on whether 1,101 quotes
  stop and the conditions that they show. The supplied table, cut short at each byte, is refused
  unless only its last line end is lost.
- Repeated, empty and misplaced options, and manifests named like options. Manifests in UTF-16, with
  lone CRs or semicolons, with 60 other columns or a million blank rows, and with look-alike names.
- A stray depot.py in the folder or on PYTHONPATH, an empty environment, and a missing main.foreign.
- Eight bills at once, files replaced during a bill, a Python paused for a minute, and a slow reader.
  Each gave the same bill. An interrupted `compare` left no Python running.
- 200,000 rows for one parcel, with no parcel numbers, or for 200,000 customers: at most about 3 s.
  With 103 surcharges, the last takes 22 s and 1.6 GB.

### For the owner to decide
I saw each of these. None breaks the spec, but the first four could cost someone money.

1. **Two customers can be billed as one.** `Ilık` and `İlik` are different names in Turkish, but this
   bills all 40.04 to Ilık, with exit code 0, and İlik is nowhere on the bill. `Kır` and `Kir` are
   one customer too, and so are `Weiß` and `Weiss`. That follows from NOTES.md's rule on capitals.
   Do you want that rule for customers?

       parcel,customer,to,kg,cm
       P1,Ilık,8100,1,1x1x1
       P2,İlik,8100,60,1x1x1

2. **A parcel number that's been spoiled is taken at its word.** A spreadsheet may save `00123` as
   `123`, and a parcel that's scanned as both is billed twice. It may save two long numbers as
   `3.40434E+17`, and two like boxes for one customer and postal code are then billed once. So are
   two that are numbered `N/A`. The exit code is 0. Do manifests ever go through a spreadsheet?
3. **In `compare`, an edit that you meant can hide a slip in the same rule.** Change 60 cm to 65 in
   A2 and A4, and it shows a 61 cm parcel going from 3.50 to 0.00. Now also change 2 kg to 20 in A2
   and A3. `check` passes, and `compare` shows that same one example, with only its counts changed,
   though 15 kg to 7000 now goes free. Should it say how far each change reaches?
4. **Ditto marks can hide a rule,** as the first review found of scans. With these rows in place of
   A6, A7 is part of A6's reason. So `check` and `compare` both pass, and 60 kg to 8100 is quoted
   33.04, where the conflict would have stopped it. Should a line break in a cell be refused?

       A6,area,island,from 21,any,any,8.04,"
       A7,area,island,over 50,any,any,15.00,"

5. **`check` lists every conflicting pair, however many.** I wrote bands as `up to 1`, `up to 2` and
   so on, as if the first match won. For 70 weights, 9 lengths and 4 zones, it prints 783,900
   conflicts. With 27 lengths it prints 7 million, in 14 s, and needs 6.6 GB of memory. Would the
   first few and a count do?
6. **An option that's given twice keeps its last value,** with no warning. So
   `--against old --against mine.csv` compares with mine.csv alone, and the bill doesn't say which.

As you've already decided, `compare` is slow on fine bands. With 5 cm bands of both length and size,
it takes over two and a half minutes.
