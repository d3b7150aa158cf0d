# Reviews

## 2027-01-06, at 5079287
**No bug found.**

### What I tried, in the built program
- 120 randomly edited and shuffled tables, each with three manifests of 600 parcels at the
  thresholds, against a model of my own and the old Python. Every total, `was` and sum agreed, and
  so did each example from `check` and `compare`.
- Manifests with a byte-order mark, CR LF, quoted commas and line breaks, odd numbers, control
  characters, or Latin-1. Also one that's empty, named twice, pasted into itself, piped in, reached
  through a link or oddly named, a bill given as a manifest, and a refused one among good ones.
- Tables with gaps, conflicts, odd names and prices, blank rows, and a missing list.
- A full disk, killing the Python during a bill, and a scratch copy of the old code that raises,
  prints or returns half a cent. Each failure had its exit code, and the Python's left no part of
  a bill.
- 200,000 rows in 25 or 4,000 manifests: under 2 s and about 250 MB. In 25, `--against old` takes
  3 s, and one 7,560-rule table against another takes 29 s. `check` takes 3 to 17 s on tables of up
  to 7,560 rules with thousands of gaps or conflicts.

### For the owner to decide
I saw each of these. None breaks the spec, but each could cost someone money.

1. **Two stray quotation marks can hide scans.** This bills P2 alone and exits with 0, so P3's 33.04
   is lost. It's well-formed CSV, in which P3 is part of P2's note. Should a cell with a line break
   hold its parcel?

       parcel,customer,to,kg,cm,note
       P2,Acme,8100,1,1x1x1,"
       P3,Acme,8100,60,1x1x1,"

2. **A manifest that's cut short in its last cell is billed as it stands.** If the last row,
   `P1,Acme,8100,2.5,20x20x210`, loses its final 0, it's billed 7.00 in place of 25.00, with exit
   code 0. The only sign is the missing line end, which CSV allows. Should that row be held?
3. **An edit to legacy/depot.py does nothing until the next `stet build`.** I made 4418 remote, and
   3 kg was still quoted as mainland, 0.00 in place of 3.50, with no warning. If the edit adds a
   threshold, such as 1.00 between 10 and 11 kg, even a rebuilt `compare` says that every parcel has
   its old price. Only test/old_bands.py notices. Does anyone still edit that file?
4. **A later day can take a parcel off the bill.** Acme's P1 is billed 25.00 by itself. Add a day
   with P1's weight blank, or with that number used again for Bob, and it's held. Bob then has no
   line at all. NOTES.md already asks about this.
5. **Bills know nothing of each other,** so a parcel that's scanned on Friday and again on Monday is
   charged in both weeks.
6. **A name can be a formula.** The customer `=1+1` is written unaltered, for a spreadsheet to run,
   and so are a terminal's escape codes. That matters if customers type their own names.

These are as you've already decided, and as README.md says: `P-1` and `P–1` are both billed, a table
that lists `toll` and `to11` charges both, and parcels to 0000–0999 or 9900–9999 get no price, though
the old code gave them one.
