# Reviews

## 2027-01-07, at 835041b
**No bug found.**

### What was tried
- An independent day-by-day model in exact fractions, on 1,000 random exports of 25 employees, with
  every calendar, rounding and kind of entry, offsets, `--go-live` and merging or swapping names.
  The five files of records and pay, and the totals, were the same. The report had the right
  values, winners and changes of terms, and each `record_start` named a record with that value.
- 6,000 exports with odd quotes, padding and line endings, against an independent reader.
- Byte-order marks, other encodings, the same export twice, a run's output as its input, and odd
  amounts, times and `--rename` values. The first and last dates, and the largest salary.
- Pipes, links, a folder that exists, a failing write, and six runs at once into one folder.
- Size: 5 million rows with `--go-live` took 14 s and 1.7 GB. One employee with 300,000 changes,
  voids, corrections or rehires took under 2 s, and so did 50,000 renames.

### For the owner to decide
Each of these follows README.md or NOTES.md, but could hurt a user. **None gets a warning.** Unless
it says otherwise, A is hired on 2026-01-01 at 36000/year in Parts, all entered on 2025-12-15. Pay
is monthly by workdays, with `--go-live 2026-06-01`.

1. **An entry near the cutoff can be paid twice or never.** `A,pay,2026-01-01,48000/year,2026-05-29`
   gives 5000.00 of back pay with `--cutoff 2026-05-29`, and none with `--cutoff "2026-05-29 14:00"`.
   README.md says to check such entries, but nothing lists or counts them. The default cutoff is
   midnight UTC, so one entered at `2026-05-31T17:30:00-07:00` is late too.
2. **A late correction can be taken for months with no pay.** If A's only hours row is entered on
   2026-06-02, the salary counts as never paid, and the back pay is 15000.00. Or let A have a
   termination and a hire on 2026-02-10, and on 2026-06-02 move the termination to February 9. The
   hire is ignored in what was paid, so the back pay is 10950.00. If the old system did go on paying
   A, both are paid twice. Should a run warn when it has assumed this?
3. **A mistyped year in `entered` beats every real correction.** A pay of 30000/year entered on
   `2062-02-20` supersedes 37000/year for the same date, entered on `2026-02-20`. The report says
   only that "a correction was entered later".
4. **Voiding a correction withdraws the original too.** A raise to 42000/year on 2026-03-01,
   miscorrected to 420000/year and then voided, leaves A on 36000/year. Both are in the report.
5. **Back pay to a leaver is in a period with no record.** If A leaves on 2026-03-31 and has a late
   raise, only `has_record` in payments.csv says so. An adjustment in such a period gets a warning.
6. **`--rename` can miss a spelling, or merge by accident.** With `Parts=410`, an export that also
   has `parts`, or `Parts` with a no-break space after it, keeps those in records.csv. With
   `Parts=Sales`, where Sales exists, the two become one, and only a transfer shows in the report.
7. **A break can shrink to a day.** Leaving on 2026-02-27 and returning on 2026-03-31 gives records
   that end on February 27 and begin on March 1. The pay is right, and the true date is reported.
8. **An export that's cut short can convert.** That's so at the end of any line, or inside the last
   cell if `value` is the last column, where hours of `40` become `4`.
9. **Formulas.** A department `=1+1` goes into records.csv as it is, which matters if that file is
   opened in a spreadsheet. In report.csv the `'` can also land inside a value, which NOTES.md
   doesn't say: `Sales;-East` becomes `Sales;'-East`, so it has to be looked up by its line.

## 2027-01-07, at bf4a6cd
**Two bugs found,** both in reading input. None was found in working out records, pay or losses.

### Bugs
**1. A salary with a dot between thousands is read as a thousandth of itself, with no warning.**
Convert this with `--frequency monthly --prorate-by workdays`:

    employee,field,effective,value,entered
    A,hire,2026-01-01,,2025-12-15
    A,pay,2026-01-01,52.000/year,2025-12-15
    A,hours,2026-01-01,40,2025-12-15
    A,department,2026-01-01,Parts,2025-12-15

- *The right answer* is exit 1, with line 3 named and nothing written. NOTES.md says that a salary
  has up to two decimals, and this has three. `52.125/year` and `"52,000/year"` are both refused.
- *The program* exits with 0 and says `0 losses reported`. A's record has a pay of 52.00 a year, and
  a base pay of 4.33 a month. `48.500/year` and `41.250/year` pass too, so a whole export that's
  written this way converts if its salaries are multiples of ten.
- `52000.0000/year` passes as well, but is read rightly, and the owner may want to keep that.

**2. A new name that isn't UTF-8 is garbled in records.csv, with no warning.** This is minor. It
happens when the `--rename` values come from a script or a list that was saved as Windows-1252.
In bash, with `Büro` in that encoding:

    tmp/main example/export.csv --out tmp/renamed --frequency monthly --prorate-by workdays \
      --rename $'Parts=B\xfcro'

- *The right answer* is to write the name that was given, as TICKET.md says, or to refuse it. An
  export with the same byte is refused with exit 2 and "it isn't UTF-8 text".
- *The program* exits with 0. The department is `B`, the private-use character U+10FEFC and `ro`
  (bytes `42 F4 8F BB BC 72 6F`), which isn't that name in any encoding.

### What was tried
- Rebuilding the export from records.csv and report.csv alone, for 600 random exports of 30
  employees with short spells and breaks, on every calendar. Every true hire and termination came
  back, and the rebuilt export gave the same records and adjustments.
- On those exports: converting the records again lost nothing, shuffling the rows and columns changed
  only the report's lines, and the warnings' counts matched the files.
- The command line: options in any order, repeated or with a value missing, and odd folder names.
- An export that's replaced or rewritten during the run, and a pipe that stalls for 70 s. A folder
  that's filled during the run, a link planted beside it, and four signals before and during the save.
- Size: a 4.4 GB export, 2 GB of payments, 16,384 columns, and a million employees, bad rows or
  warnings. None took over 16 s or 4.3 GB.

### For the owner to decide
These go on from the nine above, with the same A and options. **None gets a warning.**

10. **Going live can take four times as long, though arrears.csv is no longer than the export.**
    TICKET.md and README.md excuse only a long arrears.csv. Take a million employees with five rows
    each, paid weekly by the hour, whose hours were halved late for the last four weeks. That takes
    16 s and 3.1 GB, against 4.3 s and 1.0 GB without `--go-live`. payments.csv has 40 million rows,
    since recovery takes 40 weeks. Should the limit excuse a long payments.csv too?
11. **Nothing questions a huge back pay.** On the example, `--cutoff 2025-06-01` in place of
    `2026-06-01` gives 28092.05 and not 340.91, and neither the summary nor the files show the cutoff.
    A starter whose late rows say 2016 for 2026 gets 375000.00 in one payment.
12. **"Run it once for each pay calendar" needs an export for each.** Every run converts everyone
    in the export, so importing two runs of one export pays everyone twice. README.md doesn't say so.
13. **A raise with a mistyped year can vanish.** One dated 2025-03-01 for 2026-03-01 is before A's
    hire, so it's `dropped`, like a value that held for a few days. Unlike those, it's never paid.
14. **Times with and without an offset are compared as if certain.** An entry at `2026-02-01 10:00:00`
    is `superseded` by one at `2026-02-01T09:00:00-08:00`, though on one clock it came an hour later.
15. **Near misses become departments or people.** `void`, `(voided)`, `NULL` and a lone no-break
    space are all departments. A second set of rows for `A` with a no-break space after the id gives
    two ongoing records that look alike.
16. **Of a repeated option, the last wins.** That's so for `--frequency`, `--go-live` and `--out`.
17. **Ctrl-C during the save leaves pay data in a hidden folder,** `.partial-tree-of-NAME`, beside
    the output. Only its owner can read it, but it stays until a run uses the same `--out`.
18. **An empty `--out` folder is replaced, and not filled.** After `--out "$PWD"` the run succeeds,
    but `ls` shows nothing until the folder is entered again. A shared folder's mode 2770 became 750.
