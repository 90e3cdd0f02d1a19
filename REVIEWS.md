# Reviews

## 2027-01-07, at 835041b
**No bug found.**

### What was tried
- An independent day-by-day model in exact fractions, on 1,000 random exports of 25 employees, with
  every calendar, rounding and kind of entry, offsets, `--go-live` and merging or swapping names.
  The five files of records and pay, and the totals, were the same. The report had the right
  values, winners and changes of terms, and each `record_start` named a record with that value.
- 6,000 exports with odd quotes, padding and line endings, against an independent reader.
- Byte-order marks, other encodings, the same export twice, a run's output as its input, and odd
  amounts, times and `--rename` values. The first and last dates, and the largest salary.
- Pipes, links, a folder that exists, a failing write, and six runs at once into one folder.
- Size: 5 million rows with `--go-live` took 14 s and 1.7 GB. One employee with 300,000 changes,
  voids, corrections or rehires took under 2 s, and so did 50,000 renames.

### For the owner to decide
Each of these follows README.md or NOTES.md, but could hurt a user. **None gets a warning.** Unless
it says otherwise, A is hired on 2026-01-01 at 36000/year in Parts, all entered on 2025-12-15. Pay
is monthly by workdays, with `--go-live 2026-06-01`.

1. **An entry near the cutoff can be paid twice or never.** `A,pay,2026-01-01,48000/year,2026-05-29`
   gives 5000.00 of back pay with `--cutoff 2026-05-29`, and none with `--cutoff "2026-05-29 14:00"`.
   README.md says to check such entries, but nothing lists or counts them. The default cutoff is
   midnight UTC, so one entered at `2026-05-31T17:30:00-07:00` is late too.
2. **A late correction can be taken for months with no pay.** If A's only hours row is entered on
   2026-06-02, the salary counts as never paid, and the back pay is 15000.00. Or let A have a
   termination and a hire on 2026-02-10, and on 2026-06-02 move the termination to February 9. The
   hire is ignored in what was paid, so the back pay is 10950.00. If the old system did go on paying
   A, both are paid twice. Should a run warn when it has assumed this?
3. **A mistyped year in `entered` beats every real correction.** A pay of 30000/year entered on
   `2062-02-20` supersedes 37000/year for the same date, entered on `2026-02-20`. The report says
   only that "a correction was entered later".
4. **Voiding a correction withdraws the original too.** A raise to 42000/year on 2026-03-01,
   miscorrected to 420000/year and then voided, leaves A on 36000/year. Both are in the report.
5. **Back pay to a leaver is in a period with no record.** If A leaves on 2026-03-31 and has a late
   raise, only `has_record` in payments.csv says so. An adjustment in such a period gets a warning.
6. **`--rename` can miss a spelling, or merge by accident.** With `Parts=410`, an export that also
   has `parts`, or `Parts` with a no-break space after it, keeps those in records.csv. With
   `Parts=Sales`, where Sales exists, the two become one, and only a transfer shows in the report.
7. **A break can shrink to a day.** Leaving on 2026-02-27 and returning on 2026-03-31 gives records
   that end on February 27 and begin on March 1. The pay is right, and the true date is reported.
8. **An export that's cut short can convert.** That's so at the end of any line, or inside the last
   cell if `value` is the last column, where hours of `40` become `4`.
9. **Formulas.** A department `=1+1` goes into records.csv as it is, which matters if that file is
   opened in a spreadsheet. In report.csv the `'` can also land inside a value, which NOTES.md
   doesn't say: `Sales;-East` becomes `Sales;'-East`, so it has to be looked up by its line.
