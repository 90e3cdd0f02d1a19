# Notes

## Open questions
None.

## Rules that must always hold
1. Nobody gains or loses a cent: in every period, base pay plus the adjustment is the old pay.
2. Nobody has two records at once, no record bridges a break in employment, and no break disappears
   between two records.
3. A record begins on the first day of a pay period, and identical neighbors are joined. It has the
   pay, hours and department of the first day worked in each of its periods. The department is under
   its new name, if `--rename` gives one.
4. Of conflicting corrections, the one entered last wins. The other is called `superseded` only when
   the export shows which that was.
5. Nothing is lost silently. Every line of an export that converts, apart from the header and blank
   rows, is one entry. Either the records show its date and its value, or it's in the report. A void
   that withdraws something is there as a `winning_line`.
6. A run writes all of its files or none, and never replaces an earlier run's.
7. Nobody is paid twice or short. Up to the end of any period a year or more after go-live, what the
   old system paid, plus base pay and payments from go-live on, is each employee's old pay plus
   what's unrecovered, to the cent.
8. No period recovers more than its limit, and nobody's pay for a period is negative.
9. Whenever a balance rests on an ignored hire or termination, on a day of employment that lacked
   pay or hours at the cutoff, or on counting a date alone as midnight on the cutoff's day, a
   warning names the line to check.
10. Renaming changes nobody's pay. adjustments.csv and the three files of `--go-live` are byte for
    byte the same as without it.
11. A salary with a dot between thousands is always refused.
12. Spaces around a cell never change what a run writes.

## Other rules

### Reading the export
- Bad rows are all named first, and once there are none, the first mistake in each employee's
  history is. A bad header is named by itself.
- A row is bad if it has more or fewer cells than the header, or a misplaced quote. LF and CR both
  count as line breaks in a cell, but only LF and CR LF end a line.
- The case of headings, blank rows and extra columns are ignored, but none of the five columns may
  be repeated.
- Apart from the spaces around them, ids and departments are compared exactly, so `7` and `007` are
  two people. A zero-width character, such as U+200B or U+FEFF, isn't a space separator, so it stays
  in an id or a name.
- Effective dates are in the years 1 to 9998, so a placeholder such as 9999-12-31 is refused. Any
  other is taken literally: a termination on 2999-12-31 ends a record on that day.
- An `entered` with no offset is in UTC, and the space before its time has to be an ordinary one.
  Times are exact and compared to the nanosecond, so `09:00` is before `09:00:30`, and a leap second
  counts as the second after it.
- A salary has up to two decimals and is at most 100 billion. An hourly rate has up to four and is
  at most 10 million. Hours have up to two and are at most 168. None is negative or gets rounded.
  Further decimals may be zeros, as in `52000.0000/year`, unless that makes three in a salary below
  1000. So `0.000/year` is refused too.

### Histories and pay
- A value lasts until the next dated change of its field, so a retroactive change doesn't override
  those dated after it.
- A salary is the amount that's really paid, so it doesn't shrink with the hours.
- A rehire keeps whichever terms aren't restated, including changes dated during the break.
- A hire and a termination on the same date are one day of employment.
- Holidays count as workdays.

### Files and messages
- Employees are written in the order of their ids as text, and only the files' owner can read them.
- `--out` can't be `.` or a link, and the folder that holds it has to exist.
- In report.csv, a value that a spreadsheet could run as a formula gets a `'` before it. The other
  files keep every value as it is.
- report.csv has no byte-order mark and doesn't mark ids as text, so that scripts can read it. Excel
  may garble its accents, and show `007` as `7`.
- The summary's counts have commas between thousands, and its totals don't. If it can't be printed,
  the run exits with 101, though the files are saved.
- A run with warnings still succeeds. After those about `--rename`, they come in this order:
  1. One each that counts the adjustments with no record, the ties, the unordered losses and the
     unused voids.
  2. One for each employee who ends up with no record, naming their first line.
  3. One for each guessed balance.
  4. One for each entry on the cutoff's day.
  5. One that counts the employees with something unrecovered.

  Warnings of one kind are in the order of the lines that they name.

### Going live
- The cutoff may be any time before or after go-live.
- In what the old system paid, a department is never needed, and even a salary waits for hours. If
  someone who's employed has a hire and a termination on one date, it's the hire that's ignored.
- A guess gets its warning even if it made no difference to the balance, as when the day that lacks
  hours is a Sunday. An entry on the cutoff's day gets its own even if it's a department, or its
  employee has no balance.
- Underpaid and overpaid periods are netted, so someone whose balance is 0.00 is still in arrears.csv
  and balances.csv, and has nothing to settle.
- A break doesn't extend the year of recovery.
- A payment whose adjustment and settlement cancel out is still written, with an amount of 0.00.
- Back pay in a period with no record has `no` in `has_record`, and gets no warning.

### Renaming
- Corrections are compared by the export's names. So a conflict between two departments with one new
  name isn't a `duplicate`, and a transfer between them is never `repeated`.
- An OLD counts as being in the export even if its only row was superseded or voided, or is in no
  record. A run that fails gives no warning about it.
- `--rename Parts=Parts` is allowed. The same OLD twice is refused even if both have the same NEW.
