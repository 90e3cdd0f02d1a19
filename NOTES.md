# Notes

## Open questions
SPEC.md leaves these open. Each is followed by what the program does today.

1. **Does the new software prorate a record that ends in the middle of a period?** We assume not:
   it pays the whole period, and a negative adjustment takes back the days that weren't worked. If
   it prorates by itself, leavers would be docked twice.
2. **Can it pay an adjustment in a period that has no record?** If someone leaves on the last day of
   a period and is rehired during the next, a record for that period would close the break. So it
   has none, the days worked are paid by an adjustment, and the run warns about it.
3. **Which proration rules do the clients use?** The days that count and the rounding are supplied
   as options. A fixed daily rate, such as 1/260 of a year, and a 27th payday aren't supported.
4. **What does the old export look like?** No sample was given, so README.md defines a format.
5. **Does a retroactive change override those dated after it?** No. Entries conflict only if they
   have the same employee, field and effective date, and a value lasts until the next dated change.
6. **Which correction wins if two were entered at the same time?** The one on the later line. The
   report calls it a tie, and the run warns about it.
7. **Does a salary shrink with the hours?** No. A salary is the amount that's really paid.

## Rules that must always hold
1. Nobody gains or loses a cent: in every period, base pay plus the adjustment is the old pay.
2. Nobody has two records at once, and every record begins on the first day of a pay period.
3. No record bridges a break in employment, and no break disappears between two records.
4. A record has the pay, hours and department of the first day worked in each of its periods, and
   identical neighbors are joined.
5. Of conflicting corrections, the one entered last wins.
6. Nothing is lost silently: every superseded value and every lost date is in the report.
7. A run writes all of its files or none, and never replaces an earlier run's.

## Other rules
