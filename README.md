# payperiods

Converts separately dated changes of pay, hours and department into whole employment records that
begin on pay period boundaries. It also writes the one-time adjustments that keep everyone's pay
the same, and a report of the dates and values that were lost.

    stet build
    tmp/main example/export.csv --out tmp/converted --frequency monthly --prorate-by workdays

That prints `2 employees: 5 records, 3 adjustments, 8 losses reported`, and creates the folder
tmp/converted. Run it once for each pay calendar.

| Option | Meaning |
|-|-|
| `--out FOLDER` | Where the files go. It must be new or empty. |
| `--frequency` | `weekly`, `biweekly`, `semimonthly` (the 1st and the 16th) or `monthly` (the 1st) |
| `--anchor DATE` | For weekly and biweekly, the first day of any one period |
| `--prorate-by` | The days that count in a period: `calendar-days`, or `workdays` (Monday to Friday) |
| `--rounding` | `half-up` (the default), `half-even` or `down` |
| `--round-each-rate` | Round each run of days at one rate, and not just the period's total |
| `--rename OLD=NEW` | Write the department OLD as NEW in records.csv. It may be repeated. See [Renaming departments](#renaming-departments). |
| `--go-live DATE` | The first day that the new software pays, in the years 1 to 9998. It must begin a period. See [Going live](#going-live). |
| `--cutoff WHEN` | With `--go-live`: an entry entered at this time or later is late. It's written like `entered`, and is the go-live date by default. |
| `--recover PERCENT` | With `--go-live`: the most of a period's old pay that's recovered. It's a whole number from 0 to 100, and is 10 by default. |

It exits with 0 when the files are saved, 1 for mistakes in the export (named by line, with nothing
written), 2 for a wrong command line or an unreadable export, and 3 if the files can't be saved.

## The export
A UTF-8 CSV file with a row for each change, in any order. See [the example](example/export.csv).

A row is one line. No cell may hold a line break, even in the header or in a column that's ignored,
so notes of several lines have to be flattened or removed first. A line whose quote isn't closed on
that line, such as one with a ditto mark, is a bad row.

Spaces around a cell are ignored, even if it's quoted. That means tabs and any of Unicode's space
separators, such as a no-break space. Inside an id or a name they stay as they are.

| Column | Holds |
|-|-|
| `employee` | Any id |
| `field` | `hire`, `pay`, `hours`, `department` or `termination` |
| `effective` | A date such as `2026-01-31`. For a termination, it's the last day employed. |
| `value` | Pay such as `52000/year` or `21.50/hour`, weekly hours, or a department. It's empty for a hire or a termination. |
| `entered` | When the row was entered: `2026-01-31`, `2026-01-31 14:05:00` or an RFC 3339 timestamp |

Write pay without thousands separators. A salary below 1000 with exactly three digits after the
point, such as `52.000/year`, is a bad row. An hourly rate may really have three decimals, so a dot
between its thousands isn't caught: `21.500/hour` is read as 21.50.

A correction is another row with the same employee, field and effective date, and the one entered
last wins. The value `(void)` withdraws an entry, so to correct a date, void the old and add the new.
`(void)` may be written in any mix of upper and lower case, and the report shows it in lower case.

## The output
**records.csv** has the terms of each period's first day of employment, with identical neighbors
joined. A change in the middle of a period takes effect in the next. A hire goes back to the start
of its period, but a rehire waits for the next period if going back would close the break. A record
ends with a `change`, or on the real day of a `termination`, or is `ongoing` and has no end.

    employee,start,end,end_reason,pay,pay_per,hours,department,base_pay
    E1,2026-01-01,2026-04-30,change,36000.00,year,40.00,Parts,3000.00

`base_pay` is due in full for each period that the record has a day in. It's a year's pay divided
by 52, 26, 24 or 12, where a year of hourly pay is the rate × the weekly hours × 52.

A rehire's record may shorten a break, so long as one day of it remains. Someone who's paid monthly,
leaves on February 27 and returns on March 31 is shown as away for a day. So work out length of
service from the true dates in report.csv, which has each hire and termination that no record shows.

**adjustments.csv** has each period whose base pay isn't the old pay. In the old pay, each day that
counts earns an equal share of a period's pay at that day's terms, or nothing outside employment.

    employee,period_start,period_end,base_pay,adjustment,old_pay,has_record
    E1,2026-04-01,2026-04-30,3000.00,272.73,3272.73,yes

The new software doesn't prorate by itself. It pays a leaver's last period in full, and a negative
adjustment takes back the days that weren't worked. It can also pay an adjustment in a period with
no record. That happens when someone leaves on the last day of a period and is rehired during the
next, where a record would close the break.

**report.csv** has each line of the export that can't be read back from the records, and why:

| `loss` | Meaning |
|-|-|
| `superseded`, `tie`, `duplicate` | It lost to the entry on `winning_line`, which was entered later, was entered at the same time, or says the same. |
| `unordered` | It lost to the entry on `winning_line`, but the export doesn't tell which came last. One has a date alone in `entered`, which counted as midnight UTC, and the other has a time on that date, as written or in UTC. |
| `moved` | It takes effect on `record_start`, and not on its own date. |
| `joined`, `repeated` | Its date is gone, since the record or the field already had this value. |
| `dropped` | It's in no record. The adjustments still pay for any days that it held. |
| `no_break` | A termination and a rehire on the next day were treated as unbroken employment. |
| `unused_void` | It withdraws nothing, so its date may be wrong. |

## Renaming departments
`--rename Parts=410 --rename Sales=520` gives departments the names that the new software uses.
Nobody's pay changes: adjustments.csv and the three files of `--go-live` are the same as without it.

- The value is split at its last `=`, and spaces around each name are ignored, as around a cell.
  Otherwise the whole name must match exactly, so `parts` isn't `Parts`. If OLD begins with a dash,
  join it to the option, as in `--rename=-none-=100`.
- Any other department keeps its name, and ids are never renamed.
- A name is replaced only once, so `Parts=Sales` with `Sales=Parts` swaps the two.
- A new name isn't a loss. In report.csv, `value` and `winning_value` keep the export's names.
- Two departments may end up with one name. A transfer between them then begins no record, and its
  date is in the report, usually as `joined`, unless another change begins a record on that day.
- Each OLD that's on no department row of the export gets a warning, in the order given and before
  the other warnings. The run still succeeds.

It exits with 2 if a value has no `=`, if either name is empty, isn't UTF-8, holds a line break or is
`(void)` in any case, or if the same OLD is given twice.

## Going live
`--go-live` works out what the new software has to pay, given what the old system has paid already.
With `--go-live 2026-06-01`, the example's summary gains a second line:

    go-live 2026-06-01: 1 payment, 340.91 back pay, 0.00 recovered, 0.00 unrecovered

**What was paid** isn't in the export, so it rests on these assumptions:

- The old system's last payroll brought every period before go-live up to date. So what it paid for
  each is the old pay, under the same proration and rounding, from just the entries that aren't late.
- An entry that a late one supersedes or voids still counts there.
- Only the whole export can be refused. Among the earlier entries alone, a hire of someone who's
  employed or a termination of someone who isn't is ignored, and a day earns nothing until both pay
  and hours have been given.

That last assumption is a guess, and if the old system did pay for those days, they're paid twice.
So an employee in balances.csv gets a warning if, among the entries that stood at the cutoff, a hire
or a termination dated before go-live is ignored, or a day of employment before go-live lacks pay or
hours. It names their first line. Check their balance against what was really paid. A starter whose
rows are all late gets no warning.

A date alone in `entered` can't be placed within the cutoff's day. It counts as midnight UTC, so it's
late if the cutoff is `2026-06-01`, and isn't if the cutoff is `2026-06-01 14:00`. So an entry that's
effective before go-live gets a warning if its `entered` shares a date with the cutoff, as written or
in UTC, unless both have a time of day. That includes the default cutoff, voids and entries that
lost. The warning names the line, and says whether it was counted as late. Check such entries.

**An employee's balance** is their old pay less what was paid, over all the periods before go-live.

- A positive balance is back pay. All of it is paid in the go-live period, even to a leaver.
- A negative one is recovered as early as possible, from the go-live period on. A period gives at
  most `--recover` percent of its old pay, rounded down to the cent whatever `--rounding` says. So a
  break gives nothing, and recovery resumes on a rehire.
- Recovery stops after 52, 26, 24 or 12 periods. What's left is unrecovered. A warning counts those
  employees, and the run still succeeds.

Three more files are saved with the others, which stay the same.

**payments.csv** is imported in place of adjustments.csv. It has each period from go-live on whose
adjustment or settlement isn't zero. The settlement is back pay, or a recovery as a negative, and
the amount is the sum of the two.

    employee,period_start,period_end,adjustment,settlement,amount,has_record
    E1,2026-06-01,2026-06-30,0.00,340.91,340.91,yes

**arrears.csv** has each period before go-live in which what was paid isn't the old pay.

    employee,period_start,period_end,paid,old_pay,difference
    E1,2026-04-01,2026-04-30,3181.82,3272.73,90.91

**balances.csv** has each employee who's in arrears.csv.

    employee,balance,unrecovered
    E1,340.91,0.00

## What's proved and what's tested
An entry is a row of the export, once it's been read. It *stands* if no correction beats it. The
proofs are about working out records, pay and losses from entries, and they share these gaps:

- Reading the export and the options, handing them to the proved code, and putting all of its
  answers into the files are only tested.
- So are the formula for a year's pay and the number of periods in a year. A mistake in either
  would change the old pay and the new alike, and the proofs wouldn't notice.
- Both systems are assumed to pay as described above. What the old system paid is worked out from
  `entered` and the cutoff, so a wrong cutoff can still pay someone twice or short.
- It isn't proved that a run never crashes.

For any entries, calendar, proration rule and new names, it's proved that:

- **Employees.** Each is converted once, from all of their own entries and nobody else's.
- **Corrections.** Of conflicting entries, the one entered last stands, and a tie goes to the later
  line. The days of employment, and each day's pay, hours and department, are just those that the
  standing entries give.
- **Refusals.** A history is refused just when it hires someone who's employed, terminates someone
  who isn't, lacks pay, hours or a department on the day of a hire, or has no hire row.
- **Records** never overlap, and identical neighbors are joined. Each begins on the first day of a
  period. It has the terms of the first day employed in each of its periods, with the department
  under its new name. A period with a day of employment has exactly one record, unless a break
  begins on its first day. Other periods have none.
- **Breaks.** No record covers the first day of a break, so no break disappears. A rehire's record
  may cover its later days.
- **Endings.** A record ends in a `termination` just when a break begins the next day, and in a
  `change` just when another record does. It's `ongoing` just when the employee stays on its terms
  for good.
- **Pay.** Base pay plus the adjustment is the old pay to the cent, in every period of the calendar.
  That includes those after the last change, in which an ongoing record goes on being paid. No
  period has two adjustments, and each one's `base_pay`, `old_pay` and `has_record` are true.
- **The report** has each entry that lost to a correction, each other change whose date and value no
  record shows, and each void that withdraws nothing. It has nothing else, and no line twice.
  So every entry shows in a record, has a row in the report, or is the winner named in one. A record
  shows a department by its new name.
- **Kinds of loss.** `superseded`, `unordered`, `tie`, `duplicate` and `unused_void` are used
  rightly, with the true winner. A loss is `superseded` only if the winner was entered later. If
  either has a date alone, that means on a later date, both as written and in UTC.
- **What was paid.** Going live settles each employee once, from their own entries. What was paid
  follows just the entries that stood at the cutoff, under the assumptions above. The arrears are
  just the periods before go-live in which that isn't the old pay, once each and in order, and the
  balance is their sum. Someone with no late entry has no arrears.
- **Guesses.** An employee is noted for a warning just when they get a row in balances.csv and, among
  the entries that stood at the cutoff, a hire or a termination before go-live is ignored, or a day
  of employment before it lacks pay or hours. An entry is noted just when it's effective before
  go-live and shares a date with the cutoff, unless both have a time of day, and the note says
  rightly whether it's late. Turning those notes into warnings is only tested.
- **Settling.** A go-live date is accepted just when it begins a period. Back pay is all in that
  period. In a recovery, each period of the first year gives its limit or all that's left, and no
  later one gives anything. The payments are just the periods from go-live on with an adjustment or
  a settlement, once each and in order, and each one's amounts and `has_record` are true.
- **Nobody is paid twice or short.** Add what the old system paid to the base pay and payments from
  go-live on. At the end of the first year, and of every later period, that comes to the old pay
  plus what's unrecovered, to the cent. What's unrecovered is never negative, no period recovers
  more than its limit, and nobody's pay for a period is negative.
- **Renaming changes nobody's pay.** Whatever the new names are, an employee's adjustments, arrears,
  balance, settling and payments are the same. An OLD counts as unused just when no entry has it as
  its department.
- **Saving.** One refused history fails the whole conversion, and a failed conversion writes
  nothing. That a bad row fails it too is only tested.

The main claims are in src/conversion.stet, src/settlement.stet and src/payments.stet, and
src/timeline.stet says what the entries mean. They rely on each entry having its own line number,
which is checked on every run.

These are only tested:

- **Against a day-by-day model** of up to three employees, with corrections, voids and histories
  that must be refused: the formula for a year's pay, the number of periods in a year, the choice
  among `moved`, `joined`, `repeated`, `no_break` and `dropped`, `record_start`, which mistake in a
  history is named, the counts in the summary and the warnings, the warning for each employee with
  no record, and turning the values into rows. For going live, also who's in balances.csv, the
  summary's totals, the warnings with their lines and their order, and that the rest of the run
  stays the same. For renaming, also the warnings, the report's old names, and that the four files
  of pay are byte for byte the same.
- **By examples and generated rows:** reading the export, including the times that decide which
  correction was entered last and their dates as written and in UTC, that each line is one entry,
  that a salary with a thousands separator is refused, that spaces around a cell change no entry,
  and naming every bad row.
- **By examples:** the options and their defaults, refusing a name that isn't UTF-8, the order of
  the warnings about `--rename`, the next date that's offered for go-live, the exit codes, the
  report's notes, and keeping formulas out of it.
- **By simulated crashes, disk failures and simultaneous runs:** that the files appear all together
  or not at all. That they replace nothing is tested too, and test/large.py checks that only their
  owner can read them.
- **By timing, in test/large.py:** that dates centuries apart take about as long as near ones,
  that going live takes at most about twice as long, that renaming thousands of departments takes
  about as long as renaming none, and that spaces around the cells add little.

An export of 100,000 employees over 20 years (5 million rows) takes about 15 seconds and 1.7 GB.
Going live adds about a quarter to that time if everyone has seven months of arrears. "About twice
as long" needn't hold when arrears.csv or payments.csv is far longer than the export. With 17 years
of arrears for everyone, it's 2.6 times as long. With 40 million payments from an export of 5 million
rows, it's nearly four times.
