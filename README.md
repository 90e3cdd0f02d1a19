# payperiods

This command helps a payroll bureau move a client to software that allows only one set of employment
terms in each pay period. The old system's export dates each change of pay, hours and department
separately, and has corrections and rehires. The command turns it into whole employment records that
begin on pay period boundaries. It also writes the one-time adjustments that keep everyone's pay the
same, and a report of the dates and values that were lost.

## Running it
From the top of this project, build the command and convert the example:

    stet build
    tmp/main example/export.csv --out tmp/converted --frequency monthly --prorate-by workdays

That prints `2 employees: 5 records, 3 adjustments, 8 losses reported`, and creates the folder
tmp/converted. Import records.csv and adjustments.csv from there, and read report.csv. A run never
replaces an earlier one's files, so remove the folder before you try the example again.

**Each pay calendar needs its own export.** Every run converts everyone in its export, so importing
two runs of one export pays everyone twice.

| Option | Meaning |
|-|-|
| `--out FOLDER` | Where the files go. It must be new or empty. |
| `--frequency` | `weekly`, `biweekly`, `semimonthly` (the 1st and the 16th) or `monthly` (the 1st) |
| `--anchor DATE` | For weekly and biweekly, the first day of any one period |
| `--prorate-by` | The days that count in a period: `calendar-days`, or `workdays` (Monday to Friday) |
| `--rounding` | `half-up` (the default), `half-even` or `down` |
| `--round-each-rate` | Round each run of days at one rate, and not just the period's total |
| `--rename OLD=NEW` | Write the department OLD as NEW in records.csv. It may be repeated. See [Renaming departments](#renaming-departments). |
| `--go-live DATE` | The first day that the new software pays, in the years 1 to 9998. It must begin a period. See [Going live](#going-live). |
| `--cutoff WHEN` | With `--go-live`: an entry entered at this time or later is late. It's written like `entered`, and is the go-live date by default. |
| `--recover PERCENT` | With `--go-live`: the most of a period's old pay that's recovered. It's a whole number from 0 to 100, and is 10 by default. |

It exits with 0 when the files are saved, 1 for mistakes in the export (named by line, with nothing
written), 2 for a wrong command line or an unreadable export, and 3 if the files can't be saved.

## The export
The export is a UTF-8 CSV file with a row for each change, in any order. See
[the example](example/export.csv).

A row is one line. No cell may hold a line break, even in the header or in a column that's ignored,
so notes of several lines have to be flattened or removed first. A line whose quote isn't closed on
that line, such as one with a ditto mark, is a bad row.

Spaces around a cell are ignored, even if it's quoted. That means tabs and any of Unicode's space
separators, such as a no-break space. Inside an id or a name they stay as they are.

| Column | Holds |
|-|-|
| `employee` | Any id |
| `field` | `hire`, `pay`, `hours`, `department` or `termination` |
| `effective` | A date such as `2026-01-31`. For a termination, it's the last day employed. |
| `value` | Pay such as `52000/year` or `21.50/hour`, weekly hours, or a department. It's empty for a hire or a termination. |
| `entered` | When the row was entered: `2026-01-31`, `2026-01-31 14:05:00` or an RFC 3339 timestamp |

Write pay without thousands separators. A salary below 1000 with exactly three digits after the
point, such as `52.000/year`, is a bad row. An hourly rate may really have three decimals, so a dot
between its thousands isn't caught: `21.500/hour` is read as 21.50.

A correction is another row with the same employee, field and effective date. The one entered last
wins, and of two entered at the same time, the one on the later line does.

The value `(void)` withdraws an entry, so to correct a date, void the old and add the new. **A void
withdraws the original along with its corrections.** To undo just a correction, enter the earlier
value again. `(void)` may be written in any mix of upper and lower case, and the report shows it in
lower case.

An employee's history is refused if it hires someone who's employed, terminates someone who isn't,
lacks pay, hours or a department on the day of a hire, or has no hire row. One bad row or one
refused history stops the whole run.

## The output
**records.csv** has the terms of each period's first day of employment, with identical neighbors
joined. A change in the middle of a period takes effect in the next. A hire goes back to the start
of its period, but a rehire waits for the next period if going back would close the break. A record
ends with a `change`, or on the real day of a `termination`, or is `ongoing` and has no end.

    employee,start,end,end_reason,pay,pay_per,hours,department,base_pay
    E1,2026-01-01,2026-04-30,change,36000.00,year,40.00,Parts,3000.00

`base_pay` is due in full for each period that the record has a day in. It's a year's pay divided
by 52, 26, 24 or 12, where a year of hourly pay is the rate × the weekly hours × 52.

A rehire's record may shorten a break, so long as one day of it remains. Someone who's paid monthly,
leaves on February 27 and returns on March 31 is shown as away for a day. So work out length of
service from the true dates in report.csv, which has each hire and termination that no record shows.

**adjustments.csv** has each period whose base pay isn't the old pay. In the old pay, each day that
counts earns an equal share of a period's pay at that day's terms, or nothing outside employment.

    employee,period_start,period_end,base_pay,adjustment,old_pay,has_record
    E1,2026-04-01,2026-04-30,3000.00,272.73,3272.73,yes

The new software doesn't prorate by itself. It pays a leaver's last period in full, and a negative
adjustment takes back the days that weren't worked. It can also pay an adjustment in a period with
no record. That happens when someone leaves on the last day of a period and is rehired during the
next, where a record would close the break.

**report.csv** has each line of the export that can't be read back from the records, and why:

| `loss` | Meaning |
|-|-|
| `superseded`, `tie`, `duplicate` | It lost to the entry on `winning_line`, which was entered later, was entered at the same time, or says the same. |
| `unordered` | It lost to the entry on `winning_line`, but the export doesn't tell which came last. One has a date alone in `entered`, which counted as midnight UTC, and the other has a time on that date, as written or in UTC. |
| `moved` | It takes effect on `record_start`, and not on its own date. |
| `joined`, `repeated` | Its date is gone, since the record or the field already had this value. |
| `dropped` | It's in no record. The adjustments still pay for any days that it held. |
| `no_break` | A termination and a rehire on the next day were treated as unbroken employment. |
| `unused_void` | It withdraws nothing, so its date may be wrong. |

## Renaming departments
`--rename Parts=410 --rename Sales=520` gives departments the names that the new software uses.
Nobody's pay changes: adjustments.csv and the three files of `--go-live` are the same as without it.

- The value is split at its last `=`, and spaces around each name are ignored, as around a cell.
  Otherwise the whole name must match exactly, so `parts` isn't `Parts`. If OLD begins with a dash,
  join it to the option, as in `--rename=-none-=100`.
- Any other department keeps its name, and ids are never renamed.
- A name is replaced only once, so `Parts=Sales` with `Sales=Parts` swaps the two.
- A new name isn't a loss. In report.csv, `value` and `winning_value` keep the export's names.
- Two departments may end up with one name. A transfer between them then begins no record, and its
  date is in the report, usually as `joined`, unless another change begins a record on that day.
- Each OLD that's on no department row of the export gets a warning, in the order given and before
  the other warnings. The run still succeeds.

It exits with 2 if a value has no `=`, if either name is empty, isn't UTF-8, holds a line break or is
`(void)` in any case, or if the same OLD is given twice.

## Going live
`--go-live` works out what the new software has to pay, given what the old system has paid already.

    tmp/main example/export.csv --out tmp/live --frequency monthly --prorate-by workdays \
      --go-live 2026-06-01

The summary then has a second line:

    go-live 2026-06-01: 1 payment, 340.91 back pay, 0.00 recovered, 0.00 unrecovered

**What was paid** isn't in the export, so it rests on these assumptions:

- The old system's last payroll brought every period before go-live up to date. So what it paid for
  each is the old pay, under the same proration and rounding, from just the entries that aren't late.
- An entry that a late one supersedes or voids still counts there.
- Only the whole export can be refused. Among the earlier entries alone, a hire of someone who's
  employed or a termination of someone who isn't is ignored, and a day earns nothing until both pay
  and hours have been given.

That last assumption is a guess, and if the old system did pay for those days, they're paid twice.
So an employee in balances.csv gets a warning if, among the entries that stood at the cutoff, a hire
or a termination dated before go-live is ignored, or a day of employment before go-live lacks pay or
hours. It names their first line. Check their balance against what was really paid. A starter whose
rows are all late gets no warning.

A date alone in `entered` can't be placed within the cutoff's day. It counts as midnight UTC, so it's
late if the cutoff is `2026-06-01`, and isn't if the cutoff is `2026-06-01 14:00`. So an entry that's
effective before go-live gets a warning if its `entered` shares a date with the cutoff, as written or
in UTC, unless both have a time of day. That includes the default cutoff, voids and entries that
lost. The warning names the line, and says whether it was counted as late. Check such entries.

**An employee's balance** is their old pay less what was paid, over all the periods before go-live.

- A positive balance is back pay. All of it is paid in the go-live period, even to a leaver.
- A negative one is recovered as early as possible, from the go-live period on. A period gives at
  most `--recover` percent of its old pay, rounded down to the cent whatever `--rounding` says. So a
  break gives nothing, and recovery resumes on a rehire.
- Recovery stops after 52, 26, 24 or 12 periods. What's left is unrecovered. A warning counts those
  employees, and the run still succeeds.

Three more files are saved with the others, which stay the same.

**payments.csv** is imported in place of adjustments.csv. It has each period from go-live on whose
adjustment or settlement isn't zero. The settlement is back pay, or a recovery as a negative, and
the amount is the sum of the two.

    employee,period_start,period_end,adjustment,settlement,amount,has_record
    E1,2026-06-01,2026-06-30,0.00,340.91,340.91,yes

**arrears.csv** has each period before go-live in which what was paid isn't the old pay.

    employee,period_start,period_end,paid,old_pay,difference
    E1,2026-04-01,2026-04-30,3181.82,3272.73,90.91

**balances.csv** has each employee who's in arrears.csv.

    employee,balance,unrecovered
    E1,340.91,0.00

## What's proved and what's tested
A bureau relies on these five promises. Each is proved for any entries, calendar, proration rule and
new names. An entry is a row of the export, once it's been read.

1. **Nobody gains or loses a cent.** In every period, base pay plus the adjustment is the old pay.
2. **Records never overlap or bridge a break.** Each begins on the first day of a period, and has
   the terms of the first day employed in each of its periods.
3. **The correction that was entered last wins,** and the other is reported.
4. **Nothing is lost silently.** Every entry shows in a record, has a row in the report, or is the
   winner named in one.
5. **Going live pays nobody twice or short.** From the end of the first year on, all that both
   systems have paid comes to the old pay plus what's unrecovered, to the cent. No period recovers
   more than its limit, and nobody's pay for a period is negative.

### What the proofs leave out
- Reading the export and the options, handing them to the proved code, and putting its answers into
  the files and the warnings are only tested.
- So are the formula for a year's pay and the number of periods in a year. A mistake in either
  would change the old pay and the new alike, and the proofs wouldn't notice.
- Both systems are assumed to pay as described above. What the old system paid is worked out from
  `entered` and the cutoff, so a wrong cutoff can still pay someone twice or short.
- The proofs rely on each entry having its own line number, which is checked on every run. It isn't
  proved that a run never crashes.

### What else is proved
- Each employee is converted and settled once, from their own entries, and is refused just for the
  reasons above. One refusal fails the whole run, and a failed conversion writes nothing.
- The days of employment, and each day's terms, are just those that the winning entries give.
- Identical neighbors are joined, and each record's `end_reason` is true. A period with a day of
  employment has exactly one record, unless a break begins on its first day, and others have none.
- The report has only real losses, once each. `superseded`, `unordered`, `tie`, `duplicate` and
  `unused_void` are used rightly, with the true winner.
- The adjustments, the arrears and the payments are for just the periods that call for them, once
  each, with true amounts. Balances are settled as described above, and someone with no late entry
  has no arrears.
- A go-live date is accepted just when it begins a period. The right balances and entries are picked
  out for the warnings about guesses and about the cutoff's day.
- Renaming changes nobody's adjustments, arrears, balance or payments, and an OLD counts as unused
  just when no entry has it as its department.

### What is only tested
- A slow model works through made-up exports a day at a time, and the program's files, summary and
  warnings are compared with it. That also tests the choice among the other kinds of loss,
  `record_start`, who's in balances.csv, and which mistake in a history is named.
- Examples and generated rows test the reading of the export, including its times, spaces and
  thousands separators, and that a bad row stops the run. Examples test the options, the exit codes,
  the wording and order of messages, and keeping formulas out of the report.
- Simulated crashes, disk failures and simultaneous runs test that the files appear all together or
  not at all. Examples test that they replace nothing.
- test/large.py runs the built program on large exports. It checks that only their owner can read
  the files, that distant dates, renaming and spaces add little time, and that going live takes at
  most about twice as long.

## Speed
An export of 100,000 employees over 20 years (5 million rows) takes about 15 seconds and 1.7 GB.
Going live adds about a quarter to that time if everyone has seven months of arrears. It can take
more than twice as long when arrears.csv or payments.csv is far longer than the export. With 17
years of arrears for everyone, it's 2.6 times as long. With 40 million payments from an export of 5
million rows, it's nearly four times.

## Changing the program
[NOTES.md](NOTES.md) has the rules that must always hold, and the finer ones that this page leaves
out. A change has to pass `stet prove --thorough` and `stet test --thorough --scripts`.

| To find | Start in src/ at |
|-|-|
| The options, and saving | main.stet |
| Reading the export | exports.stet |
| What the entries mean | timeline.stet |
| Records and adjustments, and the main claims about them | conversion.stet |
| What's in the report | losses.stet |
| Going live, and the main claims about it | settlement.stet and payments.stet |
| The files' columns | tables.stet |
| The lemmas that the proofs use | proofs/ |
| Tests of the whole command | main.tests and command/ |
| The slow model, which must share no logic with the program | migration.tests and model/ |
