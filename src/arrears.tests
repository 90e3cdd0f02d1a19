import ./calendar { date }
import ./helpers { JuneScene, changes }

fn arrears_with(lines: Str) -> List<Text> {
  JuneScene(lines)
    .settled().arrears
    .map(one => "{date(one.period.first)}: {one.old_pay} - {one.paid} = {one.difference()}")
}

test "a late raise is owed for each period since its date" {
  expect arrears_with("7,pay,2026-04-21,72000/year,2026-06-02")
    == ["2026-04-01: 4000.00 - 3000.00 = 1000.00", "2026-05-01: 6000.00 - 3000.00 = 3000.00"]
}

test "an entry is late from the very moment of the cutoff" {
  (entered, count) = each(
    ("2026-05-31", 0),
    ("2026-05-31T23:59:59.999999999Z", 0),
    ("2026-06-01T09:59:59+10:00", 0),
    ("2026-06-01", 1),
    ("2026-05-31T16:00:00-08:00", 1),
  )
  expect arrears_with("7,pay,2026-05-01,72000/year,{entered}").size == count
}

test "an entry that a late one supersedes or voids was still paid" {
  raise = changes([("pay", "2026-05-01", "72000/year")])
  expect arrears_with(raise + "7,pay,2026-05-01,48000/year,2026-06-02")
    == ["2026-05-01: 4000.00 - 6000.00 = -2000.00"]
  expect arrears_with(raise + "7,pay,2026-05-01,(void),2026-06-02")
    == ["2026-05-01: 3000.00 - 6000.00 = -3000.00"]
}

test "a hire that's moved or withdrawn late was paid from its first date" {
  void = "7,hire,2026-03-01,(void),2026-06-02\n"
  expect arrears_with(void).size == 3
  expect arrears_with(void + "7,hire,2026-04-01,,2026-06-02")
    == ["2026-03-01: 0.00 - 3000.00 = -3000.00"]
}

test "a late entry that changes no period's pay before go-live leaves no arrears" {
  lines = each(
    "7,department,2026-04-10,Sales,2026-06-02",
    "7,hours,2026-04-10,20,2026-06-02",
    "7,pay,2026-04-10,36000.01/year,2026-06-02",
    "7,pay,2026-06-01,72000/year,2026-06-02",
    "7,termination,2026-05-31,,2026-06-02",
  )
  expect arrears_with(lines) == []
}
