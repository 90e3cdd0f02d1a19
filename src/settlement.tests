import ./calendar { date }
import ./helpers { JuneScene, april_at, changes }

fn settled_with(lines: Str, percent: Percent = 10) -> Text {
  scene = JuneScene(lines, percent)
  settled = scene.settled()
  var text = "{settled.balance}:"
  for at, amount in settled.amounts {
    if amount != 0 {
      text.add(" {amount} on {date(scene.plan.first_year[at].first)},")
    }
  }

  "{text} {settled.unrecovered} left"
}

// This leaves 700.00 overpaid, and the pay from June on as it was.
const late_cut = april_at("27600")

test "back pay is all paid at go-live, even to a leaver" {
  leaving = each("", "7,termination,2026-04-30,,2026-04-01")
  expect settled_with(april_at("96000") + leaving) == "5000.00: 5000.00 on 2026-06-01, 0.00 left"
}

test "an overpayment is recovered as early as the limit allows" {
  expect settled_with(late_cut)
    == "-700.00: -300.00 on 2026-06-01, -300.00 on 2026-07-01, -100.00 on 2026-08-01, 0.00 left"
  expect settled_with(late_cut, 100) == "-700.00: -700.00 on 2026-06-01, 0.00 left"
  expect settled_with(late_cut, 0) == "-700.00: 700.00 left"
}

test "a break gives nothing, and recovery resumes on a rehire until the year is over" {
  away = changes([("termination", "2026-06-15", ""), ("hire", "2027-05-01", "")])
  expect settled_with(late_cut + away)
    == "-700.00: -150.00 on 2026-06-01, -300.00 on 2027-05-01, 250.00 left"
}

test "the limit is rounded down" {
  last_month = changes([("pay", "2026-06-01", "1199.88/year"), ("termination", "2026-06-30", "")])
  expect settled_with(late_cut + last_month) == "-700.00: -9.99 on 2026-06-01, 690.01 left"
}

test "underpaid and overpaid periods are netted" {
  expect settled_with(late_cut + "7,pay,2026-03-01,44400/year,2026-06-02") == "0.00: 0.00 left"
}
