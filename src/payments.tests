import ./calendar { date }
import ./helpers { JuneScene, april_at, changes }

fn payments_with(lines: Str) -> List<Text> {
  scene = JuneScene(lines)
  build(scene.converted, scene.settled(), scene.plan).map(one => {
    "{date(one.period.first)}: {one.adjustment} + {one.settlement} = {one.amount()}, {one.has_record}"
  })
}

test "an adjustment is paid only from go-live on, however far ahead it is" {
  expect payments_with(changes([
    ("pay", "2026-05-21", "72000/year"),
    ("pay", "2026-06-21", "36000/year"),
    ("termination", "2999-06-15", ""),
  ]))
    == [
      "2026-06-01: -1000.00 + 0.00 = -1000.00, true",
      "2999-06-01: -1500.00 + 0.00 = -1500.00, true",
    ]
}

test "an ongoing record covers the periods after the last change" {
  expect payments_with(april_at("27600")) == [
    "2026-06-01: 0.00 + -300.00 = -300.00, true",
    "2026-07-01: 0.00 + -300.00 = -300.00, true",
    "2026-08-01: 0.00 + -100.00 = -100.00, true",
  ]
}

test "a leaver's back pay has no record" {
  expect payments_with(april_at("48000") + changes([("termination", "2026-05-31", "")]))
    == ["2026-06-01: 0.00 + 1000.00 = 1000.00, false"]
}

test "an adjustment and a settlement share a payment, even if they cancel out" {
  expect payments_with(april_at("48000") + changes([("termination", "2026-06-20", "")]))
    == ["2026-06-01: -1000.00 + 1000.00 = 0.00, true"]
}
