// A lemma about the base pay of a period that has a record.
part of adjustments

pub proof fn one_record_pays(period: Period, all: [Record], rule: Rule, found: Record) {
  require all.count(record => record.touches(period)) <= 1, all.has(found), found.touches(period)
  claim base_cents_in(period, all, rule) == rule.base_cents(found.terms)

  if all[all.size - 1] != found { one_record_pays(period, all[..all.size - 1], rule, found) }
}
