// The lemmas about the day-by-day rule. Each is an induction on the day.
part of thirst

pub proof fn same_water_same_need(thirst: Thirst, day: Int, these: [Dose], those: [Dose]) {
  require is_permutation(these, those)
  decreases max(0, day - thirst.planted)
  claim thirst.day_by_day(day, these) == thirst.day_by_day(day, those)

  if day > thirst.planted { same_water_same_need(thirst, day - 1, these, those) }
}

proof fn one_more_dose(thirst: Thirst, day: Int, doses: [Dose], dose: Dose) {
  decreases max(0, day - thirst.planted)

  spec before = thirst.day_by_day(day, doses)
  spec after = thirst.day_by_day(day, doses + [dose])
  claim before - dose.liters <= after <= before
  claim if dose.day == day { after == max(0, before - dose.liters) }
  claim if dose.day > day or dose.day < thirst.planted { after == before }

  if day > thirst.planted { one_more_dose(thirst, day - 1, doses, dose) }
}

proof fn dry_spell(thirst: Thirst, first: Int, last: Int, doses: [Dose]) {
  require thirst.planted <= first <= last
  require every dose in doses { dose.day <= first or dose.day > last }
  decreases last - first
  claim thirst.day_by_day(last, doses) == min(
    thirst.day_by_day(first, doses) + thirst.daily * (last - first),
    thirst.daily * thirst.most_days,
  )

  if first < last { dry_spell(thirst, first, last - 1, doses) }
}
