// How much water one tree needs. Days are counted by `time.Date.day_number`.
import time { DayNumber }
import ../share/thirst_rule { DailyLiters, Days }

part proofs/thirst

// A tree needs nothing on the day that it's planted, and `daily` more at each midnight after that,
// until it's `most_days` behind.
pub data Thirst { planted: DayNumber, daily: DailyLiters, most_days: Days }

// Water that reached a tree, from a truck or as rain.
pub data Dose { day: DayNumber, liters: Size }

pub Dose is Ordered

pub spec fn given_on(day: Int, doses: [Dose]) -> Int {
  claim result >= 0

  doses.sum(dose => if dose.day == day { dose.liters } else { 0 })
}

// The rule as a supervisor would work it, a day at a time. Each midnight adds a day's water, up to
// the limit, and then that day's doses come off. What's spare drains away.
pub spec fn Thirst.day_by_day(self, day: Int, doses: [Dose]) -> Int {
  decreases max(0, day - @planted)
  claim 0 <= result <= @daily * @most_days

  if day <= @planted { return 0 }
  at_dawn = min(@day_by_day(day - 1, doses) + @daily, @daily * @most_days)
  max(0, at_dawn - given_on(day, doses))
}

// The liters that the tree needs once `today`'s doses are in. They may come in any order.
pub fn Thirst.need_on(self, today: DayNumber, doses: [Dose]) -> Size {
  claim result == @day_by_day(today, doses)
  claim result <= @daily * @most_days

  // A tree that nothing has reached needs every day's water.
  claim if doses.is_empty() { result == @daily * min(max(0, today - @planted), @most_days) }

  proof same_water_same_need(self, today, doses.sorted(), doses)
  @need_after(doses.sorted(), today)
}

fn Thirst.need_after(self, sorted_doses: [Dose], today: DayNumber) -> Size {
  proved require every j in 0..sorted_doses.size {
    every i in 0..j { sorted_doses[i].day <= sorted_doses[j].day }
  }

  claim result == @day_by_day(today, sorted_doses)
  claim every dry_days: Days {
    if @planted <= today - dry_days and sorted_doses.all(dose => dose.day <= today - dry_days) {
      result >= @daily * min(dry_days, @most_days)
    }
  }

  var need: Size = 0, day = @planted
  for done, dose in sorted_doses {
    invariant @planted <= day <= max(@planted, today)
    invariant every it in sorted_doses[..done] { it.day <= day or it.day > today }
    invariant need == @day_by_day(day, sorted_doses[..done])

    proof one_more_dose(self, day, sorted_doses[..done], dose)
    if dose.day < @planted or dose.day > today { continue }
    proof dry_spell(self, day, dose.day, sorted_doses[..done])
    proof one_more_dose(self, dose.day, sorted_doses[..done], dose)
    need = max(0, @built_up(need, dose.day - day) - dose.liters)
    day = dose.day
  }

  proof {
    if day <= today { dry_spell(self, day, today, sorted_doses) }
  }

  @built_up(need, today - day)
}

fn Thirst.built_up(self, need: Size, days: Int) -> Size {
  min(need + @daily * max(0, days), @daily * @most_days)
}

// A late entry gives the same need as a prompt one.
pub proof fn order_of_logging_makes_no_difference(
  thirst: Thirst,
  today: DayNumber,
  prompt: [Dose],
  late: [Dose],
) {
  require is_permutation(prompt, late)
  claim thirst.need_on(today, prompt) == thirst.need_on(today, late)
}

// However much a tree was once given, it can't hide the dry days that have followed.
pub proof fn dry_days_always_show(thirst: Thirst, today: DayNumber, doses: [Dose], dry_days: Days) {
  require dry_days <= thirst.most_days and thirst.planted <= today - dry_days
  require every dose in doses { dose.day <= today - dry_days }
  claim thirst.need_on(today, doses) >= thirst.daily * dry_days
}

// Water helps. A dose never adds to a need, and never takes off more than its liters. On its own
// day it takes off all of them, until the tree needs nothing.
pub proof fn water_helps(
  thirst: Thirst,
  today: DayNumber,
  without: [Dose],
  dose: Dose,
  with_it: [Dose],
) {
  require is_permutation(with_it, without + [dose])

  spec before = thirst.need_on(today, without)
  spec after = thirst.need_on(today, with_it)
  claim before - dose.liters <= after <= before
  claim if dose.day == today { after == max(0, before - dose.liters) }

  same_water_same_need(thirst, today, with_it, without + [dose])
  one_more_dose(thirst, today, without, dose)
}
