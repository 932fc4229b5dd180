// How much water one tree needs. Days are counted by `time.Date.day_number`.
import time { DayNumber }
import ../share/thirst_rule { DailyLiters, Days }

// A tree needs nothing on the day that it's planted, and `daily` more at each midnight after that,
// until it's `most_days` behind.
pub data Thirst { planted: DayNumber, daily: DailyLiters, most_days: Days }

// Water that reached a tree, from a truck or as rain.
pub data Dose { day: DayNumber, liters: Size }

pub Dose is Ordered

// The liters that the tree needs once `today`'s doses are in. They may come in any order.
pub fn Thirst.need_on(self, today: DayNumber, doses: [Dose]) -> Size {
  claim result <= @daily * @most_days

  // A tree that nothing has reached needs every day's water.
  claim if doses.is_empty() { result == @daily * min(max(0, today - @planted), @most_days) }

  @need_after(doses.sorted(), today)
}

fn Thirst.need_after(self, sorted_doses: [Dose], today: DayNumber) -> Size {
  claim every dry_days: Days {
    if @planted <= today - dry_days and sorted_doses.all(dose => dose.day <= today - dry_days) {
      result >= @daily * min(dry_days, @most_days)
    }
  }

  var need: Size = 0, day = @planted
  for dose in sorted_doses {
    invariant day == @planted or sorted_doses.any(it => it.day == day)

    if dose.day < @planted or dose.day > today { continue }
    need = max(0, @built_up(need, dose.day - day) - dose.liters)
    day = dose.day
  }

  @built_up(need, today - day)
}

fn Thirst.built_up(self, need: Size, days: Int) -> Size {
  min(need + @daily * max(0, days), @daily * @most_days)
}

// A late entry gives the same need as a prompt one.
pub proof fn order_of_logging_makes_no_difference(
  thirst: Thirst,
  today: DayNumber,
  prompt: [Dose],
  late: [Dose],
) {
  require is_permutation(prompt, late)
  claim thirst.need_on(today, prompt) == thirst.need_on(today, late)
}

// However much a tree was once given, it can't hide the dry days that have followed.
pub proof fn dry_days_always_show(thirst: Thirst, today: DayNumber, doses: [Dose], dry_days: Days) {
  require dry_days <= thirst.most_days and thirst.planted <= today - dry_days
  require every dose in doses { dose.day <= today - dry_days }
  claim thirst.need_on(today, doses) >= thirst.daily * dry_days

  prove doses.sorted().all(dose => dose.day <= today - dry_days)
}
