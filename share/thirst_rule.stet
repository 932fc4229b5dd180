// The numbers by which thirst is worked out. A supervisor can change any of them.
import json { Json }
import ./units { Liters, Millimeters, Tenths }

pub type TreeSize = small | medium | large

pub table Level | label: Str {
  fine          | "Fine"
  thirsty       | "Thirsty"
  parched       | "Parched"
}

pub type DailyLiters = Int where 1 <= it <= 1_000, "Enter whole liters, from 1 to 1,000."
pub type DailyRain = Tenths where 0.1 <= it <= 2000.0, "Enter millimeters, from 0.1 to 2,000."
pub type Days = Int where 1 <= it <= 365, "Enter whole days, from 1 to 365."

pub data ThirstRule {
  small: DailyLiters,
  medium: DailyLiters,
  large: DailyLiters,
  rain_for_a_day: DailyRain,  // This much rain is one day's water, for a tree of any size.
  thirsty_after: Days,
  parched_after: Days,  // A tree's need stops growing here, since the soil would hold no more.
  tankload: Liters,
  time_zone: Text,  // Need builds at midnight in this zone.
} where thirsty_after <= parched_after, "A tree can't be parched before it's thirsty."

// The page is sent the rule just as it's saved, since none of it is private.
pub ThirstRule is Json

pub const usual_rule: ThirstRule = ThirstRule {
  small: 5,
  medium: 10,
  large: 15,
  rain_for_a_day: 4.0,
  thirsty_after: 5,
  parched_after: 10,
  tankload: 2_000,
  time_zone: "UTC",
}

pub fn ThirstRule.daily_liters(self, size: TreeSize) -> DailyLiters {
  claim result == if size is :small { @small } else if size is :medium { @medium } else { @large }

  match size {
    :small => @small
    :medium => @medium
    :large => @large
  }
}

// What a gauge reading is worth to one tree. It's rounded down, so that rain is never overrated.
pub fn ThirstRule.rain_liters(self, size: TreeSize, rain: Millimeters) -> Size {
  spec lost = @daily_liters(size) * rain.units - result * @rain_for_a_day.units
  claim 0 <= lost < @rain_for_a_day.units

  @daily_liters(size) * rain.units / @rain_for_a_day.units
}

// How many days' water a tree is short of, rounded down.
pub fn ThirstRule.days_behind(self, size: TreeSize, need: Size) -> Tenths {
  claim 0 <= need * 10 - result.units * @daily_liters(size) < @daily_liters(size)

  Tenths.units(need * 10 / @daily_liters(size))
}

pub fn ThirstRule.level(self, size: TreeSize, need: Size) -> Level {
  spec whole_days = need / @daily_liters(size)
  claim (result is :fine) == (whole_days < @thirsty_after)
  claim (result is :parched) == (whole_days >= @parched_after)

  daily = @daily_liters(size)
  if need >= daily * @parched_after { return :parched }
  if need >= daily * @thirsty_after { :thirsty } else { :fine }
}

pub fn ThirstRule.tankloads(self, liters: Size) -> Tenths {
  // The loads are always enough, and never by as much as a tenth of one.
  claim 0 <= result.units * @tankload - liters * 10 < @tankload

  Tenths.units((liters * 10).ceil_div(@tankload))
}

expect usual_rule.rain_liters(:medium, 6.3) == 15
expect usual_rule.days_behind(:large, 100) == 6.6
expect usual_rule.level(:small, 24) == :fine
expect usual_rule.level(:small, each(25, 49)) == :thirsty
expect usual_rule.level(:small, 50) == :parched
expect usual_rule.tankloads(2_001) == 1.1
