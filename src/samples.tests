// Inputs that the tests share.
import time
import ./contracts { Category, Contract }
import ./slots { Slot }

pub fn clock(text: Str) -> time.TimeOfDay { time.TimeOfDay.read(text) else panic("not a time") }

// A gala weighs more than a final, but only a super cup is a final's equal.
pub fn contract() -> Contract {
  Contract {
    fee: 1000,
    categories: Map.of_pairs([
      ("regular", Category { weight: 1, is_final: false }),
      ("derby", Category { weight: 3, is_final: false }),
      ("final", Category { weight: 5, is_final: true, equals: ["super_cup"] }),
      ("super_cup", Category { weight: 4, is_final: true, equals: ["gala"] }),
      ("gala", Category { weight: 9, is_final: false }),
    ]),
    time_zone: "UTC",
    slots: [
      Slot { name: "prime", from: clock("19:00"), until: clock("22:00"), percent: 100 },
      Slot { name: "day", from: clock("12:00"), until: clock("23:00"), percent: 80 },
    ],
    other_hours_percent: 25,
    non_exclusive_percent: 50,
  }
}
