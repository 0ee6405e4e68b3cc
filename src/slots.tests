import ./samples { clock }

fn saturdays(from: Str, until: Str) -> Slot {
  Slot { name: "prime", days: [:sat], from: clock(from), until: clock(until), percent: 100 }
}

// 1 May 2027 is a Saturday.
fn may(day: Int, at: Str) -> zone.LocalTime {
  zone.LocalTime { date: time.Date.of(2027, 5, day) else panic("not a date"), time: clock(at) }
}

test "a slot includes its start and leaves out its end" {
  slot = saturdays("19:00", "22:00")
  expect slot.covers(may(1, each("19:00", "21:59:59")))
  expect not slot.covers(may(1, each("18:59:59", "22:00")))
  expect not slot.covers(may(each(2..8), "20:00"))
}

test "the hours after midnight belong to the day that the slot opened" {
  slot = saturdays("22:00", "01:00")
  expect slot.covers(may(1, "23:00")) and slot.covers(may(2, "00:30"))
  expect not slot.covers(may(1, "00:30"))
  expect not slot.covers(may(2, each("01:00", "23:00")))
}

test "a slot that ends when it starts lasts a whole day" {
  slot = saturdays("00:00", "00:00")
  expect slot.covers(may(1, each("00:00", "23:59:59")))
  expect not slot.covers(may(2, "00:00"))
}
