// The bands of hours, such as prime time, that a contract puts a value on.
import time
import zone
import ./amounts { Percent }

pub type Weekday = mon | tue | wed | thu | fri | sat | sun

// A slot opens at `from` on each of its days, and closes the next time that the clock shows
// `until`. So it may run past midnight, and lasts a whole day if the two are the same.
pub data Slot {
  name: Text,
  days: List<Weekday> = [:mon, :tue, :wed, :thu, :fri, :sat, :sun],
  from: time.TimeOfDay,
  until: time.TimeOfDay,
  percent: Percent,  // how much of its weight a match is worth if it starts in this slot
}

const ms_per_day = 86_400_000

spec fn ms_after_midnight(clock: time.TimeOfDay) -> Int {
  ((clock.hour * 60 + clock.minute) * 60 + clock.second) * 1000 + clock.ms
}

// Whether the slot's latest opening time was on one of its days, and it hasn't closed since.
pub spec fn Slot.is_open_at(self, kickoff: zone.LocalTime) -> Bool {
  opens = ms_after_midnight(@from)
  now = ms_after_midnight(kickoff.time)
  length = (ms_after_midnight(@until) - opens - 1).floor_mod(ms_per_day) + 1
  opening_day = (kickoff.date.weekday() - 1 - Int(now < opens)).floor_mod(7)
  @days.has(Weekday.all[opening_day]) and (now - opens).floor_mod(ms_per_day) < length
}

pub fn Slot.covers(self, kickoff: zone.LocalTime) -> Bool {
  claim result == @is_open_at(kickoff)

  today = kickoff.date.weekday() - 1
  opened_today = @days.has(Weekday.all[today]) and kickoff.time >= @from
  if @from < @until { return opened_today and kickoff.time < @until }

  opened_yesterday = @days.has(Weekday.all[(today + 6) % 7])
  opened_today or (opened_yesterday and kickoff.time < @until)
}
