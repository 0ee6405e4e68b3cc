// The bands of hours, such as prime time, that a contract puts a value on.
import time
import zone
import ./amounts { Percent }

pub type Weekday = mon | tue | wed | thu | fri | sat | sun

// A slot opens at `from` on each of its days, and closes the next time that the clock shows
// `until`. So it may run past midnight, and lasts a whole day if the two are the same.
pub data Slot {
  name: Text,
  days: List<Weekday> = [:mon, :tue, :wed, :thu, :fri, :sat, :sun],
  from: time.TimeOfDay,
  until: time.TimeOfDay,
  percent: Percent,  // how much of its weight a match is worth if it starts in this slot
}

pub fn Slot.covers(self, kickoff: zone.LocalTime) -> Bool {
  today = kickoff.date.weekday() - 1
  opened_today = @days.has(Weekday.all[today]) and kickoff.time >= @from
  if @from < @until { return opened_today and kickoff.time < @until }

  opened_yesterday = @days.has(Weekday.all[(today + 6) % 7])
  opened_today or (opened_yesterday and kickoff.time < @until)
}
