// Times, acts and saves that several tests share. Time 0 is midnight at the start of day 0.

import codec
import ../keypet { Act, Bedtime, Care, Event, Visit, lay_egg, visit }
import ../species { Species }
import ../stock { pufflet }

pub const hour = 3600
pub const day = 24 * hour

pub fn time(days: Int, hours: Int, minutes: Int = 0) -> Int {
  days * day + hours * hour + minutes * 60
}

// The times of day that are some minutes past each of these hours.
pub fn times_at(numbers: [Int], minutes: Int = 0) -> List<Int> {
  numbers.map(number => time(0, number, minutes))
}

pub fn acts_at(at: Int, cares: [Care]) -> List<Act> { cares.map(care => Act { at, care }) }

// The same acts at these times of every day, from one time until just before another.
pub fn daily_care(from: Int, until: Int, times: [Int], cares: [Care]) -> List<Act> {
  var acts = List<Act>()
  for midnight in 0..until by day {
    for time_of_day in times {
      at = midnight + time_of_day
      if from <= at < until { acts.extend(acts_at(at, cares)) }
    }
  }

  acts
}

pub const full_care: List<Care> = [:wake, :clean, :feed, :play]

// The care that raises a Starpuff that's laid at 0, between two days of its life.
pub fn star_care(first_day: Int, end_day: Int) -> List<Act> {
  daily_care(first_day * day, end_day * day, times_at([1, 6, 12]), full_care)
}

// Three weeks of meeting every need at these hours of each day.
pub fn three_weeks_of_care(visit_hours: [Int], games_each_time: Int) -> List<Act> {
  cares = [Care.wake, :medicine, :clean, :feed][..] + List.filled(games_each_time, Care.play)
  daily_care(0, 21 * day, times_at(visit_hours), cares)
}

pub const usual_bedtime: Care = :set_bedtime(Bedtime(time(0, 22), 9 * hour))

// The first visit to a pet that's laid at noon on day 0.
pub fn from_noon(acts: [Act], now: Int, species: Species = pufflet) -> Visit {
  visit(species, lay_egg(species, time(0, 12)), acts, now)
}

// The same, but the pet is given a bedtime as it's laid.
pub fn with_bedtime(acts: [Act], now: Int, bedtime: Care = usual_bedtime) -> Visit {
  from_noon(acts_at(time(0, 12), [bedtime]) + acts, now)
}

pub fn events_from(seen: Visit, start: Int) -> List<(Int, Event)> {
  seen.diary.filter(entry => entry.at >= start).map(entry => (entry.at, entry.event))
}

pub fn save_from(hex: Str) -> List<u8> {
  codec.from_hex(hex) else panic("the test's save is in hex")
}
