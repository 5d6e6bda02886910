// Times that repeat by the clock, such as 03:00, 09:00, 15:00 and 21:00.
import ./minutes { Minute }

pub type Interval = Int where 1 <= it <= 10_080  // in minutes, up to a week
pub type MinutesOfDay = Int where 0 <= it < 1_440

pub data Cycle { every_minutes: Interval, offset_minutes: MinutesOfDay }

pub spec fn Cycle.has(self, minute: Int) -> Bool {
  (minute - @offset_minutes).floor_mod(@every_minutes) == 0
}

pub fn Cycle.first_from(self, start: Minute) -> Minute {
  claim start <= result < start + @every_minutes and @has(result)
  claim every minute: Int {
    if minute >= start and @has(minute) { minute >= result }
  }

  start + (@offset_minutes - start).floor_mod(@every_minutes)
}

pub fn Cycle.last_before(self, end: Minute) -> Minute {
  claim end - @every_minutes <= result < end and @has(result)
  claim every minute: Int {
    if minute < end and @has(minute) { minute <= result }
  }

  @first_from(end - @every_minutes)
}

// How early a bulletin may be. It's at most half a cycle, so a quick one can't be worked ahead.
pub fn Cycle.allowance(self, early_minutes: Int) -> Int { min(early_minutes, @every_minutes / 2) }

// The times of a cycle from `from` up to but not including `until`. A month of missed deadlines is
// one Span, so a storm that's been forgotten costs no more than any other.
pub data Span { cycle: Cycle, from: Minute, until: Minute }

pub fn Span.only(minute: Minute) -> Span {
  Span { cycle: Cycle { every_minutes: 1, offset_minutes: 0 }, from: minute, until: minute + 1 }
}

pub spec fn Span.has(self, minute: Int) -> Bool { @from <= minute < @until and @cycle.has(minute) }

pub spec fn any_has(spans: [Span], minute: Int) -> Bool {
  any span in spans { span.has(minute) }
}

pub spec fn Span.size(self) -> Int { times_between(@cycle, @from, @until) }

// Counts a cycle's times the slow way, a minute at a time.
spec fn times_between(cycle: Cycle, from: Int, until: Int) -> Int {
  decreases until - from

  if until <= from { return 0 }
  times_between(cycle, from, until - 1) + if cycle.has(until - 1) { 1 } else { 0 }
}

proof fn count_by_division(cycle: Cycle, from: Int, until: Int) {
  require from <= until
  decreases until - from

  claim times_between(cycle, from, until)
    == (until - 1 - cycle.offset_minutes).floor_div(cycle.every_minutes)
      - (from - 1 - cycle.offset_minutes).floor_div(cycle.every_minutes)

  if from < until { count_by_division(cycle, from, until - 1) }
}

pub fn Span.first(self) -> Minute { @cycle.first_from(@from) }
pub fn Span.last(self) -> Minute { @cycle.last_before(@until) }
pub fn Span.is_empty(self) -> Bool { @first() >= @until }

pub fn Span.starting_at(self, start: Minute) -> Span { Span { ..self, from: max(@from, start) } }

pub fn Span.between(self, start: Minute, end: Minute) -> Span {
  Span { ..self, from: max(@from, start), until: min(@until, end) }
}

pub fn Span.surrounds(self, minute: Minute) -> Bool { @from <= minute < @until }

// Returns the runs that are left once the minutes that each gap surrounds are taken out.
pub fn Span.without(self, gaps: [Span]) -> List<Span> {
  claim every minute: Int {
    any_has(result, minute) == (@has(minute) and not any gap in gaps { gap.surrounds(minute) })
  }

  claim every run in result { run.cycle == @cycle }

  in_order = gaps.sorted_by(each => each.from)
  var runs = List<Span>(), start = @from
  for done, gap in in_order {
    invariant every run in runs { run.cycle == @cycle }
    invariant every each in in_order[..done] { each.until <= start }
    invariant every minute: Int {
      any_has(runs, minute)
        == (@has(minute) and minute < start and not any each in in_order { each.surrounds(minute) })
    }

    runs.push(@between(start, gap.from))
    start = max(start, max(gap.from, gap.until))
  }

  runs.push(@starting_at(start))
  runs.filter(run => not run.is_empty())
}

pub fn Span.count(self) -> Int {
  claim result == @size()

  if @from <= @until {
    proof count_by_division(@cycle, @from, @until)
  }

  if @is_empty() { 0 } else { (@last() - @first()) / @cycle.every_minutes + 1 }
}
