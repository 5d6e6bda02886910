fn at(hour: Int, minute: Int = 0) -> Minute { hour * 60 + minute }

fn hours(count: Int) -> Cycle { Cycle { every_minutes: count * 60, offset_minutes: 0 } }

fn started(cycle: Cycle, now: Minute, early_minutes: MinutesOfDay = 30) -> Timetable {
  Timetable(cycle, early_minutes, now, past: [])
}

fn Timetable.switch_to(edit self, cycle: Cycle, now: Minute) { @follow(cycle, @early_minutes, now) }

fn times(spans: [Span]) -> List<Minute> {
  spans.flat_map(span => {
    List.filled_by(span.count(), index => span.first() + index * span.cycle.every_minutes)
  })
}

test "a cycle's times follow its offset" {
  cycle = Cycle { every_minutes: 360, offset_minutes: 180 }
  expect started(cycle, at(0)).due() == at(3)
  expect started(cycle, at(3)).due() == at(9)
  expect started(cycle, at(-4)).due() == at(-3)
}

test "a faster cycle whose next time is later keeps the deadline" {
  var timetable = started(hours(6), at(1))
  timetable.switch_to(hours(4), at(4, 30))
  expect times(timetable.owed_before(at(13))) == [at(6), at(8), at(12)]
}

test "a faster cycle brings the deadline forward, and a slower one doesn't put it back" {
  var timetable = started(hours(6), at(1))
  timetable.switch_to(hours(1), at(2, 10))
  timetable.switch_to(hours(6), at(2, 20))
  expect times(timetable.owed_before(at(13))) == [at(3), at(6), at(12)]
}

test "an overdue bulletin stays due through a change of cycle" {
  var timetable = started(hours(6), at(1))
  timetable.switch_to(hours(1), at(8, 45))
  expect times(timetable.owed_before(at(11))) == [at(6), at(9), at(10)]
}

test "a deadline that was met a little early isn't owed again on a new cycle" {
  var timetable = started(hours(6), at(1))
  expect timetable.issue(at(5, 40)).met == at(6)
  timetable.switch_to(hours(1), at(5, 45))
  expect timetable.due() == at(7)
}

test "bulletins can't be issued ahead to push the deadline back" {
  var timetable = started(hours(1), at(0), early_minutes: 600)
  expect timetable.issue(at(0, 29)).met is none
  expect timetable.issue(at(0, 30)).met == at(1)
  expect timetable.issue(at(1)).met is none
  expect timetable.due() == at(2)
}

test "after a silence, a bulletin meets one deadline and the older ones are missed" {
  var late = started(hours(6), at(1)), early = started(hours(6), at(1))
  settled = late.issue(at(17, 29))
  expect settled.met == at(12) and times(settled.missed) == [at(6)] and late.due() == at(18)

  skipped = early.issue(at(17, 30))
  expect skipped.met == at(18) and times(skipped.missed) == [at(6), at(12)]
}

test "between two close deadlines, a bulletin meets the nearer" {
  var timetable = started(hours(6), at(1))
  timetable.switch_to(Cycle { every_minutes: 120, offset_minutes: 20 }, at(5))
  expect timetable.issue(at(6, 5)).met == at(6)
  expect timetable.due() == at(6, 20)
}

test "a former allowance reaches at most half of the new cycle past the change" {
  var timetable = started(hours(6), at(1), early_minutes: 180)
  (changed_at, issued_at, met) = each<(Minute, Minute, Minute?)>(
    (at(5, 30), at(3), some(at(6))),
    (at(5, 30), at(2, 59), none),     // It was too early even then.
    (at(5, 29), at(3), none),         // 06:00 is over half of the new cycle away.
    (at(4, 40), at(3), some(at(5))),  // 05:00 has taken the place of 06:00.
    (at(4, 30), at(3), some(at(5))),
    (at(4, 29), at(3), none),
    (at(4, 40), at(2, 59), none),
  )

  timetable.switch_to(hours(1), changed_at)
  expect timetable.issue(issued_at).met == met
}

test "a second change of cycle doesn't stretch a bulletin's reach" {
  var timetable = started(hours(6), at(1), early_minutes: 180)
  timetable.switch_to(hours(1), at(4, 10))  // It now reaches 04:40.
  (offset_minutes, met) = each((0, some(at(4, 40))), (1, none))
  timetable.switch_to(Cycle { every_minutes: 20, offset_minutes }, at(4, 35))
  expect timetable.issue(at(3)).met == met
}

test "a former allowance is only for a bulletin from before the change" {
  var timetable = started(hours(6), at(1), early_minutes: 60)
  timetable.follow(hours(6), early_minutes: 10, at(5, 30))
  expect timetable.issue(at(5, 30)).met is none
  expect timetable.issue(at(5, 29)).met == at(6)
}

test "an early bulletin on a slow cycle holds off a faster one for at most half of it" {
  var timetable = started(hours(6), at(1), early_minutes: 180)
  expect timetable.issue(at(3)).met == at(6)
  var sooner = copy timetable, later = copy timetable
  timetable.switch_to(hours(1), at(3, 5))
  expect times(timetable.owed_before(at(8))) == [at(4), at(5), at(6), at(7)]

  sooner.switch_to(hours(1), at(5, 29))
  later.switch_to(hours(1), at(5, 30))
  expect sooner.due() == at(6) and later.due() == at(7)
}

test "an allowance is forgotten once no bulletin from its time could be early for a deadline" {
  var timetable = started(hours(6), at(1))
  timetable.follow(hours(6), early_minutes: 120, at(6, 1))
  expect timetable.issue(at(30)).met == at(30) and timetable.allowance_at(at(6)) == 30
  expect timetable.issue(at(36)).met == at(36) and timetable.former_allowances == []
}
