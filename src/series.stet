// What one storm owes for one type of bulletin.
import server/store
import ./cycle { MinutesOfDay }
import ./minutes { Minute }
import ./names { Slug }
import ./rulebook { BulletinType, Threat }
import ./timetable { Settled, Timetable }

// A series keeps its own copy of what it needs from the rulebook, so it carries on even if its
// type is removed from there.
pub type Series {
  pub readonly desk: Slug,
  pub readonly timetable: Timetable,
  early_minutes: MinutesOfDay,
}

pub Series is store.Row

pub fn Series.new(rules: BulletinType, threat: Threat, now: Minute) -> Series {
  Series {
    desk: rules.desk,
    timetable: Timetable(rules.cycle_for(threat), now),
    early_minutes: rules.early_minutes,
  }
}

pub fn Series.follow(edit self, rules: BulletinType, threat: Threat, now: Minute) {
  claim @is_no_later_than(old self)

  @desk = rules.desk
  @early_minutes = rules.early_minutes
  @timetable.change_cycle(rules.cycle_for(threat), now)
}

pub fn Series.issue(edit self, at: Minute) -> Settled { @timetable.issue(at, @early_minutes) }

pub spec fn Series.is_no_later_than(self, was: Series) -> Bool {
  @timetable.is_no_later_than(was.timetable)
}
