// The final bulletins and handovers that have ended a storm's types, and the deadlines that they
// released. A deadline is released if it fell due once an ending had taken effect, and had passed
// by the time that the ending was logged. The record finds it in one of three ways:
// - A final bulletin saves what it took off the desks in `Bulletin.released`.
// - A handover saves what it took off the desks in `State.releases`.
// - If an excuse had already taken it off its desk, it was saved in `State.missed`, which is never
//   edited. So whoever reads a row there has to ask `ending_of` what has ended it since, out of
//   `State.endings`.
import ./bulletin { Bulletin }
import ./handover { Acceptance }
import ./minutes { Minute }
import ./names { Slug }
import ./position { Stamp }
import ./run { Run }

pub type EndingKind = final_bulletin | handover

// It's dated `at`, but may have been logged after some of the deadlines that it ended had passed.
pub data Ending {
  kind: EndingKind,
  number: Int,
  at: Minute,
  logged: Stamp,
  only_type: Slug? = none,  // if it's a final for a series
}

// The deadlines that had passed with no bulletin when a storm's end was logged. They're missed if
// they were due before it took effect, and otherwise released.
pub data Unmet { missed: List<Run>, released: List<Run> }

// What one handover released.
pub data Release { runs: List<Run> }

pub fn Ending.of_final(number: Int, final: Bulletin) -> Ending {
  Ending {
    kind: :final_bulletin,
    number,
    at: final.issued_at,
    logged: final.logged,
    only_type: if final.final_for == some(:series) { final.bulletin_type } else { none },
  }
}

pub fn Ending.of_handover(number: Int, acceptance: Acceptance) -> Ending {
  Ending { kind: :handover, number, at: acceptance.at, logged: acceptance.logged }
}

// It's for the run's type, and was logged once the run had begun.
pub fn Ending.could_have_ended(self, run: Run) -> Bool {
  (@only_type is none or @only_type == run.bulletin_type) and run.deadlines.first() < @logged.at
}

// Returns what ended the series that a run belongs to. A later ending is of a later series.
pub fn ending_of(run: Run, endings: [Ending]) -> Ending? {
  claim if result is some(first) { endings.has(first) and first.could_have_ended(run) }
  claim every each in endings {
    if each.could_have_ended(run) { result is some(first) and not each.is_before(first) }
  }

  var first: Ending? = none
  for each in endings {
    if first is some(earlier) and not each.is_before(earlier) { continue }
    if each.could_have_ended(run) { first = each }
  }

  first
}

pub fn Ending.is_before(self, other: Ending) -> Bool {
  @logged.at < other.logged.at or (@logged.at == other.logged.at and @at < other.at)
}
