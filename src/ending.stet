// The final bulletins and handovers that have ended a storm's types.
import ./bulletin { Bulletin }
import ./handover { Acceptance }
import ./minutes { Minute }
import ./names { Slug }
import ./position { Stamp }
import ./run { Run }

pub type EndingKind = final_bulletin | handover

// It's dated `at`, but may have been logged after some of the deadlines that it ended had passed.
pub data Ending {
  kind: EndingKind,
  number: Int,
  at: Minute,
  logged: Stamp,
  only_type: Slug? = none,  // if it's a final for a series
}

pub fn Ending.of_final(number: Int, final: Bulletin) -> Ending {
  Ending {
    kind: :final_bulletin,
    number,
    at: final.issued_at,
    logged: final.logged,
    only_type: if final.final_for == some(:series) { final.bulletin_type } else { none },
  }
}

pub fn Ending.of_handover(number: Int, acceptance: Acceptance) -> Ending {
  Ending { kind: :handover, number, at: acceptance.at, logged: acceptance.logged }
}

// It's for the run's type, and was logged once the run had begun.
pub fn Ending.follows(self, run: Run) -> Bool {
  (@only_type is none or @only_type == run.bulletin_type) and run.deadlines.first() < @logged.at
}

// Returns what ended the series that a run belongs to. A later ending is of a later series.
pub fn ending_of(run: Run, endings: [Ending]) -> Ending? {
  claim if result is some(first) { endings.has(first) and first.follows(run) }
  claim every each in endings {
    if each.follows(run) { result is some(first) and not each.is_before(first) }
  }

  var first: Ending? = none
  for each in endings {
    if first is some(earlier) and not each.is_before(earlier) { continue }
    if each.follows(run) { first = each }
  }

  first
}

pub fn Ending.is_before(self, other: Ending) -> Bool {
  @logged.at < other.logged.at or (@logged.at == other.logged.at and @at < other.at)
}
