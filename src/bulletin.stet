// Bulletins that were issued, and their corrections.
import ./minutes { Minute }
import ./names { Remark, Slug }
import ./position { Stamp }
import ./run { is_listed, Kind, Run }

// What a final bulletin ends: its own type for this storm, or all that the storm owes.
pub type Scope = series | storm

// What a forecaster reports.
pub data Issue {
  bulletin_type: Slug,
  kind: Kind = :routine,
  also_special: Bool = false,  // A routine bulletin that has this is a special one too.
  final_for: Scope? = none,
  issued_at: Minute,
  number: Int? = none,  // the number that they gave it, if they want that checked
  logged: Stamp,
}

// A deadline that a bulletin met, on time or late.
pub data Met { kind: Kind, due: Minute }

pub data Bulletin {
  bulletin_type: Slug,
  desk: Slug,
  kind: Kind,
  also_special: Bool = false,
  final_for: Scope?,
  issued_at: Minute,
  met: List<Met>,
  logged: Stamp,

  // The deadlines that a final bulletin ended, and that had passed by the time it was logged.
  released: List<Run> = [],
}

pub fn Bulletin.minutes_late(self, met: Met) -> Int { max(@issued_at - met.due, 0) }

// A correction goes out under the number of the bulletin that it corrects.
pub data Correction { reason: Remark, logged: Stamp }

pub spec fn Bulletin.meets(self, type_id: Str, kind: Kind, deadline: Int) -> Bool {
  @bulletin_type == type_id and any met in @met { met.kind == kind and met.due == deadline }
}

pub spec fn Bulletin.releases(self, type_id: Str, kind: Kind, deadline: Int) -> Bool {
  is_listed(@released, type_id, kind, deadline)
}
