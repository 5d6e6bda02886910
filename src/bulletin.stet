// Bulletins that were issued, and deadlines that never got one.
import ./cycle { Span }
import ./minutes { Minute }
import ./names { Remark, Slug }
import ./position { Stamp }

// A routine bulletin follows the cycle, and a special one follows a sudden change.
pub type Kind = routine | special

// What a final bulletin ends: its own type for this storm, or all that the storm owes.
pub type Scope = series | storm

// What a forecaster reports.
pub data Issue {
  bulletin_type: Slug,
  kind: Kind = :routine,
  also_special: Bool = false,  // A routine bulletin that has this is a special one too.
  final_for: Scope? = none,
  issued_at: Minute,
  number: Int? = none,  // the number that they gave it, if they want that checked
  logged: Stamp,
}

// A deadline that a bulletin met, on time or late.
pub data Met { kind: Kind, due: Minute }

pub data Bulletin {
  bulletin_type: Slug,
  desk: Slug,
  kind: Kind,
  also_special: Bool = false,
  final_for: Scope?,
  issued_at: Minute,
  met: List<Met>,
  logged: Stamp,

  // The deadlines that a final bulletin ended, and that had passed by the time it was logged.
  released: List<Missed> = [],
}

pub fn Bulletin.minutes_late(self, met: Met) -> Int { max(@issued_at - met.due, 0) }

// A correction goes out under the number of the bulletin that it corrects.
pub data Correction { reason: Remark, logged: Stamp }

pub data Missed { bulletin_type: Slug, desk: Slug, kind: Kind, deadlines: Span }

// Leaves out the deadlines before `start`.
pub fn due_from(missed: [Missed], start: Minute) -> List<Missed> {
  claim every type_id: Text, kind: Kind, deadline: Int {
    is_listed(result, type_id, kind, deadline)
      == (is_listed(missed, type_id, kind, deadline) and deadline >= start)
  }

  missed
    .map(each => Missed { ..each, deadlines: each.deadlines.starting_at(start) })
    .filter(each => not each.deadlines.is_empty())
}

pub spec fn Missed.lists(self, type_id: Str, kind: Kind, deadline: Int) -> Bool {
  @bulletin_type == type_id and @kind == kind and @deadlines.has(deadline)
}

pub spec fn is_listed(missed: [Missed], type_id: Str, kind: Kind, deadline: Int) -> Bool {
  any each in missed { each.lists(type_id, kind, deadline) }
}

pub spec fn Bulletin.meets(self, type_id: Str, kind: Kind, deadline: Int) -> Bool {
  @bulletin_type == type_id and any met in @met { met.kind == kind and met.due == deadline }
}

pub spec fn Bulletin.releases(self, type_id: Str, kind: Kind, deadline: Int) -> Bool {
  is_listed(@released, type_id, kind, deadline)
}
