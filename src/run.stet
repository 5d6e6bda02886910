// Runs of deadlines.
import ./cycle { Span }
import ./minutes { Minute }
import ./names { Slug }

// A routine bulletin follows the cycle, and a special one follows a sudden change.
pub type Kind = routine | special

// Some deadlines of one type and kind. Whatever holds a run says what became of them.
pub data Run { bulletin_type: Slug, desk: Slug, kind: Kind, deadlines: Span }

// Leaves out the deadlines before `start`.
pub fn due_from(runs: [Run], start: Minute) -> List<Run> {
  claim every type_id: Text, kind: Kind, deadline: Int {
    is_listed(result, type_id, kind, deadline)
      == (is_listed(runs, type_id, kind, deadline) and deadline >= start)
  }

  runs
    .map(each => Run { ..each, deadlines: each.deadlines.starting_at(start) })
    .filter(each => not each.deadlines.is_empty())
}

pub spec fn Run.lists(self, type_id: Str, kind: Kind, deadline: Int) -> Bool {
  @bulletin_type == type_id and @kind == kind and @deadlines.has(deadline)
}

pub spec fn is_listed(runs: [Run], type_id: Str, kind: Kind, deadline: Int) -> Bool {
  any each in runs { each.lists(type_id, kind, deadline) }
}
