// Passing a storm to a neighboring center, or taking one from it.
import ./names { Name, Slug }
import ./position { Stamp }

// An incoming handover is logged once we've accepted it, as `received`.
pub type Progress =
  | received
  | offered
  | canceled(Stamp)
  | acknowledged(contact: Name, logged: Stamp)

pub data Handover { center: Slug, logged: Stamp, progress: Progress }
