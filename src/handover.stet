// Passing a storm to a neighboring center, or taking one from it.
import server/store
import ./minutes { Minute }
import ./names { Name, Slug }
import ./position { Stamp }

// `contact` is the person who accepted the storm. A forecaster may log that some time afterward.
pub data Acceptance { contact: Name, at: Minute, logged: Stamp }

// An incoming handover is logged once we've accepted it, as `received`.
pub type Progress = received | offered | canceled(Stamp) | acknowledged(Acceptance)

pub data Handover { center: Slug, logged: Stamp, progress: Progress }

pub Handover is store.Row {
  version = 2
  fn upgrade(take old: HandoverV1) -> Handover {
    progress: Progress = match old.progress {
      :received => :received
      :offered => :offered
      :canceled(logged) => :canceled(logged)
      :acknowledged(contact, logged) => :acknowledged(Acceptance { contact, at: logged.at, logged })
    }

    Handover { center: old.center, logged: old.logged, progress }
  }
}

// An acknowledgement took effect when it was logged.
type ProgressV1 = received | offered | canceled(Stamp) | acknowledged(contact: Name, logged: Stamp)
data HandoverV1 { center: Slug, logged: Stamp, progress: ProgressV1 }
pub HandoverV1 is store.Row

pub fn Handover.acceptance(self) -> Acceptance? {
  if @progress is :acknowledged(acceptance) { acceptance } else { none }
}
