// Passing a storm to a neighboring center.
import ./names { Name, Slug }
import ./position { Stamp }

pub type Progress = offered | canceled(Stamp) | acknowledged(contact: Name, logged: Stamp)

pub data Handover { center: Slug, offered: Stamp, progress: Progress = :offered }
