// Bulletins that were issued, and deadlines that never got one.
import ./cycle { Span }
import ./minutes { Minute }
import ./names { Remark, Slug }
import ./position { Stamp }

// What a forecaster reports.
pub data Issue {
  bulletin_type: Slug,
  issued_at: Minute,
  number: Int? = none,  // the number that they gave it, if they want that checked
  logged: Stamp,
}

pub data Bulletin {
  bulletin_type: Slug,
  desk: Slug,
  issued_at: Minute,
  met: Minute?,  // the deadline that it met, on time or late
  logged: Stamp,
}

// A correction goes out under the number of the bulletin that it corrects.
pub data Correction { reason: Remark, logged: Stamp }

pub data Missed { bulletin_type: Slug, desk: Slug, deadlines: Span }
