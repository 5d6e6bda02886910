// A supervisor's ruling that some deadlines count against nobody.
import ./cycle { any_has, Span }
import ./minutes { Minute }
import ./names { Remark, Slug }
import ./position { Stamp }
import ./run { Kind }
import ./special { Special }

// The deadlines that a supervisor asked to excuse. It includes both ends.
pub data Range { bulletin_type: Slug, kind: Kind, due: Minute, last_due: Minute }

pub fn Range.is_for(self, type_id: Str, kind: Kind) -> Bool {
  @bulletin_type == type_id and @kind == kind
}

pub fn Range.has(self, deadline: Minute) -> Bool { @due <= deadline <= @last_due }

pub spec fn Range.includes(self, type_id: Str, kind: Kind, deadline: Int) -> Bool {
  @bulletin_type == type_id and @kind == kind and @due <= deadline <= @last_due
}

// The minute after the last one in the range that has passed.
pub fn Range.end_of_past(self, now: Minute) -> Minute { min(@last_due + 1, now) }

// Where a storm's lapse is saved: in the bulletin that met it late, or in a row of missed
// deadlines. Its time wouldn't identify it, since another deadline may arise for the same minute.
pub type Source = met(number: Int, kind: Kind) | missed(index: Int)

pub data Covered { source: Source, deadlines: Span }

// A special that was called off before its deadline had passed.
pub data Upcoming { desk: Slug, special: Special }

pub data Excuse {
  range: Range,
  reason: Remark,
  logged: Stamp,
  covered: List<Covered>,
  upcoming: Upcoming?,
}

pub data Revocation { reason: Remark, logged: Stamp }

pub fn Excuse.count(self) -> Int {
  @covered.sum(each => each.deadlines.count()) + if @upcoming is none { 0 } else { 1 }
}

pub spec fn is_covered(covered: [Covered], source: Source, deadline: Int) -> Bool {
  any each in covered { each.source == source and each.deadlines.surrounds(deadline) }
}

// The part of one lapse that the excuse with this number covers.
pub data Cover { excuse: Int, deadlines: Span }

// What a storm's excuses cover, apart from those that were revoked.
pub type Coverage { by_source: Map<Source, List<Cover>> = Map() }

pub fn Coverage.new() -> Coverage { Coverage {} }

pub spec fn Coverage.has(self, source: Source, deadline: Int) -> Bool {
  any cover in @of(source) { cover.deadlines.surrounds(deadline) }
}

pub fn Coverage.of(self, source: Source) -> [Cover] { @by_source.get(source) else return [] }

pub fn Coverage.add(edit self, number: Int, excuse: Excuse) {
  claim every source: Source, deadline: Int {
    @has(source, deadline)
      == ((old self).has(source, deadline) or is_covered(excuse.covered, source, deadline))
  }

  for done, each in excuse.covered {
    invariant every source: Source, deadline: Int {
      @has(source, deadline)
        == ((old self).has(source, deadline)
          or is_covered(excuse.covered[..done], source, deadline))
    }

    @by_source.get_or_insert(each.source, [])
      .push(Cover { excuse: number, deadlines: each.deadlines })
  }
}

// Returns the number of the excuse that covers a deadline.
pub fn Coverage.find(self, source: Source, deadline: Minute) -> Int? {
  claim (result is not none) == @has(source, deadline)

  @of(source).first_where(cover => cover.deadlines.surrounds(deadline))?.excuse
}

// Returns the parts of a lapse that no excuse covers.
pub fn Coverage.unexcused(self, source: Source, deadlines: Span) -> List<Span> {
  claim every deadline: Int {
    any_has(result, deadline) == (deadlines.has(deadline) and not @has(source, deadline))
  }

  claim every run in result { run.cycle == deadlines.cycle }

  deadlines.without(@of(source).map(cover => cover.deadlines))
}
