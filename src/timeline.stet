// When a roster changes, and so how a ledger can go through time without searching all of the
// roster at every moment.
part of roster

// Returns each moment when anything on the roster starts or ends, in no order.
pub fn Roster.changes(self) -> List<Moment> {
  claim every from: Moment {
    every to: Moment {
      if from <= to and not @is_steady(from, to) {
        any at in result { from < at <= to }
      }
    }
  }

  var moments = @agreements.map(agreement => agreement.starts_at)
  spans = @assignments.map(job => job.span()) + @supplies.map(supply => supply.span())
  for done, span in spans {
    invariant every i in 0..done { has_ends_of(moments, spans[i]) }

    moments.push(span.starts_at)
    if span.ends_at is some(end) { moments.push(end) }
  }

  moments
}

spec fn has_ends_of(moments: [Moment], span: Span) -> Bool {
  moments.has(span.starts_at) and if span.ends_at is some(end) { moments.has(end) } else { true }
}

// ## When a crew can be used again

// Whatever has started or is under way at one of the two moments is so at the other.
pub spec fn Roster.is_steady(self, from: Moment, to: Moment) -> Bool {
  every job in @assignments { is_during(job.span(), from) == is_during(job.span(), to) }
    and every supply in @supplies {
      is_during(supply.span(), from) == is_during(supply.span(), to)
    }
    and every each in @agreements { (each.starts_at <= from) == (each.starts_at <= to) }
}

// So `Ledger.new` has to work out a crew only at each of the roster's changes.
pub proof fn crew_lasts(roster: Roster, crew: [Member], stand: PlaceId, from: Moment, to: Moment) {
  require roster.is_steady(from, to), roster.is_crew(crew, stand, from)
  claim roster.has_agreement(to) == roster.has_agreement(from)
  claim roster.is_crew(crew, stand, to)
}

// ## Which assignments a crew depends on

// It differs from `whole` only in assignments that aren't under way at that moment.
pub spec fn Roster.is_same_at(self, whole: Roster, at: Moment) -> Bool {
  @supplies == whole.supplies
    and @agreements == whole.agreements
    and every job in @assignments { whole.assignments.has(job) }
    and every job in whole.assignments {
      if is_during(job.span(), at) { @assignments.has(job) }
    }
}

// So `Ledger.new` can work out a crew from just the assignments that are under way.
pub proof fn crew_ignores_other_times(
  current: Roster,
  whole: Roster,
  crew: [Member],
  stand: PlaceId,
  at: Moment,
) {
  require current.is_same_at(whole, at), current.is_crew(crew, stand, at)
  claim whole.has_agreement(at) == current.has_agreement(at)
  claim whole.is_crew(crew, stand, at)
}
