// Chooses what to show. Each match is offered as it's played, so that the others needn't be kept.
import ./form { Performance }
import ./report { Report }
import ./viewing { Choice }

pub type Shortlist {
  pub readonly highlight: Report? = none,
  pub readonly watched: Report? = none,
  pub readonly counts: List<Int> = [],  // of lead changes, in each match so far
}
  claim (@highlight is none) == @counts.is_empty()
  claim if @highlight is some(best) { @counts.all(count => count <= best.lead_changes.size) }

pub fn Shortlist.new() -> Shortlist {
  claim result.counts.is_empty() and result.watched is none

  Shortlist {}
}

// Lead changes come first, and the size of the stampede breaks a tie.
spec fn merit(report: Report) -> (Int, Int) {
  followers = if report.stampede is some(stampede) { stampede.followers.size } else { 0 }
  (report.lead_changes.size, followers)
}

// A tie goes to the bigger stampede, and then to the earlier match.
pub fn Shortlist.offer_as_highlight(edit self, take report: Report) {
  claim @counts == old @counts + [(old report).lead_changes.size]
  claim if old @highlight is some(holder) and merit(old report) <= merit(holder) {
    identical(@highlight, old @highlight)
  } else {
    @highlight is some(best) and identical(best, old report)
  }

  count = report.lead_changes.size
  is_better = match @highlight {
    none => true
    some(best) => count > best.lead_changes.size
      or (count == best.lead_changes.size and report.follower_count() > best.follower_count())
  }

  @counts.push(count)
  if is_better { @highlight = report }
}

pub fn Shortlist.offer_to_watch(edit self, report: Report, choice: Choice, form: [Performance]) {
  // The best and the worst go by the favourite's form, so this match has to be in it already.
  require choice is :number(_) or form.size == report.number
  claim identical(@watched, old @watched)
    or (@watched is some(chosen) and identical(chosen, report))

  if choice.prefers(report.number, @watched?.number, form) { @watched = report }
}
