// A match of the season, with its lead changes and the inquiry's verdict.
import ./inquiry { Stampede }
import ./laws
import ./play { LeadChange, Match }

pub type Report {
  pub readonly number: Int,  // in the season, from 1
  pub readonly game: Match,
  pub readonly lead_changes: List<LeadChange>,
  pub readonly stampede: Stampede?,
}
  claim @lead_changes.size == laws.lead_change_count(@game.frames)
  claim if @stampede is some(found) { inquiry.is_verdict(found, @game.outings, @game.outings.size) }

  // There's an inquiry whenever someone went unprompted, and only such an outing is blamed.
  claim match @stampede {
    some(found) => found.start.decision.followed.is_empty()
    none => @game.outings.all(outing => not outing.decision.followed.is_empty())
  }

pub fn Report.new(number: Int, take game: Match) -> Report {
  claim result.number == number and identical(result.game, old game)

  lead_changes = game.lead_changes()
  Report { number, lead_changes, stampede: inquiry.investigate(game.outings), game }
}

pub fn Report.follower_count(self) -> Int { @stampede?.followers.size else 0 }
