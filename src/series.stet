// Finds the pieces whose names vary, such as "Sermon - Hope" and "Sermon - Joy". Any other piece is
// a plain one, and every file is in one of those, whether or not it's in a series too.
import ./history
import ./issues { File, Issue, Past }
import ./pairs
import ./pieces { Label, Piece }
import ./rules
import ./sorting { SortedIssue, history_of, sort_into_pieces }

pub type Catalog {
  steady: Set<Piece>,  // the plain pieces that are weekly or monthly, and so aren't loose
  paired: Set<Piece>,  // those that are half of a pair with another plain piece
  leads: Set<Piece> = Set(),  // the series that formed with their numbers
  bare_leads: Set<Piece> = Set(),  // and those that formed without
  members: Set<Piece> = Set(),  // the pieces with a file in a series, in an issue that counts
}

pub fn Catalog.is_loose(self, piece: Piece) -> Bool { not @steady.has(piece) }

pub fn Catalog.is_paired(self, piece: Piece) -> Bool { @paired.has(piece) }

pub fn Catalog.has_been_in_series(self, piece: Piece) -> Bool { @members.has(piece) }

// Returns the series that the file is in, if it's in one.
pub fn Catalog.series_of(self, file: File) -> Label? {
  claim if result is some(label) { @is_loose(file.piece()) and label.piece.is_series }

  if not @is_loose(file.piece()) { return none }
  if file.parsed.lead is some(lead) and @leads.has(lead.piece) { return called_by(lead) }
  if file.parsed.bare_lead is some(lead) and @bare_leads.has(lead.piece) { return called_by(lead) }
  none
}

fn called_by(lead: Label) -> Label {
  Label { piece: lead.piece.as_series(), spelling: lead.spelling }
}

// A file in a series is still its plain piece's too.
pub fn Catalog.pieces_of(self, file: File) -> List<Piece> {
  claim every piece: Piece {
    result.has(piece) == (piece == file.piece() or piece == @series_of(file)?.piece)
  }

  if @series_of(file) is some(label) { [file.piece(), label.piece] } else { [file.piece()] }
}

pub proof fn equal_catalogs_agree(one: Catalog, other: Catalog) {
  require one == other

  claim every file: File { one.pieces_of(file) == other.pieces_of(file) }
}

// Lists each file that's in a series once more, under that series, so that every rule for pieces
// holds for both the series and the plain piece.
pub fn Catalog.add_series(self, issue: Issue) -> Issue {
  claim result.date == issue.date

  // No plain piece loses a file, or gains one.
  claim every piece: Piece {
    if not piece.is_series { result.files_of(piece) == issue.files_of(piece) }
  }

  // A series gets every file that's in it, and no other.
  claim every file in issue.files {
    result.files.has(file)
      and if @series_of(file) is some(label) { result.files.has(file.filed_under(label)) }
  }

  claim every added in result.files {
    any file in issue.files {
      added == file or (@series_of(file) is some(label) and added == file.filed_under(label))
    }
  }

  joined = issue.files.filter_map(file => file.filed_under(try @series_of(file)))
  Issue { date: issue.date, files: issue.files + joined }
}

pub fn Catalog.add_series_to_all(self, all: [Issue]) -> List<Issue> {
  claim result.size == all.size and every at, issue in all { result[at] == @add_series(issue) }

  all.map(issue => @add_series(issue))
}

fn Catalog.is_series_lead(self, piece: Piece) -> Bool {
  @leads.has(piece) or @bare_leads.has(piece)
}

// Any two plain pieces may pair, as may two series, or a series and a piece that's in none.
pub fn Catalog.possible_partners(self, piece: Piece) -> List<Piece> {
  claim every plain in piece.possible_partners() {
    if not piece.is_series { result.has(plain) }
  }

  claim every other in result {
    any plain in piece.possible_partners() { other == plain or other == plain.as_series() }
  }

  var partners = List<Piece>()
  for plain in piece.possible_partners() {
    if not (piece.is_series and @members.has(plain)) { partners.push(plain) }
    if @is_series_lead(plain) and not @members.has(piece) { partners.push(plain.as_series()) }
  }

  partners
}

spec fn is_half_of_pair(piece: Piece, past: [SortedIssue]) -> Bool {
  any other in piece.possible_partners() {
    rules.come_together(history_of(piece, past), history_of(other, past))
  }
}

spec fn has_pattern(piece: Piece, past: [SortedIssue]) -> Bool {
  rules.is_weekly_or_monthly(history_of(piece, past)) or is_half_of_pair(piece, past)
}

proof fn a_pattern_takes_three(piece: Piece, past: [SortedIssue]) {
  claim if has_pattern(piece, past) { past.count(issue => issue.files.has(piece)) >= 3 }

  spec sightings = history_of(piece, past)
  rules.a_rhythm_takes_three(sightings)
  prove every other in piece.possible_partners() {
    if rules.come_together(sightings, history_of(other, past)) { rules.times_there(sightings) >= 3 }
  } by {
    rules.a_pair_takes_three(sightings, history_of(other, past))
  }

  prove rules.times_there(sightings) <= past.count(issue => issue.files.has(piece))
}

// Most titles come once, and aren't worth following further.
fn frequent_pieces(past: [SortedIssue]) -> List<Piece> {
  claim every piece: Piece {
    if has_pattern(piece, past) { result.has(piece) }
  } by {
    a_pattern_takes_three(piece, past)
  }

  var counts = Map<Piece, Int>()
  for at, issue in past {
    invariant every piece: Piece {
      (counts.get(piece) else 0) == past[..at].count(done => done.files.has(piece))
    }

    for piece, _ in issue.files { counts.increment(piece) }
  }

  counts.retain((_, count) => count >= history.fewest_for_pattern)
  counts.keys()
}

fn has_rhythm(piece: Piece, past: [SortedIssue]) -> Bool {
  claim result == rules.is_weekly_or_monthly(history_of(piece, past))

  history.rhythm(history_of(piece, past)) is not :occasional
}

fn is_paired(piece: Piece, past: [SortedIssue]) -> Bool {
  claim result == is_half_of_pair(piece, past)

  not pairs.other_halves(piece, piece.possible_partners(), past).is_empty()
}

fn Catalog.without_series(past: [SortedIssue]) -> Catalog {
  claim every lead: Piece { not result.is_series_lead(lead) }
  claim every piece: Piece {
    result.is_loose(piece) != rules.is_weekly_or_monthly(history_of(piece, past))
  }

  claim every piece: Piece { result.is_paired(piece) == is_half_of_pair(piece, past) }

  frequent = frequent_pieces(past)
  Catalog {
    steady: Set.of(frequent.filter(piece => has_rhythm(piece, past))),
    paired: Set.of(frequent.filter(piece => is_paired(piece, past))),
  }
}

type Round = with_numbers | without_numbers

// A loose file that's in no series yet is tried under its lead.
fn Catalog.trial_lead(self, file: File, round: Round) -> Label? {
  if not @is_loose(file.piece()) or @series_of(file) is not none { return none }
  if round == :with_numbers { file.parsed.lead } else { file.parsed.bare_lead }
}

spec fn Catalog.has_come(self, lead: Piece, issue: Issue, round: Round) -> Bool {
  any file in issue.files {
    @trial_lead(file, round)?.piece == lead and file.contents is not :blank
  }
}

fn Catalog.candidates(self, issue: Issue, round: Round) -> SortedIssue {
  claim result.date == issue.date
  claim every lead: Piece {
    rules.is_there(result.holding(lead)) == @has_come(lead, issue, round)
  }

  files = issue.files.filter_map(file => file.filed_under(try @trial_lead(file, round)))
  sort_into_pieces(Issue { date: issue.date, files })
}

fn Catalog.is_free(self, lead: Piece) -> Bool { @is_loose(lead) and not @is_series_lead(lead) }

fn Catalog.new_series(self, evidence: [Issue], round: Round) -> Set<Piece> {
  spec tried = evidence.map(issue => @candidates(issue, round))
  claim every lead: Piece {
    result.has(lead) == (@is_free(lead) and rules.is_weekly_or_monthly(history_of(lead, tried)))
  }

  claim every lead: Piece {
    if @is_free(lead)
        and evidence.size >= 3
        and every issue in evidence { @has_come(lead, issue, round) } {
      result.has(lead)
    }
  }

  past = evidence.map(issue => @candidates(issue, round))
  prove every lead: Piece {
    if evidence.size >= 3 and every issue in evidence { @has_come(lead, issue, round) } {
      history_of(lead, past).all(then => rules.is_there(then.holding))
        and rules.is_weekly(history_of(lead, past))
    }
  }

  Set.of(frequent_pieces(past).filter(lead => @is_free(lead) and has_rhythm(lead, past)))
}

fn Catalog.members_in(self, evidence: [Issue]) -> Set<Piece> {
  Set.of(evidence.flat_map(issue => {
    issue.files.filter_map(file => if @series_of(file) is none { none } else { file.piece() })
  }))
}

// Some loose file of the issue has this lead, and has something in it.
spec fn Catalog.has_titled(self, lead: Piece, issue: Issue) -> Bool {
  any file in issue.files {
    @is_loose(file.piece()) and file.parsed.lead?.piece == lead and file.contents is not :blank
  }
}

// The same once numbers are dropped, of a file that's in no series with them.
spec fn Catalog.has_numbered(self, lead: Piece, issue: Issue) -> Bool {
  any file in issue.files {
    @is_loose(file.piece())
      and not (file.parsed.lead is some(own) and @leads.has(own.piece))
      and file.parsed.bare_lead?.piece == lead
      and file.contents is not :blank
  }
}

fn learn(evidence: [Issue]) -> Catalog {
  spec past = evidence.map(issue => sort_into_pieces(issue))
  claim every piece: Piece { result.is_paired(piece) == is_half_of_pair(piece, past) }

  // Only a piece's own history can keep it out of a series.
  claim every piece: Piece {
    result.is_loose(piece) != rules.is_weekly_or_monthly(history_of(piece, past))
  }

  // No series takes the name of another, or of a piece that isn't loose.
  claim every lead: Piece {
    if result.is_series_lead(lead) {
      result.is_loose(lead) and result.leads.has(lead) != result.bare_leads.has(lead)
    }
  }

  // Otherwise, what has come in every issue under a new title or number is a series.
  claim every lead: Piece {
    if evidence.size >= 3
        and result.is_loose(lead)
        and ((every issue in evidence { result.has_titled(lead, issue) })
          or every issue in evidence { result.has_numbered(lead, issue) }) {
      result.is_series_lead(lead)
    }
  }

  var catalog = Catalog.without_series(evidence.map(issue => sort_into_pieces(issue)))
  spec first = catalog
  catalog.leads = catalog.new_series(evidence, :with_numbers)
  spec second = catalog
  catalog.bare_leads = catalog.new_series(evidence, :without_numbers)
  catalog.members = catalog.members_in(evidence)
  prove every lead: Piece {
    every issue in evidence {
      (if catalog.has_titled(lead, issue) { first.has_come(lead, issue, :with_numbers) })
        and if catalog.has_numbered(lead, issue) { second.has_come(lead, issue, :without_numbers) }
    }
  }

  catalog
}

// `past` is oldest first.
pub fn find(past: [Past]) -> Catalog { learn(past.filter_map(each => each.evidence())) }

// Whatever is in a folder that doesn't count, it never changes what's a series.
pub proof fn only_evidence_makes_series(before: [Past], gap: Past, after: [Past]) {
  require not gap.is_readable()
  require before.size + 1 + after.size <= Size.max_items()

  claim identical(find(before + [gap] + after), find(before + after))

  prove (before + [gap] + after).filter_map(each => each.evidence())
    == (before + after).filter_map(each => each.evidence())
}
