// Finds the pieces whose names vary, such as "Sermon - Hope" and "Sermon - Joy".
import ./history
import ./issues { File, Issue, Past }
import ./pieces { Name, Piece }
import ./sorting { SortedIssue, history_of, sort_into_pieces }

pub type Catalog {
  steady: Set<Piece>,              // the names that aren't loose
  leads: Set<Piece> = Set(),       // the series that formed with their numbers
  bare_leads: Set<Piece> = Set(),  // and those that formed without
  members: Set<Piece> = Set(),     // the names that had a file in a series, in an issue that counts
}

pub fn Catalog.is_loose(self, name: Piece) -> Bool { not @steady.has(name) }

// Returns the series that the file is in, if it's in one.
pub fn Catalog.series_of(self, file: File) -> Name? {
  if not @is_loose(file.piece) { return none }
  if file.lead is some(lead) and @leads.has(lead.piece) { return called_by(lead) }
  if file.bare_lead is some(lead) and @bare_leads.has(lead.piece) { return called_by(lead) }
  none
}

fn called_by(lead: Name) -> Name { Name { piece: lead.piece.as_series(), title: lead.title } }

// A file in a series is still its own name's too.
pub fn Catalog.pieces_of(self, file: File) -> List<Piece> {
  if @series_of(file) is some(name) { [file.piece, name.piece] } else { [file.piece] }
}

// Lists each file that's in a series once more, under that series, so that every rule for pieces
// holds for both the series and the name.
pub fn Catalog.add_series(self, issue: Issue) -> Issue {
  joined = issue.files.filter_map(file => file.renamed(try @series_of(file)))
  Issue { date: issue.date, files: issue.files + joined }
}

fn Catalog.is_series_lead(self, name: Piece) -> Bool { @leads.has(name) or @bare_leads.has(name) }

// Any two names may pair, as may two series, or a series and a name that's in none.
pub fn Catalog.possible_partners(self, piece: Piece) -> List<Piece> {
  var partners = List<Piece>()
  for name in piece.possible_partners() {
    if not (piece.is_series and @members.has(name)) { partners.push(name) }
    if @is_series_lead(name) and not @members.has(piece) { partners.push(name.as_series()) }
  }

  partners
}

// Only these can have a pattern. Most titles come once, and aren't worth following further.
fn frequent_pieces(past: [SortedIssue]) -> List<Piece> {
  var counts = Map<Piece, Int>()
  for issue in past {
    for piece, _ in issue.files { counts.increment(piece) }
  }

  counts.retain((_, count) => count >= history.fewest_for_pattern)
  counts.keys()
}

fn has_rhythm(piece: Piece, past: [SortedIssue]) -> Bool {
  history.rhythm(history_of(piece, past)) is not :occasional
}

fn is_paired(piece: Piece, past: [SortedIssue]) -> Bool {
  piece.possible_partners().any(other => {
    history.togetherness(history_of(piece, past), history_of(other, past)).is_pattern()
  })
}

fn steady_names(evidence: [Issue]) -> Set<Piece> {
  past = evidence.map(issue => sort_into_pieces(issue))
  Set.of(frequent_pieces(past).filter(name => has_rhythm(name, past) or is_paired(name, past)))
}

type Round = with_numbers | without_numbers

// Returns the issue's loose files that are in no series yet, each under its lead.
fn Catalog.candidates(self, issue: Issue, round: Round) -> Issue {
  files = issue.files.filter_map(file => {
    if not @is_loose(file.piece) or @series_of(file) is not none { return none }
    file.renamed(try if round == :with_numbers { file.lead } else { file.bare_lead })
  })

  Issue { date: issue.date, files }
}

fn Catalog.new_series(self, evidence: [Issue], round: Round) -> Set<Piece> {
  past = evidence.map(issue => sort_into_pieces(@candidates(issue, round)))
  free = frequent_pieces(past).filter(lead => @is_loose(lead) and not @is_series_lead(lead))
  Set.of(free.filter(lead => has_rhythm(lead, past)))
}

fn Catalog.names_in_series(self, evidence: [Issue]) -> Set<Piece> {
  Set.of(evidence.flat_map(issue => {
    issue.files.filter_map(file => if @series_of(file) is none { none } else { file.piece })
  }))
}

fn learn(evidence: [Issue]) -> Catalog {
  var catalog = Catalog { steady: steady_names(evidence) }
  catalog.leads = catalog.new_series(evidence, :with_numbers)
  catalog.bare_leads = catalog.new_series(evidence, :without_numbers)
  catalog.members = catalog.names_in_series(evidence)
  catalog
}

// `past` is oldest first.
pub fn find(past: [Past]) -> Catalog { learn(past.filter_map(each => each.evidence())) }
