// Finds the Samoan halves of pairs that are still copies of the English.
import ./history
import ./pieces { Piece }
import ./series { Catalog }
import ./sorting { SortedIssue, history_of }

// Returns the other half of each pair of which this piece is the Samoan half.
pub fn english_halves(piece: Piece, past: [SortedIssue], catalog: Catalog) -> List<Piece> {
  sightings = history_of(piece, past)
  catalog.possible_partners(piece).filter(other => {
    piece.is_samoan_beside(other)
      and history.togetherness(sightings, history_of(other, past)).is_pattern()
  })
}
