// Decides whether two pieces whose names could pair really are a pair.
import ./history { Tally }
import ./pieces { Piece }
import ./rules
import ./sorting { SortedIssue, history_of }

// The other half of a pair, and how often the two came together.
pub data Half { piece: Piece, together: Tally }

// Returns those of the `candidates` that usually come with this piece, in the same order.
pub fn other_halves(piece: Piece, candidates: [Piece], past: [SortedIssue]) -> List<Half> {
  claim every other: Piece {
    result.any(half => half.piece == other)
      == (candidates.has(other)
        and rules.come_together(history_of(piece, past), history_of(other, past)))
  }

  sightings = history_of(piece, past)
  halves = candidates.map(other => Half {
    piece: other,
    together: history.togetherness(sightings, history_of(other, past)),
  })

  halves.filter(half => half.together.is_pattern())
}
