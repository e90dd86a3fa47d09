// Reads through a list of moves on every core, and notes which section of the table each one is in.
// That takes two bytes for each move, where a sorted copy of the list would take eighteen.

import parallel
import ./changes { Move, Refused, newest_time }
import ./format/listing { Carrier }
import ./format/palette { Seen }

// A move's place in its piece has to fit in a u16.
const max_piece_size = 1 << 16
const min_piece_size = 1 << 12
const min_piece_count = 16

// A section's moves are far apart in the list, so each is fetched this many turns before it's read.
const fetch_ahead = 24

// In a piece's share of `places`, those from starts[k] up to starts[k + 1] are of section k's
// moves.
type Piece { starts: List<u32>, newest: u64, carriers: List<Carrier> }

// Each piece's places are in the order of their sections, and then in the order of the list. They
// share one large list, since that memory can be used again for the image.
internal type Survey {
  moves: [Move],
  piece_size: Size,
  pieces: List<Piece>,
  places: List<u16>,
  since: u64,
}

// Section k has the keys below cuts[k] that no earlier one has, and a last section has the rest.
// Refuses the first move that's older than `since`.
internal fn Survey.new(moves: [Move], cuts: [Int], since: u64) -> Survey fails Refused {
  require cuts.size < 1 << 16

  piece_size = (moves.size / min_piece_count).clamp(min_piece_size, max_piece_size)
  var places = List.filled(moves.size, u16(0))
  bounds =
    List.filled_by(moves.size.ceil_div(piece_size) + 1, at => min(at * piece_size, moves.size))
  pieces = parallel.map_parts(edit places, bounds, (at, edit share) => {
    Piece(moves[bounds[at]..bounds[at + 1]], cuts, since, edit share)
  })

  Survey { moves, piece_size, pieces, places, since }
}

fn Piece.new(moves: [Move], cuts: [Int], since: u64, edit places: [u16]) -> Piece fails Refused {
  var starts = List.filled(cuts.size + 3, u32(0)), named = Seen()
  sections = moves.map(move => u16(cuts.partition_point(cut => cut <= move.number.key)))
  for at, move in moves {
    starts[Int(sections[at]) + 2] += 1
    named.add(move.carrier)
  }

  // Each start is one place late for now, and is counted up to the next section's.
  for at in 1..starts.size { starts[at] += starts[at - 1] }
  for at, section in sections {
    places[starts[Int(section) + 1]] = u16(at)
    starts[Int(section) + 1] += 1
  }

  Piece { starts, newest: newest_time(moves, since), carriers: named.list() }
}

// Returns the time of a table's newest move once these are folded in.
internal fn Survey.newest(self) -> u64 { @pieces.map(piece => piece.newest).max() else @since }

internal fn Survey.note_carriers(self, edit named: Seen) {
  for piece in @pieces {
    for carrier in piece.carriers { named.add(carrier) }
  }
}

// Returns a section's moves, in the order of the list.
internal fn Survey.moves_in(self, section: Int) -> List<Move> {
  var places = List<Int>()
  places.reserve_exact(@pieces.sum(piece => Int(piece.starts[section + 1] - piece.starts[section])))
  for at, piece in @pieces {
    for place in @places[at * @piece_size..][piece.starts[section]..piece.starts[section + 1]] {
      places.push(at * @piece_size + Int(place))
    }
  }

  List.filled_by(places.size, at => {
    if places.get(at + fetch_ahead) is some(later) { @moves.prefetch(later) }
    @moves[places[at]]
  })
}
