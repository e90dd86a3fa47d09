// Reads through a list of moves on every core, and notes which section of the table each one is in.
// That takes two bytes for each move, where a sorted copy of the list would take eighteen.

import parallel
import ./changes { Move, Refused, newest_time }
import ./format/listing { Carrier }
import ./format/palette { Seen }

// A move's place in its piece has to fit in a u16.
const max_piece_size = 1 << 16
const min_piece_size = 1 << 12
const min_piece_count = 16

// A section's moves are far apart in the list, so each is fetched this many turns before it's read.
const fetch_ahead = 24

// The places of section k's moves are places[starts[k]..starts[k + 1]], in the order of the list.
type Piece { places: List<u16>, starts: List<u32>, newest: u64, carriers: List<Carrier> }

internal type Survey { moves: [Move], piece_size: Int, pieces: List<Piece>, since: u64 }

// Section k has the keys below cuts[k] that no earlier one has, and a last section has the rest.
// Refuses the first move that's older than `since`.
internal fn Survey.new(moves: [Move], cuts: [Int], since: u64) -> Survey fails Refused {
  require cuts.size < 1 << 16

  piece_size = (moves.size / min_piece_count).clamp(min_piece_size, max_piece_size)
  pieces = parallel.map(moves.chunks(piece_size).list(), piece => Piece(piece, cuts, since))
  Survey { moves, piece_size, pieces, since }
}

fn Piece.new(moves: [Move], cuts: [Int], since: u64) -> Piece fails Refused {
  var starts = List.filled(cuts.size + 3, u32(0)), named = Seen()
  sections = moves.map(move => u16(cuts.partition_point(cut => cut <= move.number.key)))
  for at, move in moves {
    starts[Int(sections[at]) + 2] += 1
    named.add(move.carrier)
  }

  // Each start is one place late for now, and is counted up to the next section's.
  for at in 1..starts.size { starts[at] += starts[at - 1] }
  var places = List.filled(moves.size, u16(0))
  for at, section in sections {
    places[starts[Int(section) + 1]] = u16(at)
    starts[Int(section) + 1] += 1
  }

  Piece { places, starts, newest: newest_time(moves, since), carriers: named.list() }
}

// Returns the time of a table's newest move once these are folded in.
internal fn Survey.newest(self) -> u64 { @pieces.map(piece => piece.newest).max() else @since }

internal fn Survey.note_carriers(self, edit named: Seen) {
  for piece in @pieces {
    for carrier in piece.carriers { named.add(carrier) }
  }
}

// Returns a section's moves, in the order of the list.
internal fn Survey.moves_in(self, section: Int) -> List<Move> {
  var places = List<Int>()
  places.reserve_exact(@pieces.sum(piece => Int(piece.starts[section + 1] - piece.starts[section])))
  for at, piece in @pieces {
    for place in piece.places[piece.starts[section]..piece.starts[section + 1]] {
      places.push(at * @piece_size + Int(place))
    }
  }

  List.filled_by(places.size, at => {
    if places.get(at + fetch_ahead) is some(later) { @moves.prefetch(later) }
    @moves[places[at]]
  })
}
