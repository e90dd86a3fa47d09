// Reads through a list of moves on every core, and notes which section of the table each one is in.
// That takes two bytes for each move, where a sorted copy of the list would take eighteen.

part proofs/survey

import parallel
import ./listing { Carrier }
import ./palette { Seen }
import ../input { Move, is_newest, newest_time }

// A move's place in its piece has to fit in a u16.
const max_piece_size = 1 << 16
const min_piece_size = 1 << 12
const min_piece_count = 16

// A section's moves are far apart in the list, so each is fetched this many turns before it's read.
const fetch_ahead = 24

// Section k has the keys below cuts[k] that no earlier one has, and a last section has the rest.
internal spec fn is_in_section(key: Int, cuts: [Int], section: Int) -> Bool {
  0 <= section <= cuts.size
    and (section == 0 or cuts[section - 1] <= key)
    and (section == cuts.size or key < cuts[section])
}

internal spec fn moves_of_section(moves: [Move], cuts: [Int], section: Int) -> List<Move> {
  moves.filter(move => is_in_section(move.number.key, cuts, section))
}

// In a piece's share of `places`, those from starts[k] up to starts[k + 1] are of section k's
// moves.
type Piece { starts: List<u32>, has_old_move: Bool, newest: u64, carriers: List<Carrier> }

spec fn part_of<T: Exact>(items: [T], size: Int, at: Int) -> [T] {
  require size >= 0, at >= 0

  items[min(at * size, items.size)..min((at + 1) * size, items.size)]
}

// Whether places[start..end] says where in `moves` each of the `wanted` ones is.
spec fn lists(places: [u16], start: Int, end: Int, moves: [Move], wanted: [Move]) -> Bool {
  0 <= start <= end <= places.size and end - start == wanted.size and every at in start..end {
    places[at] < moves.size and moves[places[at]] == wanted[at - start]
  }
}

spec fn Piece.describes(self, moves: [Move], places: [u16], cuts: [Int], since: u64) -> Bool {
  opaque
  @has_old_move == moves.any(move => move.time < since)
    and is_newest(@newest, moves, since)
    and moves.all(move => @carriers.has(move.carrier))
    and @starts.size == cuts.size + 3
    and every k in 0..=cuts.size {
      lists(places, @starts[k], @starts[k + 1], moves, moves_of_section(moves, cuts, k))
    }
}

// Each piece's places are in the order of their sections, and then in the order of the list. They
// share one large list, since that memory can be used again for the image.
internal type Survey {
  pub readonly moves: [Move],
  pub readonly cuts: [Int],
  piece_size: Size,
  pieces: List<Piece>,
  places: List<u16>,
  pub readonly since: u64,
}
  claim @piece_size > 0 and @places.size == @moves.size
  claim @pieces.size == @moves.size.ceil_div(@piece_size)
  claim every at, piece in @pieces {
    piece.describes(
      part_of(@moves, @piece_size, at),
      part_of(@places, @piece_size, at),
      @cuts,
      @since,
    )
  }

// `since` is the time of the table's newest move, and a move from before it is an old one.
internal fn Survey.new(moves: [Move], cuts: [Int], since: u64) -> Survey {
  require cuts.size < 1 << 16
  proved require cuts.sorted((a, b) => a < b)
  claim result.moves == moves and result.cuts == cuts and result.since == since

  piece_size = (moves.size / min_piece_count).clamp(min_piece_size, max_piece_size)
  var places = List.filled(moves.size, u16(0))
  bounds =
    List.filled_by(moves.size.ceil_div(piece_size) + 1, at => min(at * piece_size, moves.size))
  pieces = parallel.map_parts(edit places, bounds, (at, edit share) => {
    Piece(moves[bounds[at]..bounds[at + 1]], cuts, since, edit share)
  })

  Survey { moves, cuts, piece_size, pieces, places, since }
}

fn Piece.new(moves: [Move], cuts: [Int], since: u64, edit places: [u16]) -> Piece {
  proved require cuts.sorted((a, b) => a < b), places.size == moves.size
  claim result.describes(moves, places, cuts, since)

  var starts = List.filled(cuts.size + 3, u32(0)), named = Seen(), has_old_move = false
  sections = moves.map(move => u16(cuts.partition_point(cut => cut <= move.number.key)))

  for at, move in moves {
    invariant starts.size == cuts.size + 3 and starts[0] == 0 and starts[1] == 0
    invariant every done in 0..at { named.has(moves[done].carrier) }
    invariant every k in 0..=cuts.size { starts[k + 2] == count_in(sections, at, k) }
    invariant has_old_move == moves[..at].any(done => done.time < since)

    starts[Int(sections[at]) + 2] += 1
    named.add(move.carrier)
    if move.time < since { has_old_move = true }
  }

  // Each start is one place late for now, and is counted up to the next section's.
  for at in 1..starts.size {
    invariant starts.size == cuts.size + 3 and starts[0] == 0
    invariant every k in 1..starts.size {
      starts[k]
        == if k < at or k == 1 {
          start_of(sections, k - 1)
        } else {
          count_in(sections, sections.size, k - 2)
        }
    }

    starts[at] += starts[at - 1]
  }

  for at, section in sections {
    invariant starts.size == cuts.size + 3 and starts[0] == 0
    invariant every k in 0..=cuts.size {
      starts[k + 1] == start_of(sections, k) + count_in(sections, at, k)
    }

    invariant every i in 0..at {
      places.get(place_of(sections, i)) is some(place) and place == i
    }

    prove every i in 0..at { place_of(sections, i) != place_of(sections, at) } by {
      places_differ(sections, i, at)
    }

    places[starts[Int(section) + 1]] = u16(at)
    starts[Int(section) + 1] += 1
  }

  prove every k in 0..=cuts.size {
    lists(places, starts[k], starts[k + 1], moves, moves_of_section(moves, cuts, k))
  } by {
    section_is_listed(moves, cuts, sections, places, k, moves.size)
  }

  Piece { starts, has_old_move, newest: newest_time(moves, since), carriers: named.list() }
}

internal fn Survey.has_old_move(self) -> Bool {
  claim result == @moves.any(move => move.time < @since)

  prove every at, move in @moves {
    move.time >= @since or @pieces[at / @piece_size].has_old_move
  }

  @pieces.any(piece => piece.has_old_move)
}

// Returns the time of a table's newest move once these are folded in.
internal fn Survey.newest(self) -> u64 {
  claim is_newest(result, @moves, @since)

  var newest = @since
  for at, piece in @pieces {
    invariant is_newest(newest, first_parts(@moves, @piece_size, at), @since)

    newest = max(newest, piece.newest)
  }

  newest
}

internal fn Survey.note_carriers(self, edit named: Seen) {
  claim every id in 0..1 << 16 { named.has(id) or not (old named).has(id) }
  claim every move in @moves { named.has(move.carrier) }

  for at, piece in @pieces {
    invariant every move in first_parts(@moves, @piece_size, at) { named.has(move.carrier) }

    named.add_all(piece.carriers)
  }
}

// Returns a section's moves, in the order of the list.
internal fn Survey.moves_in(self, section: Int) -> List<Move> {
  proved require 0 <= section <= @cuts.size
  claim result == moves_of_section(@moves, @cuts, section)

  var places = List<Int>()
  places.reserve_exact(@pieces.sum(piece => Int(piece.starts[section + 1] - piece.starts[section])))
  for at, piece in @pieces {
    spec earlier = moves_of_section(first_parts(@moves, @piece_size, at), @cuts, section)

    spec own = moves_of_section(part_of(@moves, @piece_size, at), @cuts, section)
    share = @places[at * @piece_size..][piece.starts[section]..piece.starts[section + 1]]
    prove share.size == own.size
      and every i, place in share { @moves.get(at * @piece_size + place) == own[i] }
    for done, place in share {
      invariant points_to(places, @moves, earlier + own[..done])

      places.push(at * @piece_size + Int(place))
    }
  }

  List.filled_by(places.size, at => {
    if places.get(at + fetch_ahead) is some(later) { @moves.prefetch(later) }
    @moves[places[at]]
  })
}
