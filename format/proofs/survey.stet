// Why sorting a piece's places by counting keeps each section's moves, in order.

part of survey

spec fn first_parts(moves: [Move], size: Int, count: Int) -> [Move] {
  require size >= 0, count >= 0

  moves[..min(count * size, moves.size)]
}

spec fn points_to(places: [Int], moves: [Move], wanted: [Move]) -> Bool {
  places.size == wanted.size and every at, place in places { moves.get(place) == wanted[at] }
}

// How many of the first `count` moves are in this section.
spec fn count_in(sections: [u16], count: Int, section: Int) -> Int {
  require count <= sections.size
  claim result >= 0

  if count <= 0 {
    0
  } else {
    count_in(sections, count - 1, section) + Int(sections[count - 1] == section)
  }
}

// How many moves are in the sections before this one.
spec fn start_of(sections: [u16], section: Int) -> Int {
  claim result >= 0

  if section <= 0 {
    0
  } else {
    start_of(sections, section - 1) + count_in(sections, sections.size, section - 1)
  }
}

spec fn place_of(sections: [u16], at: Int) -> Int {
  require 0 <= at < sections.size

  start_of(sections, sections[at]) + count_in(sections, at, sections[at])
}

proof fn places_differ(sections: [u16], i: Int, j: Int) {
  require 0 <= i < j < sections.size
  claim place_of(sections, i) != place_of(sections, j)
}

proof fn section_is_listed(
  moves: [Move],
  cuts: [Int],
  sections: [u16],
  places: [u16],
  section: Int,
  count: Int,
) {
  require sections.size == moves.size, 0 <= count <= moves.size, section >= 0
  require every at, move in moves {
    is_in_section(move.number.key, cuts, section) == (sections[at] == section)
  }

  require every i in 0..sections.size {
    places.get(place_of(sections, i)) is some(place) and place == i
  }

  require start_of(sections, section) <= places.size
  claim lists(
    places,
    start_of(sections, section),
    start_of(sections, section) + count_in(sections, count, section),
    moves,
    moves_of_section(moves[..count], cuts, section),
  )

  if count > 0 {
    section_is_listed(moves, cuts, sections, places, section, count - 1)
  }
}
