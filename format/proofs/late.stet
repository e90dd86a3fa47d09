// Why the late moves of each section are those of the whole list.

part of late

// Whether `late` has each of the late moves, and no other.
spec fn are_the_late(late: [Move], base: Image, moves: [Move]) -> Bool {
  (every move in late { wins(move, moves) and rules.is_in_doubt(base, move) })
    and every at, move in moves { late.has(move) or not rules.is_late_at(base, moves, at) }
}

proof fn sections_join(sections: [List<Move>], base: Image, moves: [Move], cuts: [Int]) {
  require sections.size == cuts.size + 1
  require every at, section in sections {
    are_the_late(section, base, survey.moves_of_section(moves, cuts, at))
  }

  claim are_the_late(sections.flat_map(section => section), base, moves)

  prove every at, move in moves {
    if rules.is_late_at(base, moves, at) { sections.any(section => section.has(move)) }
  } by {
    wins_in_section(move, moves, cuts, section_of(move.number.key, cuts))
  }
}

spec fn section_of(key: Int, cuts: [Int]) -> Int {
  claim survey.is_in_section(key, cuts, result)

  cuts.find_where(cut => key < cut) else cuts.size
}

proof fn wins_in_section(move: Move, moves: [Move], cuts: [Int], section: Int) {
  spec own = survey.moves_of_section(moves, cuts, section)
  claim wins(move, own)
    == (survey.is_in_section(move.number.key, cuts, section) and wins(move, moves))

  input.winner_is_latest(move, own)
  if survey.is_in_section(move.number.key, cuts, section) {
    input.others_dont_matter(
      moves,
      move.number.key,
      other => survey.is_in_section(other.number.key, cuts, section),
    )
  }
}
