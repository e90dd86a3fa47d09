// Times a month in the life of one country's table: a build, and then 30 days that each fold in
// their changes, open the fresh image and look up numbers that arrive as text.
//
// Only the package's calls are timed. It also prints a total of the answers and the last image's
// checksum, so that two versions of the package can be compared.

import crc
import porting { Carrier, Number, Table }
import ./nation { Nation }
import ./stopwatch { Stopwatch }

const block_count = 200_000
const move_count = 20_000_000
const day_count = 30
const blocks_in_a_day = 20
const moves_in_a_day = 100_000
const lookups_in_a_day = 2_000_000
const batch_size = 1000

fn print_totals(watch: Stopwatch) {
  var total = 0s
  for name in watch.names() {
    Console.print("{name.pad_end(12)} {watch.total(name).ms()} ms")
    total += watch.total(name)
  }

  Console.print("{"in all".pad_end(12)} {total.ms()} ms")
}

fn score(answer: Carrier?) -> Int {
  if answer is some(carrier) { Int(carrier) + 1 } else { 0 }
}

fn ask_one_at_a_time(table: Table, texts: [Text]) -> Int {
  texts.sum(text => score(table.lookup(Number.parse(text))))
}

fn ask_in_batches(table: Table, texts: [Text]) -> Int {
  var total = 0
  for batch in texts.chunks(batch_size) {
    total += table.lookup_all(batch.map(text => Number.parse(text))).sum(answer => score(answer))
  }

  total
}

fn first_table(edit nation: Nation, edit watch: Stopwatch) -> Table {
  blocks = nation.new_blocks(block_count)
  moves = nation.moves(move_count)
  watch.time("build", () => porting.build(blocks, moves))
}

fn main() {
  var nation = Nation(), watch = Stopwatch(), total = 0
  var table = first_table(edit nation, edit watch)
  for _ in 0..day_count {
    blocks = nation.new_blocks(blocks_in_a_day)
    moves = nation.moves(moves_in_a_day)
    table = watch.time("fold", () => table.fold(blocks, moves))
    table = watch.time("open", () => porting.open(table.bytes()))

    texts = nation.questions(lookups_in_a_day)
    total += watch.time("lookup", () => ask_one_at_a_time(table, texts[..texts.size / 2]))
    total += watch.time("lookup_all", () => ask_in_batches(table, texts[texts.size / 2..]))
  }

  print_totals(watch)
  image = table.bytes()
  Console.print("{image.size.with_commas()} bytes, CRC {crc.crc32(0, image)}, answers {total}")
}
