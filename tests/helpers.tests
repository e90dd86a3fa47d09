import crc
import porting { Assignment, Carrier, Move, Number, Table }

pub fn block(first: Str, last: Str, carrier: Carrier) -> Assignment {
  Assignment { first: Number.parse(first), last: Number.parse(last), carrier }
}

pub fn move(digits: Str, carrier: Carrier, time: u64) -> Move {
  Move { number: Number.parse(digits), carrier, time }
}

pub fn ask(table: Table, digits: Str) -> Carrier? { table.lookup(Number.parse(digits)) }

pub fn with_checksum_mended(take bytes: List<u8>) -> List<u8> {
  bytes.store_le32(4, crc.crc32c(0, bytes[8..]))
  bytes
}

// The table that the tests of old moves and of the time limit start from.
pub fn first_blocks() -> List<Assignment> { [block("07700900000", "07700900999", 1)] }

pub fn first_moves() -> List<Move> {
  [move("07700900123", 2, time: 100), move("07700900456", 3, time: 200)]
}

pub fn first_table() -> Table { porting.build(first_blocks(), first_moves()) }
