// A puzzle's name, which is short enough for a link, as in "3-52817".
import ./levels { Level }
import ./puzzle { Puzzle }

pub const seed_count = 1_000_000

pub type Seed = Int where 0 <= it < seed_count
pub data Ticket { level: Level, seed: Seed }

pub fn Ticket.puzzle(self) -> Puzzle { @level.deal(@seed) }

pub fn Ticket.code(self) -> Text { "{@level.number()}-{@seed}" }

pub fn Ticket.read(code: Str) -> Ticket? {
  (level_text, some(seed_text)) = code.cut('-') else return none
  number = try level_text.to_int()
  level = try Level.all.first_where(level => level.number() == number)
  Ticket { level, seed: try Seed.of(try seed_text.to_int()) }
}

// Whichever puzzle is copied, its link names that same level and seed.
pub proof fn code_reads_back(ticket: Ticket) { claim Ticket.read(ticket.code()) == ticket }

test "a ticket's code reads back" (ticket: Ticket) { expect Ticket.read(ticket.code()) == ticket }

test "a mangled code is refused" {
  expect Ticket.read(each("", "3", "3-", "0-5", "7-5", "3--5", "3-1000000", "a-b")) is none
}
