// A link that has been sent has to go on opening the same puzzle. These tests record what links
// open today, so if one fails, don't update it: undo the change, or make it a new level.
import codec
import sha256

// The markings, the two rates, the choices and the answer.
fn opens(code: Str) -> Text {
  puzzle = (Ticket.read(code) else panic("{code} no longer opens a puzzle")).puzzle()
  scene = puzzle.scene
  choices = puzzle.choices.map(speed => "{speed}").join(" ")
  "×{scene.disc.markings} at {scene.rate_a} and {scene.rate_b}: {puzzle.answer()} of {choices}"
}

test opens {
  "1-0"      => "×1 at 7 and 10: 12 of 12 22 26"
  "1-8"      => "×1 at 8 and 10: 22 of 12 14 22"
  "1-999999" => "×1 at 6 and 7: 29 of 11 22 29"
  "2-0"      => "×2 at 14 and 18: 36 of 8 15 27 36"
  "2-8"      => "×2 at 14 and 16: 34 of 10 20 26 34"
  "2-999999" => "×2 at 10 and 18: 36 of 21 26 27 36"
  "3-0"      => "×3 at 15 and 18: 19 of 19 24 25 29"
  "3-8"      => "×3 at 9 and 10: 14 of 8 14 24 34"
  "3-999999" => "×3 at 10 and 18: 19 of 9 13 19 31"
  "4-0"      => "×4 at 11 and 12: 9 of 9 15 31 33 39"
  "4-8"      => "×4 at 12 and 13: 32 of 19 20 26 32 38"
  "4-999999" => "×5 at 7 and 9: 31 of 10 22 24 31 40"
  "5-0"      => "×6 at 13 and 14: 31 of 10 17 18 24 31 38"
  "5-8"      => "×6 at 11 and 14: 16 of 9 16 23 27 30 38"
  "5-999999" => "×6 at 11 and 14: 24 of 10 13 17 24 35 38"
  "6-0"      => "×4 at 9 and 10: 23 of 8 14 23 33 38"
  "6-8"      => "×2 at 12 and 15: 20 of 8 20 26 35 38"
  "6-999999" => "×2 at 9 and 14: 14 of 7 14 21 32 35"
}

// A hash of what 5,000 links to a level open. They take in every scene that the level can deal, so
// this notices a change that touches just one of them.
fn fingerprint(level: Int) -> Text {
  puzzles = List.filled_by(5000, index => opens("{level}-{index * 199}"))
  codec.hex(sha256.sha256(puzzles.join("\n"))[..8])
}

test fingerprint {
  1 => "b1d78124a18e4d3c"
  2 => "b6d916f024e45e0b"
  3 => "a494591f906b97e0"
  4 => "f9af65ebc31ea251"
  5 => "4f51766bc22aa1eb"
  6 => "7b1c8c749a8ee63d"
}

test "every level has its links recorded above" { expect Level.all.size == 6 }
