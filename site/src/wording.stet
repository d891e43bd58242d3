// The page's numbers and looks, put into words.
import ./motion { Look, Way }

pub table seeming(way: Way) -> Str {
  :still    => "Seems to stand still"
  :forward  => "Seems to go forward"
  :backward => "Seems to go backward"
  :flipping => "Seems to go both ways"
}

// What a camera's meter reads.
pub fn reading(look: Look) -> Text {
  match look {
    :still => "0 markings a second"
    :forward(count) => "+{markings_a_second(count)}"
    :backward(count) => "−{markings_a_second(count)}"
    :flipping => "half a gap each snapshot"
  }
}

pub fn markings_a_second(count: Int) -> Text { "{count.with_noun("marking", "markings")} a second" }

pub fn turns_a_second(count: Int) -> Text { "{count.with_noun("turn", "turns")} a second" }

expect reading(:backward(1)) == "−1 marking a second"
expect reading(:forward(3)) == "+3 markings a second"
