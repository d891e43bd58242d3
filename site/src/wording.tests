import ./scene { Scene }
import ./sweep

// The page teaches that plus is forward, and minus is backward.
test "every sum adds up, and has a sign just when the picture goes one way" {
  rate = Rate(each(motion.lowest_rate..=motion.highest_rate))
  for markings in 1..=motion.most_markings {
    for speed in 1..=motion.top_speed {
      disc = Disc { markings, speed }
      line = working(disc, rate)
      [passes, "−", gaps, "×", shown_rate, "=", rest, ..] =
        line.split(' ').list() else panic("{line} isn't a sum")
      expect number(passes) == speed * markings and number(shown_rate) == rate
      expect number(passes) - number(gaps) * rate == number(rest)

      way = disc.look(rate).way()
      expect rest.starts_with("+") == (way == :forward)
      expect rest.starts_with("−") == (way == :backward)
      expect line.ends_with(", a tie") == (way == :flipping)
    }
  }
}

fn number(word: Str) -> Int {
  word.replace("−", "-").replace(",", "").to_int() else panic("{word} isn't a number")
}

// Whether the text is one of these with some characters left out, whatever its digits and signs.
fn has_room(text: Str, longest: [Text]) -> Bool {
  wanted = outline(text)
  longest.any(spare => {
    var matched = 0
    for char in outline(spare) {
      if wanted.get(matched) == char { matched += 1 }
    }

    matched == wanted.size
  })
}

fn outline(text: Str) -> List<Char> {
  var chars = List<Char>()
  for char in text.replace("−", "+").chars {
    chars.push(if char.is_digit() { '0' } else { char })
  }

  chars
}

expect not has_room("100 times slower", ["00 times slower"])
expect not has_room("9 times as slow", ["00 times slower"])

test "whatever the lab can write has room in one of its longest forms" {
  rate = Rate(each(motion.lowest_rate..=motion.highest_rate))
  for markings in 1..=motion.most_markings {
    for speed in 1..=motion.top_speed {
      disc = Disc { markings, speed }
      times = sweep.slowdown(Scene { disc, rate_a: rate, rate_b: rate }, none)
      expect has_room(slowdown(times), longest_slowdowns)
      expect has_room(real_speed(speed), longest_speeds)
      expect has_room(journey(disc, rate), longest_journeys)
      expect has_room(working(disc, rate), longest_workings)
      expect has_room(reading(disc.look(rate)), longest_readings)
    }
  }
}
