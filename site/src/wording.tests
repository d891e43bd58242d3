// The page teaches that plus is forward, and minus is backward.
test "every sum adds up, and has a sign just when the picture goes one way" {
  rate = Rate(each(motion.lowest_rate..=motion.highest_rate))
  for markings in 1..=motion.most_markings {
    for speed in 1..=motion.top_speed {
      disc = Disc { markings, speed }
      line = working(disc, rate)
      [passes, "−", gaps, "×", shown_rate, "=", rest, ..] =
        line.split(' ').list() else panic("{line} isn't a sum")
      expect number(passes) == speed * markings and number(shown_rate) == rate
      expect number(passes) - number(gaps) * rate == number(rest)

      way = disc.look(rate).way()
      expect rest.starts_with("+") == (way == :forward)
      expect rest.starts_with("−") == (way == :backward)
      expect line.ends_with(", a tie") == (way == :flipping)
    }
  }
}

fn number(word: Str) -> Int {
  word.replace("−", "-").replace(",", "").to_int() else panic("{word} isn't a number")
}
