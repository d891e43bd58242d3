// A mystery's name in a link, as in "pnrhjhcw". It holds the mystery itself and not a seed, so each
// one has a code, and the deal is free to change. The codes can't change (mystery_code.tests).
import ./lineup { dial_rates }
import ./motion { Disc, Markings, Rate, Speed }
import ./mystery { Mystery }

// With no digits or vowels, a code can't spell a number even by chance.
const letters = "bcdfghjklmnpqrstvwxz"
const code_size = 8

// Multiplying by `scrambler` modulo this prime hides the speed from a glance, and `unscrambler`
// undoes it. They leave no two codes one wrong letter, or one swap of neighbors, apart.
const prime = 25_599_999_977
const scrambler = 1_376_381_912
const unscrambler = 163_878_143

// A mystery's number has four places: the markings, camera A's rate, the speed and the dial, which
// takes one bit for each rate that could be on it.
const rate_room = 21
const speed_room = 61
const dial_room = 4096

pub fn write(named: Mystery) -> Text {
  shown = named.lineup
  var number = (shown.markings * rate_room + shown.rate_a) * speed_room + named.speed
  for rate in dial_rates {
    number = 2 * number + if shown.dial.has(rate) { 1 } else { 0 }
  }

  var rest = number * scrambler % prime, code = ""
  for _ in 0..code_size {
    code.push(letters[rest % letters.size])
    rest /= letters.size
  }

  code
}

// Returns none for any text that `write` doesn't write.
pub fn read(code: Str) -> Mystery? {
  if code.size != code_size { return none }
  var scrambled = 0
  for letter in reverse code.bytes {
    scrambled = scrambled * letters.size + try letters.bytes.find(letter)
  }

  if scrambled >= prime { return none }
  number = scrambled * unscrambler % prime
  var dial = List<Rate>()
  for place, rate in dial_rates {
    if (number >> (dial_rates.size - 1 - place)) % 2 == 1 { dial.push(rate) }
  }

  speed = try Speed.of(number / dial_room % speed_room)
  rate_a = try Rate.of(number / dial_room / speed_room % rate_room)
  markings = try Markings.of(number / dial_room / speed_room / rate_room)
  Mystery.of(Disc { markings, speed }, rate_a, dial)
}
