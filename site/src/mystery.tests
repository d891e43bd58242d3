import random

// Rules 5 and 6 of README.md in bare numbers, which share no code with the page.
fn model_suspects(disc: Disc, rate_a: Int) -> List<Int> {
  List
    .filled_by(54, index => Int(index) + 7)
    .filter(speed => (speed - disc.speed) * disc.markings % rate_a == 0)
}

fn model_is_sure(markings: Int, suspects: [Int], rate: Int) -> Bool {
  Set.of(suspects.map(speed => speed * markings % rate)).size == suspects.size
}

const model_rates: List<Rate> = [5, 6, 7, 8, 9, 10, 12, 14, 15, 16, 18, 20]

// Every dial that the rules allow for this disc and camera A.
fn model_dials(disc: Disc, rate_a: Rate) -> List<List<Rate>> {
  suspects = model_suspects(disc, rate_a)
  ahead = disc.speed * disc.markings % rate_a
  hop = min(ahead, rate_a - ahead)
  if disc.markings < 2 or disc.speed < 7 or rate_a < 5 { return [] }
  if hop == 0 or 3 * hop > rate_a or not (5 <= suspects.size <= 9) { return [] }
  sure = model_rates.filter(rate => model_is_sure(disc.markings, suspects, rate))
  all_dials.filter(dial => not dial.has(rate_a) and dial.count(rate => sure.has(rate)) == 1)
}

const all_dials = choose(model_rates, 5)

fn choose(rates: [Rate], count: Int) -> List<List<Rate>> {
  if count == 0 { return [[]] }
  first = rates.first() else return []
  choose(rates[1..], count - 1).map(rest => [first] + rest) + choose(rates[1..], count)
}

// Every mystery with so many markings.
pub fn all_with(markings: Markings) -> List<Mystery> {
  var found = List<Mystery>()
  for rate_a in 3..=20 {
    for speed in 1..=60 {
      disc = Disc { markings, speed }
      for dial in model_dials(disc, rate_a) {
        found.push(Mystery.of(disc, rate_a, dial) else panic("the rules allow this mystery"))
      }
    }
  }

  found
}

// README.md's X has the speed 34, and Y has 52.
pub fn example(speed: Speed) -> Mystery {
  Mystery.of(Disc { markings: 4, speed }, 9, [8, 10, 12, 14, 16]) else panic("it's a suspect")
}

test "X and Y have one lineup" {
  shown = example(34).lineup
  expect shown == example(52).lineup
  expect shown.look_a == :forward(1) and shown.sure_rate == 14
  expect shown.suspects == [7, 16, 25, 34, 43, 52]
}

test "every mystery that the rules allow can be made" {
  set_time_limit(120s)
  expect [1, 2, 3, 4, 5, 6].sum(markings => all_with(markings).size) == 125_414
}

test "no other mystery can be made" {
  set_time_limit(120s)
  var rng = random.new(1)
  for _ in 0..20_000 {
    disc = Disc { markings: 1 + rng.below(6), speed: 1 + rng.below(60) }
    rate_a = Rate(3 + rng.below(18))
    dial = all_dials[rng.below(all_dials.size)]
    expect (Mystery.of(disc, rate_a, dial) is not none) == model_dials(disc, rate_a).has(dial)
  }
}

test "a dial is refused if it's short, long, out of order, or has a rate that isn't on the list" {
  dial = each<List<Rate>>(
    [],
    [8, 10, 12, 14],
    [6, 8, 10, 12, 14, 16],
    [10, 8, 12, 14, 16],
    [8, 8, 12, 14, 16],
    [4, 8, 12, 14, 16],
  )

  expect Mystery.of(Disc { markings: 4, speed: 34 }, 9, dial) is none
}

// Each count is within four standard deviations of an equal share.
fn is_even(counts: [Int]) -> Bool {
  share = F64(counts.sum()) / F64(counts.size)
  share >= 30.0 and counts.all(count => (F64(count) - share).abs() < 4.0 * share.sqrt())
}

test "a deal keeps the rules, and favors no suspect and no place on the dial" {
  set_time_limit(120s)
  var rng = random.new(each(1, 2))
  var last: Lineup? = none, places = List.filled(5, 0), by_size = Map<Int, List<Int>>()
  for _ in 0..40_000 {
    dealt = deal(last, edit rng)
    shown = dealt.lineup
    disc = Disc { markings: shown.markings, speed: dealt.speed }
    suspects = model_suspects(disc, shown.rate_a)
    expect shown.suspects == suspects and model_dials(disc, shown.rate_a).has(shown.dial)
    expect model_is_sure(shown.markings, suspects, shown.sure_rate)
    if last is some(before) {
      expect (before.markings, before.rate_a, before.suspects)
        != (shown.markings, shown.rate_a, shown.suspects)
    }

    places[shown.dial.find(shown.sure_rate) else panic("it's on the dial")] += 1
    edit counts = by_size.get_or_insert(suspects.size, List.filled(suspects.size, 0))
    counts[suspects.find(dealt.speed) else panic("it's a suspect")] += 1
    last = shown
  }

  expect is_even(places) and by_size.size == 5
  for _, counts in by_size { expect is_even(counts) }
}
