import test_tabs { BrowserTab, css }
import ./helpers {
  accuse, answer_field, code_of_x, code_of_y, crosses, degrees, is_fresh, link_code, meters,
  mystery_practice, mystery_x, mystery_y, open_detective, open_filmed, open_kept, refusal, suspects,
  tally, x_filmed_twice,
}

with test_tabs

// The replay's two speeds, and camera B's rate.
fn replayed(tab: BrowserTab) -> List<Text> {
  tab.texts(css(".replay .camera-b figcaption b")) + tab.texts(css(".monitor.camera-b .rate b"))
}

fn answered(address: Str, rates: [Int], guess: Int) -> BrowserTab {
  tab = open_filmed(address, rates)
  accuse(tab, "{guess}")
  tab
}

test "a refused answer costs nothing, and the sure rate proves X" {
  tab = open_filmed(mystery_x, [14])
  expect meters(tab)[1] == "−4 markings a second" and not tab.is_visible(refusal)
  for typed in ["", "6", "61", "3.5", "abc"] {
    accuse(tab, typed)
    expect tab.is_visible(refusal)
      and tab.count(css(".verdict")) == 0
      and tab.is_enabled("Film at 8")
  }

  accuse(tab, "34")
  expect tab.texts(css(".verdict")) == ["Proved: it's 34. No other suspect fits your evidence."]
  expect tab.texts(css(".sure"))
    == ["The sure rate is 14: every suspect looks different at it. Camera B shows your film at 14."]
  expect replayed(tab) == ["Real speed 34", "If it were 7", "14"]
  expect tab.is_visible("34 turns a second") and not tab.is_visible(refusal)
}

test "she can prove a suspect that she has crossed out, and type it with a leading zero" {
  tab = open_kept(code_of_x)
  for step in ["Cross out 34", "Film at 14"] { tab.click(step) }
  accuse(tab, "034")
  expect tab.is_visible("Proved: it's 34.") and tally(tab) == ["1", "1"]
  expect crosses(tab) == ["34"]
}

test "a rate that isn't sure can prove it, and so can two films together" {
  (address, rates, speed, rate_b) =
    each<(Text, List<Int>, Int, Int)>((mystery_x, [16], 34, 16), (mystery_y, [8, 10], 52, 8))
  tab = open_filmed(address, rates)
  expect meters(tab)[1]
    == if speed == 34 { "half a gap each snapshot" } else { "−2 markings a second" }
  accuse(tab, "{speed}")
  expect tab.texts(css(".verdict"))
    == ["Proved: it's {speed}. No other suspect fits your evidence."]
  expect replayed(tab) == ["Real speed {speed}", "If it were 7", "{rate_b}"]
  expect tab.has_text(css(".sure"), "The sure rate is 14:")
  expect tab.has_text(css(".sure"), "Camera B shows your film at {rate_b}.")
}

test "a lucky answer names the others that fit" {
  (rates, others, rival) =
    each<(List<Int>, Text, Int)>(([8], "16 and 52 fit", 16), ([], "7, 16, 25, 43 and 52 fit", 7))

  tab = answered(mystery_x, rates, 34)
  expect tab.texts(css(".verdict")) == ["Lucky: it's 34. But {others} your evidence too."]
  expect replayed(tab) == ["Real speed 34", "If it were {rival}", "14"]
  expect tab.has_text(css(".sure"), "You didn't film at 14, but camera B now shows it.")
}

test "the note on the rings says that its number is a speed" {
  tab = answered(mystery_x, [8], 34)
  expect tab.texts(css(".side .note"))
    == ["The rings on the screens show where the markings would be at 16 turns a second."]
}

test "a wrong answer gets the first evidence against it" {
  (guess, against, rate_b) = each(
    (25, "Your film at 8 rules out", 8),
    (35, "Camera A rules out", 12),
    (16, "Nothing that you saw rules out", 14),
  )

  tab = answered(mystery_x, [12, 8], guess)
  expect tab.texts(css(".verdict")) == ["Wrong: it was 34. {against} your {guess}."]
  expect replayed(tab) == ["Real speed 34", "If it were {guess}", "{rate_b}"]
  expect tab.has_text(css(".sure"), "You didn't film at 14") == (rate_b == 14)
}

test "an answer ends the filming, and leaves the readings and the suspects listed" {
  tab = answered(mystery_x, [12], 25)
  expect [8, 10, 12, 14, 16].all(rate => tab.is_disabled("Film at {rate}"))
  expect tab.count(css("form")) == 0 and tab.count(css(".clues li")) == 2
  expect suspects(tab) == [7, 16, 25, 34, 43, 52]
  expect tab.texts(css(".suspect.right b")) == ["34"]
    and tab.texts(css(".suspect.wrong b")) == ["25"]
}

// At 8, the real disc stands still, and 25 turns of four markings go half a gap.
test "the rings follow the rival, and Watch the replay starts it afresh" {
  tab = answered(mystery_x, [12, 8], 25)
  expect degrees(tab, ".camera-a .filmstrip > :nth-child(2) .rings") == 10.0
  expect degrees(tab, ".camera-b .filmstrip > :nth-child(2) .rings") == 45.0
  expect degrees(tab, ".camera-b .filmstrip > :nth-child(2) .pattern") == 0.0
  tab.type("Moment in the replay", "500000")
  tab.click("Watch the replay")
  expect tab.value("Moment in the replay") == "0" and tab.is_visible("Stop replay")
}

test "the map runs from 7 to 60, and labels the suspects and her answer" {
  tab = answered(mystery_x, [12, 8], 35)
  expect tab.texts(css(".fitting")) == [
    "Camera A fits 7, 16, 25, 34, 43, 52",
    "Camera B fits 7, 10, 13, 16, 19, 22, 25, 28, 31, 34, 37, 40, 43, 46, 49, 52, 55, 58",
  ]
  expect tab.count(css("g.camera-a .bar")) == 54 and tab.count(css(".both")) == 6
  expect tab.texts(css(".labels text")) == ["7", "16", "25", "34", "35", "43", "52"]
  expect tab.attribute(css(".labels text", text: "7"), "x") == "0.93%"
  expect tab.attribute(css(".both:nth-of-type(2)"), "x") == "16.67%"
}

test "the labels of neighboring speeds don't overlap on the map" {
  set_time_limit(120s)
  tab = answered(mystery_x, [], 35)
  for width in [320, 660, 1060] {
    tab.resize(width, 800)
    [_, _, _, suspect, hers, ..] = tab.bounding_boxes(css(".labels text")) else panic("too few")
    expect suspect.x + suspect.width <= hers.x or (hers.y - suspect.y).abs() > 10.0
  }
}

test "Next mystery starts afresh with another, and the link is forgotten" {
  tab = open_filmed(mystery_x, [8])
  tab.click("Cross out 7")
  tab.reload()
  expect suspects(tab) == [7, 16, 25, 34, 43, 52] and tab.count(css(".clues li")) == 1
  tab.click("Cross out 7")
  tab.type(answer_field, "34")
  tab.press("enter")
  expect tab.address() == "/" and tab.is_focused(css(".side"))
  tab.click("Next mystery")
  expect tab.count(css(".verdict, .rings, .crossed, .replay, .camera-b .pattern")) == 0
  expect tab.value(answer_field) == "" and tab.has_text(css(".side"), "2 films")
  expect not tab.is_visible(mystery_practice)
  tab.click("Copy link")
  expect not (tab.copied() else mystery_x).ends_with(mystery_x)
}

test "an answer that was refused isn't left on the mystery that another tab brings" {
  (one, other) = (open_kept(code_of_x), open_detective())
  accuse(one, "99")
  other.click("Film at 14")
  expect one.value(answer_field) == "99" and one.is_visible(refusal)
  accuse(other, "34")
  expect is_fresh(one) and link_code(one) != code_of_x
  expect one.value(answer_field) == "" and not one.is_visible(refusal)
  expect tally(one) == ["1", "1"] and tally(other) == ["1", "1"]
}

test "her typing and its message last just as long as their mystery, however she hears of a change" {
  set_time_limit(120s)
  tab = open_kept(code_of_x)
  accuse(tab, "99")
  tab.type(answer_field, "3")
  notes = each<Text?>(x_filmed_twice, "[", x_filmed_twice.replace(code_of_x, code_of_y), none)
  (before, after) =
    each<(List<Str>, List<Str>)>(([], []), (["Lab"], ["Detective"]), ([], ["Film at 8"]))
  for step in before { tab.click(step) }
  tab.store(:local, "mystery", notes, is_heard: after != ["Film at 8"])
  for step in after { tab.click(step) }

  is_same = notes == x_filmed_twice or notes == "["
  expect (link_code(tab) == code_of_x) == is_same
  expect tab.value(answer_field) == if is_same { "3" } else { "" }
  expect tab.is_visible(refusal) == is_same
    and tab.attribute(answer_field, "aria-invalid") == "{is_same}"
}
