// Camera A can't tell 11 from 5, 17 or 23, and camera B can't tell it from 3, 19 or 27. Neither can
// tell it from 35.
const eleven = Scene { disc: Disc { markings: 2, speed: 11 }, rate_a: 12, rate_b: 16 }

test "each wrong choice is ruled out by the camera that it doesn't fit" {
  puzzle = Puzzle.of(eleven, [11, 17, 19]) else panic("this puzzle is fair")
  expect puzzle.answer() == 11
  expect puzzle.witness_against(11) is none
  expect puzzle.witness_against(17) == Camera.b
  expect puzzle.witness_against(19) == Camera.a
}

test "a second speed that fits both cameras is refused" {
  expect Puzzle.of(eleven, [11, 17, 19, 35]) is none
}

test "a speed that fits neither camera is refused" {
  expect Puzzle.of(eleven, [11, 12, 17, 19]) is none
}

test "choices that one camera could settle are refused" {
  expect Puzzle.of(eleven, [5, 11, 17]) is none
  expect Puzzle.of(eleven, [3, 11, 19]) is none
  expect Puzzle.of(Scene { ..eleven, rate_b: 12 }, [5, 11, 17]) is none
}

test "choices that leave out the answer, repeat or are out of order are refused" {
  expect Puzzle.of(eleven, []) is none
  expect Puzzle.of(eleven, [17, 19]) is none
  expect Puzzle.of(eleven, [11, 17, 17, 19]) is none
  expect Puzzle.of(eleven, [11, 19, 17]) is none
}
