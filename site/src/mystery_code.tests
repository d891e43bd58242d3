// A link that has been sent has to go on opening the same mystery. These tests record today's
// codes, so if one fails, don't update it: undo the change.
import codec
import sha256
import ./mystery

test "X and Y have the codes that README.md gives" {
  expect write(mystery.example(34)) == "pnrhjhcw" and write(mystery.example(52)) == "zhcxpgrv"
}

// A hash of the codes of all the mysteries with so many markings, each of which has to read back.
fn fingerprint(markings: Markings) -> Text {
  codes = mystery.all_with(markings).map(named => {
    code = write(named)
    if read(code) != named { panic("{code} doesn't read back") }
    code
  })

  codec.hex(sha256.sha256(codes.join("\n"))[..8])
}

test fingerprint {
  2 => "e8cc7b882a1626d6"
  3 => "d77ad74ce1610b5e"
  4 => "21cf4f75f3034d41"
  5 => "0277463b2a27a6cf"
  6 => "c7646062b0b9e9df"
}

test "a code is refused with any letter changed, dropped, added or swapped with the next" {
  all = mystery.all_with(each(2, 4, 6))
  for index in 0..all.size by 499 {
    code = write(all[index])
    for at in 0..code.size {
      (before, after) = (code[..at], code[at + 1..])
      expect read(before + after) is none
      for letter in letters.chars {
        changed = "{before}{letter}{after}"
        expect changed == code or read(changed) is none
        expect read("{before}{letter}{code[at..]}") is none
      }

      if at > 0 and code[at - 1] != code[at] {
        expect read("{code[..at - 1]}{code[at..at + 1]}{code[at - 1..at]}{after}") is none
      }
    }
  }
}

test "other text is refused" {
  expect read(each("", "34", "4-77", "bbbbbbbb", "zzzzzzzz", "PNRHJHCW", "éééé", " pnrhjhcw"))
    is none
}

// These are X with two sure rates on its dial, and with none.
test "a well-formed code is refused if the rules don't allow its mystery" {
  expect read(each("hbxjwtjq", "qxsjqhzb")) is none
}
