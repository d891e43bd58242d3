// The state of the detective's screen.
import random
import router
import ./inquiry { Inquiry }
import ./lineup { Lineup }
import ./motion { Rate, Speed }
import ./mystery { Mystery }
import ./mystery_code

pub var attempt = first_inquiry(linked_mystery())

pub live shown = @attempt.lineup()

// The mystery that the page's address names, if a friend has sent one.
fn linked_mystery() -> Mystery? { mystery_code.read(try router.query("mystery")) }

pub fn has_link() -> Bool { linked_mystery() is not none }

fn random_mystery(last: Lineup?) -> Mystery {
  var rng = random.new(Random.bytes(8).load_le64(0))
  mystery.deal(last, edit rng)
}

fn first_inquiry(link: Mystery?) -> Inquiry {
  claim result.is_practice == (link is not none) and result.films.is_empty()

  Inquiry(link else random_mystery(none), is_practice: link is not none)
}

pub fn film(rate: Rate) { @attempt.film(rate) }

pub fn toggle_cross(speed: Speed) { @attempt.toggle_cross(speed) }
