// Proved, With one film, and whether she's told of damage.
fn proofs_in(text: Str) -> (Int, Int, Bool) {
  (read(text).proved, read(text).with_one_film, is_damaged(text))
}

test proofs_in {
  `{"stars":{"single":3},"streak":2,"best_streak":4}` => (0, 0, false)
  `{"proved":5,"with_one_film":2}`                    => (5, 2, false)
  `{"proved":1,"with_one_film":2}`                    => (2, 2, false)
  `{"with_one_film":2}`                               => (2, 2, false)
  `{"proved":"x","with_one_film":2}`                  => (2, 2, true)
  `{"proved":5,"with_one_film":-1}`                   => (5, 0, true)
  `{"proved":5,"with_one_film":2,"stars":7}`          => (5, 2, true)
}
