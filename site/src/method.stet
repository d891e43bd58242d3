// How to work out a speed, in three steps. Puzzles and Detective each have their own last one.

pub view PuzzleMethod() {
  <Method>
    <li>
      <b>"Check both cameras"</b>
      "Plus is forward, and minus is backward. Every wrong speed fits one camera, so try the other too."
      <i>"At 12 snapshots a second:" <br/> "26 − 2 × 12 = +2"</i>
    </li>
  </Method>
}

pub view DetectiveMethod() {
  <Method>
    <li>
      <b>"Choose a rate that splits them"</b>
      "Two suspects look alike if their markings a second differ by a multiple of the rate. "
      "At the sure rate, no two do."
      <i>"26 and 44 differ by 18:" <br/> "alike at 6, but not at 7"</i>
    </li>
  </Method>
}

view Method(children: view()) {
  <section class="panel method" aria-label="How to work it out">
    <h2>"How to work it out"</h2>
    <ol>
      <li>
        <b>"Count the markings"</b>
        "Multiply a speed by the number of markings. That many pass the pointer each second."
        <i>"Try 13 turns, with 2 markings:" <br/> "13 × 2 = 26"</i>
      </li>
      <li>
        <b>"Drop what goes unseen"</b>
        "Take away the nearest multiple of a camera's rate. What's left is the motion that it shows. "
        "If two are equally near, it's a tie, and it goes both ways."
        <i>"At 9 snapshots a second:" <br/> "26 − 3 × 9 = −1"</i>
      </li>
      children()
    </ol>
  </section>
}
