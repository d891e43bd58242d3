// The note under a verdict, on what the rings on the cameras' screens stand for.
import ./motion { Speed }
import ./wording

// With no speed to compare there are no rings, and it has only the advice.
pub view RingsNote(speed: Speed?, advice: Str = "") {
  <p class="note">
    if speed is some(compared) {
      "The rings on the screens show where the markings would be at "
      "{wording.turns_a_second(compared)}. "
    }
    {advice}
  </p>
}
