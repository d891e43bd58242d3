// Text that can change without moving anything else.

// It always takes the room of the largest of `longest`, which are laid out unseen behind it. All
// digits are equally wide here, so "00" stands for any number up to 99.
pub view Steady(longest: [Text], children: view()) {
  <span class="steady">
    <span>children()</span>
    for spare in longest { <span class="spare" data-text={spare}></span> }
  </span>
}
