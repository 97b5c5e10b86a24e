// The key to the grid.
pub view Legend(swap: Int, has_openings: Bool) {
  <ul aria-label="Key">
    if has_openings {
      <li><i class="best"></i>"Open, least walking"</li>
      <li><i class="open"></i>"Open, more walking"</li>
    }
    <li><i class="held"></i>"A break, with {swap} min at each end to swap drawers"</li>
    <li><i class="walk"></i>"Relief walks"</li>
    <li><i class="wait"></i>"Relief is free"</li>
  </ul>
}
