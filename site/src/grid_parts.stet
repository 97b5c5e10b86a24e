// The pieces that every line of the grid is made of.

// A label that stays in view, and then a track that spans the shift.
pub view Line(label: view(), children: view(), ...div) {
  <div class="line" ...>
    <div class="label">label()</div>
    <div class="track">children()</div>
  </div>
}

// Covers the part of its track from one minute of the shift to another.
pub view Placed(from: Int, to: Int, children: view(), ...div) {
  <div class="placed" style.--from="{from}" style.--to="{to}" ...>children()</div>
}
