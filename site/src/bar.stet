// A bar that pictures a figure which is written beside it.
pub view Bar(part: Int, whole: Int) {
  <svg class="bar" aria-hidden="true">
    <rect width="{if whole > 0 { part * 100 / whole } else { 0 }}%" height="100%"/>
  </svg>
}
