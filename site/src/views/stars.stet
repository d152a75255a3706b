pub view Stars(count: Int) {
  <span class="stars" role="img" aria-label="{count} of 3 stars">
    "{"★".repeat(count)}{"☆".repeat(3 - count)}"
  </span>
}
