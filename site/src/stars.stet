pub view Stars(earned: Int) {
  <span class="stars" role="img" aria-label="{earned} of 3 stars">
    for star in 1..=3 { <span class.earned={star <= earned}>"★"</span> }
  </span>
}
