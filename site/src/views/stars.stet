import ../rules/par { max_stars }

pub view Stars(count: Int) {
  <span class="stars" role="img" aria-label="{count} of {max_stars} stars">
    {"★".repeat(count) + "☆".repeat(max_stars - count)}
  </span>
}
