// A thin bar that's partly filled. It always stands beside the same figure in words.
pub view Bar(part: Int, whole: Int) {
  <div class="bar" aria-hidden="true">
    <div style.width="{min(100, 100 * part / max(whole, 1))}%"></div>
  </div>
}
