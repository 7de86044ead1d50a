// A bar that's filled in proportion. The words beside it give the same figures.
pub view Gauge(part: Int, whole: Int) {
  <div class="gauge"><div style.width="{min(100, part * 100 / whole)}%"></div></div>
}
