// Two labels, with an arrow from the first to the second. Each is set apart, or a browser would put
// two that read from right to left in the other order, and leave the arrow pointing as it was.
pub view LeadsTo(from: Str, to: Str) {
  <bdi class="from">{from}</bdi>
  " "
  <bdi class="onward" dir="ltr">"→ " <bdi class="to">{to}</bdi></bdi>
}
