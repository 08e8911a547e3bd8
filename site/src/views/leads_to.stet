// Two labels, with an arrow from the first to the second.
pub view LeadsTo(from: Str, to: Str) {
  <span class="from">{from}</span> " → " <span class="to">{to}</span>
}
