// The card that names the page, and counts the marks.
import ./card_counts { CardCounts }

// The counts are from the film's last step, if it has taken one. So the slider may have moved
// since, either way.
pub view Card(counts: CardCounts?, is_set_to_melt: Bool) {
  // Its class isn't "card", since Stet's look has styles of its own for that.
  <header class="panel legend">
    <h1>"Oils Tied Together"</h1>
    <ul>
      if is_set_to_melt or counts?.was_melting == true {
        <li>"Too hot to count"</li>
      } else if counts is some(counted) {
        <li class="forks">
          <Symbol><path d="M12 12v6M12 12l-4.5-4M12 12l4.5-4"/></Symbol>
          {counted.forks.with_noun("fork", "forks")}
        </li>
        <li class="loose-ends">
          <Symbol><circle cx="12" cy="12" r="3" fill="currentColor"/></Symbol>
          {counted.loose_ends.with_noun("loose end", "loose ends")}
        </li>
      }
      <li class="canceled">
        <Symbol><circle cx="12" cy="12" r="5"/></Symbol>
        {(counts?.canceled_pairs else 0).with_noun("pair canceled", "pairs canceled")}
      </li>
    </ul>
  </header>
}

view Symbol(children: view()) {
  <svg
    viewBox="0 0 24 24"
    fill="none"
    stroke="currentColor"
    stroke-width="2"
    stroke-linecap="round"
    aria-hidden="true"
  >
    <circle cx="12" cy="12" r="10.5"/>
    children()
  </svg>
}
