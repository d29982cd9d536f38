import ./art/cheese { Cheese }
import ./rules/score { most_wedges }

pub view Wedges(count: Int) {
  <svg
    class="wedges"
    viewBox="-26 -19 156 38"
    role="img"
    aria-label="{count} of {most_wedges} wedges"
  >
    for place in 0..most_wedges {
      <g class.missed={place >= count} transform="translate({place * 52} 0)"><Cheese/></g>
    }
  </svg>
}
