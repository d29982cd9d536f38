import ./art/cheese { Cheese }
import ./art/feather { Plume }
import ./rules/score { most_wedges }

// All that the fox has won from one crow.
pub view Prizes(wedges: Int, has_feather: Bool) {
  <span class="prizes">
    <Wedges count={wedges}/>
    if has_feather { <Feather/> }
  </span>
}

pub view Feather() {
  <svg class="feather" viewBox="-19 -19 38 38" role="img" aria-label="The magpie’s feather">
    <Plume/>
  </svg>
}

pub view Wedges(count: Int) {
  <svg
    class="wedges"
    viewBox="-26 -19 156 38"
    role="img"
    aria-label="{count} of {most_wedges} wedges"
  >
    for place in 0..most_wedges {
      <g class.missed={place >= count} transform="translate({place * 52} 0)"><Cheese/></g>
    }
  </svg>
}
