import icons { Icon }
import ./art/cheese { Cheese }
import ./art/crow { CrowFigure }
import ./progress
import ./rules/crows { Crow, residents }
import ./travel
import ./wedges { Prizes }

// Every crow that the fox could call on.
pub view Rookery(current: Int, on.choose) {
  var today = travel.todays_number()

  <ul class="residents">
    for crow in residents {
      <li>
        <a
          href="?crow={crow.number}"
          aria-current={if crow.number == current { "page" }}
          on.click={on.choose()}
        >
          <Portrait crow={crow}/>
        </a>
      </li>
    }
  </ul>
  <div class="row">
    <p class="strangers">
      "Wild crows mix the residents’ habits. To challenge a friend to one, send them her address."
    </p>
    if @today is some(number) {
      <a class="button" href="?crow={number}" on.click={on.choose()}>
        <Icon name={icons.sun}/>"Today’s crow"
      </a>
    }
    <button
      on.click={
        travel.seek_wild_crow()
        on.choose()
      }
    >
      <Icon name={icons.dices}/>"A wild crow"
    </button>
  </div>
}

view Portrait(crow: Crow) {
  live win = progress.win_over(crow)

  <svg class="portrait" viewBox="-116 -158 226 190" aria-hidden="true">
    <circle cx="-3" cy="-64" r="84"/>
    <CrowFigure hat={crow.hat} mood={if @win is none { :watching } else { :offended }}/>
    if @win is none { <g transform="translate(-88 -78)"><Cheese/></g> }
  </svg>
  <span class="name">{crow.name}</span>
  <Prizes wedges={@win?.wedges else 0} has_feather={progress.has_feather(crow)}/>
}
