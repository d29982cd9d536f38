import icons { Icon }
import site
import ./courtship { Courtship }
import ./overlay { Overlay }
import ./rookery { Rookery }
import ./travel

const config = site.Config { base: "./" }

view Page() {
  var is_choosing = false

  <div class="page light">
    <header class="masthead">
      <h1>"How to Flatter a Crow"</h1>
      <div class="row">
        <button on.click={@is_choosing = true}><Icon name={icons.bird}/>"Crows"</button>
      </div>
    </header>
    <Courtship key={travel.crow.number} crow={travel.crow}/>
    if @is_choosing {
      <Overlay title="The crows of the wood" on.close={@is_choosing = false}>
        <Rookery current={travel.crow.number} on.choose={@is_choosing = false}/>
      </Overlay>
    }
  </div>
}
