import icons { Icon }
import site
import widgets/dialog
import widgets/toasts
import widgets/tooltips
import ./courtship { Courtship }
import ./help { Help }
import ./overlay { Overlay }
import ./progress
import ./rookery { Rookery }
import ./rules/notebook { Entry }
import ./sound
import ./travel

const config = site.Config { base: "./" }

// Whichever handler saves a speech, it saves the spoken words, which get the same answer afresh.
claim before progress.record_speech(_, speech) { Entry.spoken returned speech }

// A notebook is erased only after the player has said yes.
claim before progress.forget(_) { dialog.confirm returned true }

// The same goes for giving up a dare.
claim before progress.give_up_dare(_) { dialog.confirm returned true }

type Panel = closed | crows | help

view Page() {
  var panel = Panel.closed

  <div class="page light">
    <header class="masthead">
      <h1>"How to Flatter a Crow"</h1>
      <div class="row">
        <button
          class="ghost"
          aria-label={if sound.is_on { "Turn sound off" } else { "Turn sound on" }}
          on.click={sound.toggle()}
        >
          <Icon name={if sound.is_on { icons.volume_2 } else { icons.volume_x }}/>
        </button>
        <button class="ghost" aria-label="How to play" on.click={@panel = :help}>
          <Icon name={icons.book_open}/>
          <span class="wide-only">"How to play"</span>
        </button>
        <button aria-label="Crows" on.click={@panel = :crows}>
          <Icon name={icons.bird}/>
          <span class="wide-only">"Crows"</span>
        </button>
      </div>
    </header>
    <Courtship key={travel.crow.number} crow={travel.crow}/>
    if @panel == :crows {
      <Overlay title="The crows of the wood" on.close={@panel = :closed}>
        <Rookery current={travel.crow.number} on.choose={@panel = :closed}/>
      </Overlay>
    } else if @panel == :help {
      <Overlay title="How to play" on.close={@panel = :closed}><Help/></Overlay>
    }
    <dialog.ConfirmDialog/>
    <toasts.ToastList/>
    <tooltips.Tooltips/>
  </div>
}
