import icons { Icon }
import ./lab { Lab }
import ./plate
import ./playback

view Page() {
  <div class="page dark" class.paused={playback.is_paused}>
    <plate.Paints/>
    <header class="masthead">
      <hgroup>
        <h1>"How Fast Is It Spinning?"</h1>
        <p>"Two cameras, two illusions, one true speed."</p>
      </hgroup>
      <button class="ghost" on.click={playback.toggle_pause()}>
        if playback.is_paused {
          <Icon name={icons.play}/>
          "Resume"
        } else {
          <Icon name={icons.pause}/>
          "Pause"
        }
      </button>
    </header>
    <main class="bench"><Lab/></main>
  </div>
}
