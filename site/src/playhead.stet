// Where a replay has got to, and whether it's running.
import ./motion { Speed }
import ./playback
import ./scene { Scene }
import ./sweep { Share }

// A replay that's held was stopped by the page's Pause, and goes on at Resume. One that's dragged
// stays where she left it, as a stopped one does.
type Transport = running | held | stopped | dragged

pub helper playhead(scene: Scene, guess: Speed?) {
  pub var position: Share = 0
  var transport = Transport.stopped
  pub live is_running = @transport == :running
  pub live is_dragged = @transport == :dragged

  // On a paused page, a new replay shows its last frame, which has the whole story.
  task start_over {
    restart on scene, guess

    @position = if playback.is_paused { sweep.whole } else { 0 }
    @transport = if playback.is_paused { :stopped } else { :running }
  }

  task follow_the_page {
    restart on playback.is_paused

    if playback.is_paused and @is_running { @transport = :held }
    if not playback.is_paused and @transport == :held { @transport = :running }
  }

  task roll {
    run while @is_running

    var last_frame = await Window.next_frame()
    while @position < sweep.whole {
      frame = await Window.next_frame()
      microseconds = playback.microseconds_between(last_frame, frame)
      @position = sweep.advance(scene, guess, @position, microseconds)
      last_frame = frame
    }

    @transport = :stopped
  }

  pub fn toggle() {
    if @position == sweep.whole { @position = 0 }
    @transport = if @is_running { :stopped } else { :running }
  }

  pub fn drag_to(moment: Share) {
    @transport = :dragged
    @position = moment
  }
}
