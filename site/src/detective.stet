// The detective's screen.
import ./casebook
import ./clues { Clues, RateDial, Suspects }
import ./finding { AnswerForm, Finding }
import ./lineup
import ./method { DetectiveMethod }
import ./motion
import ./next_button { NextButton }
import ./replay { Replay, WatchButton }
import ./scene { Camera, Scene }
import ./score { ProofTally }
import ./share { ShareButton }
import ./speed_map { SpeedMap }
import ./stage { Stage }
import ./verdict { Debrief }

// While camera B is off, its rate is never shown.
live so_far = Scene {
  disc: casebook.attempt.stand_in(),
  rate_a: casebook.shown.rate_a,
  rate_b: casebook.attempt.watched else casebook.shown.rate_a,
}

pub view Detective() {
  <Stage
    scene={casebook.debrief?.scene else @so_far}
    guess={casebook.debrief?.rival}
    is_secret={casebook.debrief is none}
    is_b_on={casebook.debrief is not none or casebook.attempt.watched is not none}
  />
  <section class="side panel" tabindex="-1">
    <header>
      <h2 class="title">"Prove the speed"</h2>
      <ShareButton kind="mystery" code={casebook.attempt.code()}/>
    </header>
    if casebook.attempt.is_practice {
      <p class="muted">"Practice: a linked mystery doesn't count"</p>
    }
    <p>
      "Every suspect fits camera A. Film with camera B until only one fits, and then name it. "
      "You have two films, but one rate on the dial is sure to tell all the suspects apart."
    </p>
    <RateDial/>
    <Clues/>
    <Suspects/>
    <div role="status">
      if casebook.debrief is some(debrief) { <Finding debrief={debrief}/> }
    </div>
    if casebook.debrief is none {
      <AnswerForm/>
    } else {
      <WatchButton on.restart={casebook.restart_replay()}/>
      <NextButton on.next={casebook.move_on()}>"Next mystery"</NextButton>
    }
    <ProofTally/>
  </section>
  <div class="below">
    if casebook.debrief is some(debrief) {
      <Reconstruction debrief={debrief}/>
    } else {
      <DetectiveMethod/>
    }
  </div>
}

view Reconstruction(debrief: Debrief) {
  live labeled =
    (casebook.shown.suspects.filter(speed => speed != debrief.guess) + [debrief.guess]).sorted()

  <Replay key={casebook.replay_count} scene={debrief.scene} guess={debrief.rival}/>
  <SpeedMap
    scene={debrief.scene}
    bottom={lineup.slowest_suspect}
    top={motion.top_speed}
    labeled={@labeled}
    cameras={Camera.all}
  />
}
