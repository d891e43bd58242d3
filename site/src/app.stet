import icons { Icon }
import widgets/tabs
import widgets/toasts
import widgets/tooltips
import ./backup
import ./casebook
import ./detective { Detective }
import ./game
import ./inquiry { Credit, Inquiry }
import ./kept_mystery
import ./lab { Lab }
import ./learn { Learn }
import ./plate
import ./play { Play }
import ./playback
import ./progress { Progress }
import ./round { Receipt, Round }
import ./saved_progress
import ./store

// Only store.stet writes to the browser, and each of its writers has just the callers that it
// lists.
claim never uses Storage.set except [
  store.change_progress,
  store.set_notes,
  store.count_backup,
  store.write_backup,
  store.put_back,
]

claim never uses store.write_notes except [kept_mystery.keep, store.put_back]
claim never uses store.count_backup except [backup.write_file]
claim never uses store.write_backup except [backup.write_file]

// Nothing on the page takes away a star. That all these three do is call a method of Progress,
// which has to keep what has been won, is only tested (score.tests). So is that putting the backup
// back only brings back what a kill took (backup.tests).
claim never uses store.change_progress except [
  saved_progress.record,
  saved_progress.finish_lessons,
  saved_progress.record_proof,
]

claim never uses store.put_back except [backup.recover]

// A round is recorded once. Only its answer makes a Receipt, and only recording it uses that up.
claim never uses Receipt.cash except [saved_progress.record]
claim never uses Progress.record except [saved_progress.record]
claim never uses Round.answer except [game.end_round]
claim never uses Round.new except [game.first_round, game.start_round]

claim before saved_progress.record(receipt) {
  game.attempt.is_over() and receipt.level == game.attempt.ticket.level
}

// A linked puzzle never changes the score.
claim before saved_progress.record(_) { not game.attempt.is_practice }

claim before Progress.record(_, level, outcome) { Receipt.cash returned (level, outcome) }

// A mystery counts at most once, by its one Credit, and a linked one never.
claim never uses Credit.cash except [saved_progress.record_proof]
claim never uses Progress.record_proof except [saved_progress.record_proof]
claim never uses Inquiry.answer except [casebook.end_inquiry]
claim never uses Inquiry.new except [casebook.first_inquiry, casebook.next_inquiry]
claim never uses inquiry.resume except [kept_mystery.find]

claim before saved_progress.record_proof(credit) {
  casebook.attempt.is_proved()
    and not casebook.attempt.is_practice
    and credit.is_one_film == (casebook.attempt.films.size == 1)
}

// Other tabs may have the same mystery. So only one function answers it, and it's scored only after
// the browser has been told. That this takes it from the others is only tested (two_tabs.tests).
claim never uses casebook.end_inquiry except [casebook.answer]

claim before saved_progress.record_proof(_) {
  any kept_mystery.keep(attempt) returned _ { attempt.is_over() }
}

claim before Progress.record_proof(_, is_one_film) { Credit.cash returned is_one_film }

table Mode  | label: Str {
  learn     | "Learn"
  play      | "Puzzles"
  detective | "Detective"
  lab       | "Lab"
}

var mode = opening_mode()

fn opening_mode() -> Mode {
  if casebook.has_link() { return :detective }
  if game.is_newcomer() { :learn } else { :play }
}

// What a killed browser lost comes back a moment after the page has opened without it.
task recover_from_a_kill {
  if not await backup.recover() { return }
  store.read_progress_again()
  _ = casebook.catch_up()
  game.reopen()
  if @mode == :learn { @mode = opening_mode() }
}

fn start_playing() {
  saved_progress.finish_lessons()
  @mode = :play
}

view Page() {
  <div class="page dark mode-{@mode.name}" class.paused={playback.is_paused}>
    <plate.Paints/>
    <header class="masthead">
      <hgroup>
        <h1>"How Fast Is It Spinning?"</h1>
        <p>"Two cameras, two illusions, one true speed."</p>
      </hgroup>
      <tabs.Tabs
        id="modes"
        aria-label="Modes"
        items={Mode.all}
        selected={@mode}
        on.select={@mode = value}
      >
        view label(tab) { {tab.label} }
      </tabs.Tabs>
      <PauseButton/>
    </header>
    <main>
      if saved_progress.has_dropped {
        <p class="alert warning" role="alert">"Some saved progress couldn't be read."</p>
      }
      <tabs.Panel id="modes" class="bench">
        match @mode {
          :learn => <Learn on.finish={start_playing()}/>
          :play => <Play/>
          :detective => <Detective/>
          :lab => <Lab/>
        }
      </tabs.Panel>
    </main>
    <toasts.ToastList/>
    <tooltips.Tooltips/>
  </div>
}

view PauseButton() {
  <button class="ghost pause" on.click={playback.toggle_pause()}>
    <Icon name={if playback.is_paused { icons.play } else { icons.pause }}/>
    if playback.is_paused { "Resume" } else { "Pause" }
  </button>
}
