# How Fast Is It Spinning?

This page is a game about why wagon wheels seem to turn backward in films. A frosted disc spins above magnets, too fast to follow. Two cameras take snapshots of it at different rates, so its markings seem to creep, stand still or run backward. You find the one speed that explains both cameras, and a slow replay shows what happened between the snapshots.

## Run it

You need Stet, and Node 22.15 or later. Run this in the project's folder:

    stet run --watch

The page is then at http://127.0.0.1:8080, where it starts a new player on four slow lessons. Stet's pages are experimental, and this one has been tried only in Chromium.

### One puzzle, worked through

Open http://127.0.0.1:8080/?puzzle=4-77. The disc has 4 markings. Camera A takes 11 snapshots a second, and camera B takes 13. Both meters read "−3 markings a second", which means that the disc seems to go backward. The choices are 9, 13, 22, 24 and 35 turns a second.

To try a speed, multiply it by the 4 markings, and take away the nearest multiple of a camera's rate. What's left is what that camera would read.

| Speed | Camera A would read | Camera B would read |
|-|-|-|
| 9 | 36 − 3 × 11 = +3 | 36 − 3 × 13 = −3 |
| 13 | 52 − 5 × 11 = −3 | 52 − 4 × 13 = 0 |
| 22 | 88 − 8 × 11 = 0 | 88 − 7 × 13 = −3 |
| 24 | 96 − 9 × 11 = −3 | 96 − 7 × 13 = +5 |
| 35 | 140 − 13 × 11 = −3 | 140 − 11 × 13 = −3 |

Only 35 gives −3 for both cameras. Pick it, and the page says "Yes, it's 35." It then explains each choice, and replays 35 beside 9. A puzzle from a link is only practice, so press "Next puzzle" to play for a star.

## What's proved, and what's only tested

The proofs are about the page's arithmetic and its records of play. These are the main things that they show.

- The snapshots and the readings are calculated exactly from the disc's real motion.
- Each puzzle is checked as it's made, so just one of its choices fits both cameras, and each wrong one fits one of them.
- Each mystery in Detective is checked too, so one film can always settle it. Its verdict follows from the evidence.
- One attempt is scored at most once, practice is never scored, and no scoring takes away a star.

All that the page draws and says is only tested. So is that it doesn't flash, that a deal always finds a fair puzzle, that links last, and that your play outlasts reloads, other tabs and a killed browser. The page hasn't had a photosensitivity audit.

That's all that you need to start. The rest of this file has the detail: [the four tabs](#the-four-tabs), [the rules](#the-rules-that-it-keeps), [the proofs](#the-proofs-in-detail), [the tests](#the-tests-in-detail), [the known limits](#known-limits) and [the code](#the-code).

## The four tabs

**Learn** has four slow lessons, in which you set the speed yourself.

**Puzzles** has six levels of three stars each, and the last level has no meters. Pick a speed, and cross out others as you go. A hint shows what camera A allows. Any right answer earns a star, up to three for a level. One without a hint adds to your streak, and a wrong one ends it. The browser keeps both. "Copy link" sends a puzzle to a friend.

**Detective** lets you choose camera B's rate. Camera A leaves five to nine suspects. Film at up to two of the dial's five rates, cross out suspects, and type the speed. The verdict is *proved*, *lucky* or *wrong*, and the replay runs the real speed beside a rival. The browser keeps how many you've proved, how many of those with one film, and the mystery that you haven't answered yet.

Two mysteries to try have four markings, camera A at 9, and a dial of 8, 10, 12, 14 and 16. X, whose speed is 34, is at `/?mystery=pnrhjhcw`, and Y, whose speed is 52, is at `/?mystery=zhcxpgrv`. A linked mystery is practice. It outlasts a reload, with nothing filmed, until it's answered.

**Lab** lets you set the speed, the markings and both cameras.

The tabs share three things:

- **The replay** slowly fills in the turns between two snapshots. After a puzzle, it runs any wrong choice beside the real speed, from the start each time that it's picked. "Watch the replay" brings it into view and starts it afresh.
- **The map** shows what every speed would look like. Each row is labeled with its camera, 0, and the largest reading that it has each way. A tie (rule 2) has no sign, so it isn't one.
- **Pause** stops the motion, and the page starts paused if your device asks for reduced motion. Each camera's filmstrip is enough to play from then. Resume carries on a replay that Pause stopped, but not one that had ended, or that you had stopped or dragged.

## The rules that it keeps

### The disc and the cameras

1. **Whole numbers.** Speeds and snapshot rates are whole numbers. The disc always turns clockwise.
2. **Apparent motion** accounts exactly for the markings' symmetry: it's the shortest hop from a marking to any marking in the next snapshot. A hop of exactly half a gap is a tie, which goes "both ways" and has no sign. It's never a puzzle's real look.

### Puzzles

3. **One answer.** Only one offered speed fits both cameras, and each wrong one fits one of them. Neither camera is enough by itself.
4. **Two illusions.** In every puzzle, both cameras are fooled, and at least one picture moves.

### Mysteries

5. **The suspects.** A mystery has 2 to 6 markings, and a speed from 7 to 60. Camera A's rate is from 5 to 20, and its picture moves, by at most a third of a gap. The suspects are the speeds from 7 to 60 that fit it. There are five to nine, and they're equally likely.
6. **The dial** has five rates in order, from 5, 6, 7, 8, 9, 10, 12, 14, 15, 16, 18 and 20, and never camera A's. Exactly one is *sure*: every suspect looks different at it, so every mystery can be proved with one film. It has no favorite place on the dial.
7. **Evidence.** She may film at two rates, and go back to either for free. Her evidence is camera A and her films. Until she answers, nothing on the page but the link's code tells apart two speeds that both fit it.
8. **The verdict.** She answers once, with a whole number from 7 to 60, and filming ends. The verdict is *proved* just when only her speed fits her evidence, and *lucky* if she's right but others fit too. A *wrong* one names the first evidence that rules hers out, if any does.
9. **The rival** is her speed if it's wrong, else the lowest other that fits her evidence, else the lowest other suspect. Camera B shows her first film that rules out the rival, or else the sure rate.
10. **The next mystery.** When "Next mystery" deals, the new one differs from the last in its markings, camera A's rate or its suspects. If only its speed had to differ, the suspects wouldn't be equally likely.

### Links and practice

11. **Links last.** A link that has been sent goes on opening the same puzzle. So the rows of the table of levels, and the deal, can't change, and a new level goes at the end. Every mystery that rules 5 and 6 allow has a lasting link too, which doesn't spell out its speed. A mangled link is ignored.
12. **A link is practice.** A linked puzzle or mystery never changes her stars, her streaks or her scores. Every puzzle that the page deals counts, even after a mangled link, or once its own link has been copied. A linked mystery isn't kept, and hers waits meanwhile. "Next mystery" brings hers back, even if it's like the linked one, and so does a visit without the link.

### What she wins

13. **Scoring.** A puzzle is recorded once, and a mystery counts at most once. Only a proved verdict adds to Proved, and to With one film if she filmed once. A mystery leaves stars and streaks untouched.
14. **She keeps her winnings.** Nothing on the page takes away a star, or lowers the best streak, Proved or With one film.
    - **If her progress is damaged,** no star that can still be read is lost. It keeps each part that makes sense by itself: each level's stars, the streak, the best streak, the finished lessons, Proved and With one film. Any other part is taken as 0, or as not finished. A best streak below the streak is raised to it, and so is a Proved below With one film. Text that isn't a JSON object keeps nothing. If a part was dropped, and not merely absent, the page says so until it's reloaded.
    - **If the storage is full,** keeping a mystery never costs her a star, a streak or a score. It's saved apart from them, and gives up its room if they need it.
    - **If the browser is killed,** that costs her nothing that she did two seconds before: finished lessons, stars, streaks, scores, or her mystery with its films and crosses. It's all back a moment after the page opens, which then goes to the tab and the level that it would have opened on. Her progress and her mystery come back from the same moment, so an answered one stays gone, and never counts twice. Known limits has the exceptions.

### The kept mystery

15. **Her mystery is kept.** A reload, or a later visit, changes nothing in a dealt mystery that she hasn't answered, apart from a half-typed answer. It keeps its speed, its dial, her films in order, the one that camera B shows and her crosses, and it still counts. Once it's answered, it never comes back. It doesn't change which of the four tabs the page opens on.
16. **If it can't be kept.** A kept mystery that can't be read gives way to a new one, with no notice. If the browser won't save a change, she plays on with no notice, and a reload deals a new one, so that it can't give her a film back.
17. **The browser's tabs share it,** with its two films and its one answer. When it's answered in one, or the storage is cleared, the others get a new one. A mystery that replaces another starts with an empty field and no message. While it's the same, her typing stays.

### Seeing it safely and clearly

18. **No flashing.** This holds at any setting, text size or zoom up to 400%.
    - **Snapshots** replace each other without any bright flashing. The disc's face stays as it is, and only the pattern on it moves. The face is dark, and the markings and rings that turn on it are less than a tenth of white brighter, which is too little to count as a flash. A turning drawing has a largest size, whatever the size of the text.
    - **However she drags a slider,** at most a quarter of any 341 by 256 pixels flashes, and what she stops at is shown within about a quarter of a second. The replay's discs follow its slider at once, but turn round at most five times a second. The lab's replay and map change at most five times a second. So do its cameras and meters, where the display has more than two pixels across each of the page's, as on most phones or above 200% zoom. Only the middle of a slider's thumb is bright.
19. **No shaking.** Changing a number in the lab moves none of its controls, the replay's included, at any width from 320 pixels, text size or zoom up to 400%. Words that change keep room for the longest that they could be, so nothing is cut off.
20. **Narrow windows.** No screen scrolls sideways in a window 320 pixels wide, at any of Chromium's five text sizes.
21. **Filmstrips.** In a window of 390 pixels or more, a filmstrip's frames are at least 44 pixels wide. Where five don't fit in a row, they wrap like words.
22. **Forced colors.** In light or dark forced colors, all of the map's text has a contrast of at least 4.5 to 1, and the bars that fit are the boldest. The replay's discs keep a dark ground for their spirals.

## The proofs in detail

Rule 1's whole numbers are types. How the page reads a link from the address, or a typed answer, is only tested.

**Motion**

- A snapshot's markings are calculated to be just where the real disc's are. The apparent speed is the slowest that would give those snapshots, and two speeds get the same reading exactly when all their snapshots match. (motion.stet)
- A step of the clock never skips a snapshot, however slow the frame. That the page's clock takes only such steps is tested. (shutter.stet)
- The replay turns only forward, and ends on the camera's second snapshot. It's as slow as it says, to within rounding, and no disc in it makes more than two turns in three seconds. (sweep.stet)
- Each lesson has exactly one solution among its speeds. (lessons.stet)

These stop at whole numbers. Turning them into angles is only tested.

**Puzzles**

- Every puzzle keeps rule 3. Its answer matches both cameras' snapshots. Each wrong choice matches just one camera's, and differs by the other's second snapshot. (puzzle.stet, scene.stet)
- Every dealt puzzle keeps rule 4, and no picture in it hops more than a third of a gap. It has its level's markings, rates, speeds and number of choices. No other speed up to the level's top fits both cameras. On the last level, direction alone rules out each wrong choice. (levels.stet)
- A puzzle's link names that same puzzle. That it still will after a change to the code is only tested. (round.stet, ticket.stet)
- A newly dealt puzzle differs from the one before it in its disc or its cameras. (game.stet)

**Stars and streaks**

- A puzzle takes one answer, and doesn't change after that. The answer is scored as right just when it fits both cameras. A hint can't be taken back, and crossing out is neither an answer nor a hint. (round.stet)
- A puzzle is practice just when it comes from a link, and practice is never scored. Any other answer is scored at most once, at its own level. (app.stet, game.stet)
- Scoring a right answer adds one star, up to three, at that level alone. It adds to the streak unless she took a hint, and a wrong answer ends the streak. Finishing the lessons changes neither. (progress.stet)
- No scoring takes away a star, or lowers the best streak, Proved or With one film. Progress that's saved undamaged reads back as it was. (progress.stet)

**Mysteries**

- Every mystery keeps rules 5 and 6, whether it's dealt, linked or kept. The two parts about chance are only tested. (lineup.stet, mystery.stet)
- One film at the sure rate can prove any mystery, and an answer with no film never does. The verdict, the speeds or evidence that it names, the rival and camera B's rate are as rules 8 and 9 say. One of the replay's two cameras always tells the rival from the real speed. (verdict.stet)
- She has at most two films, at different rates on the dial, and going back to one costs nothing. A mystery doesn't change once it's answered. (inquiry.stet)
- Until she answers, the page isn't given the real speed, except in the link's code. It draws the lowest speed that fits her evidence. That speed, the suspects, the dial and the rates that she may film are the same whichever fitting speed is real. That the code is used only to copy the link, keep the mystery and tell it from the next is tested. (inquiry.stet)
- A mystery is practice just when it comes from a link. Only a proved verdict that isn't practice is scored, and at most once. (app.stet, casebook.stet, inquiry.stet)
- Scoring it adds one to Proved, and to With one film if she filmed once, up to 4,294,967,295. It changes nothing else. (progress.stet)
- An unanswered mystery that's written down reads back the same, with her films, the one that she's watching and her crosses. That rests on its link's code reading back, which is tested for every mystery. A linked or answered one is never written down. (inquiry.stet)
- The page's code writes to the browser's storage only where it saves her progress, keeps the mystery, backs both up or puts the backup back. Keeping writes nothing but the mystery, and the only text that backing up writes is its own count. (app.stet, store.stet, backup.stet)

**Where the proofs stop**

- Puzzles and mysteries are fair because each is checked as it's made, and the proof is that no unfair one gets past. That a deal always finds a fair one is only tested.
- Rule 10 is checked on every deal too. But the comparison that it uses is only tested, and so is that "Next mystery" compares with the mystery that she has just played.
- "At most once" and "at most two films" are proved for one attempt in one tab. That a reload, another tab or the page itself never gives her a second attempt is only tested. So is that her kept mystery is saved at each step, and comes back after a reload or a link.
- That a score is really saved, and that saving changes nothing else, is only tested, since a claim can't see into Stet's storage.
- The browser can still lose stars, proofs and films. That happens if its storage is full, cleared or damaged past reading, or if two tabs save within a few milliseconds of each other.
- Putting the backup back replaces her progress without any scoring. That it only brings back what a kill took is only tested.
- The proofs of when the page scores and saves rest on Stet's model of a page, which is experimental.

## The tests in detail

What follows is tested, and not proved.

**Deals and links**

- A puzzle's deal always finds one, and the answer has no favorite place in the list. All six million links were dealt once, by hand.
- A mystery's deal ends, and favors no suspect and no place on the dial, over 80,000 deals. (mystery.tests)
- For rule 11, the tests record what 5,000 links to each level open, which takes in every scene that can be dealt, and the page itself opens a link to each level. (ticket.tests, share.tests)
- All 125,414 mysteries that the rules allow are made, and their codes are read back and recorded. A sample is tried with each letter changed, dropped, added or swapped. (mystery.tests, mystery_code.tests)

**What the page shows**

- The controls are worked, and the screens, meters, replay, map and explanations are read back and compared with answers worked out by hand. Every sum that the replay can write is checked. One test checks that forward is clockwise once the styles have been applied, and another wins the whole game from the drawings alone. The icons and the ordinary colors have only been looked at.
- For rule 7, X and Y have the same markup and pixels through the same steps. (test/secret.mjs)
- If the browser won't copy a link, the page shows it until she dismisses it. (test/refused_copy.mjs)
- Rule 19 is measured for extreme and drawn settings, at 13 widths for each size of text, and zoomed. (test/steady_lab.mjs)
- Rule 20 is measured on a walk through the lessons, a puzzle of each level, mysteries with each verdict and the lab. (test/narrow.mjs)
- Rule 21 is measured in windows up to 2,000 pixels wide and at each size of text, and so is the rings' thickness. (test/legible.mjs)
- Rule 22 is measured by the pixels of each screen that has a map, in Chromium's two emulated themes. (test/forced_colors.mjs)

**Saving**

- Her progress is tried in two tabs, with the storage full, and as earlier versions saved it. (score.tests)
- For rule 14, it's read from 60 drawn mixes of sound, damaged and absent parts, and saved with Chromium's storage filled to its last character. (saved_progress.tests, test/full_storage.mjs)
- For the same rule, Chromium is killed, and the stored text is put back to drawn moments in two tabs' play. That takes in what earlier versions saved, links, a damaged backup and a full storage. (test/killed.mjs, backup.tests)
- Rules 15 to 17 are tried on the page. So is that her mystery waits behind a link, and counts once across reloads and tabs. That takes in tabs that have slept through a change, damaged notes, a full storage, and two tabs that are compared with a plain diary. (kept_mystery.tests, two_tabs.tests, full_storage.tests, finding.tests)

**Flashing (rule 18)**

- One test checks that no frame's markup is blank, faded or covered, and another fails at any new animation, transition or filter in the project's style sheets. (app.tests)
- Eleven scenes are filmed in Chromium, for a second each, and their pixels are measured. (test/flashing_snapshots_lab.mjs, test/flashing_snapshots_games.mjs)
  - A screen changes only when a snapshot comes, and nothing changes around its pattern. Nothing at all moves on a paused page.
  - A screen's average brightness swings by at most 1%, or 4% while a wrong speed's rings slip over the markings.
  - At most a quarter of any 341 by 256 pixels flashes more than three times a second, which is the area that WCAG 2.3.1 allows.
- The lab's busiest settings are filmed from 100% to 400% zoom, and no pixel flashes. Nothing has been measured above 400%. (test/flashing_snapshots_zoomed.mjs)
- Each part of the lab is filmed at 400% while a slider races, and a sweep of the replay is filmed from 100% to 400%. Page tests count the changes in each second of a drag. (test/flashing_drag_lab.mjs, test/flashing_drag_replay.mjs, lab.tests, replay.tests)
- For the settings that aren't filmed, each kind of drawing is turned through 11 angles at 400%, and no pixel swings by a tenth of white. That leaves out the replay's one bright tag and its spiral, which take 1.5 seconds or more to come round unless they're dragged. (test/flashing_bound_brightness.mjs)
- As a second guard at 100%, every pixel that a turning marking or ring can reach is measured, in windows from 360 to 2,000 pixels wide and at each of Chromium's five text sizes. That stays within the quarter. (test/flashing_bound_area.mjs)

## Known limits

- The pictures aren't strictly needed. In every puzzle, the answer is the one choice that looks the same as each of the others to one camera or the other. So it can be worked out from the rates, the markings and the choices alone. Preventing that would take other deals, and so new levels (rule 11).
- She can copy a dealt puzzle's or mystery's link, learn its answer as practice, and then score it.
- Rule 18 is kept up to 400% zoom. So that it can't flash, a turning marking has a contrast of only about 2.6 to 1 with the face. The rings can't be brighter either, so they're thick.
- In light forced colors, the meters' icons and the real disc's arrow are pale, and unearned stars don't show.
- A link's code is scrambled, and not encrypted. Anyone who reads mystery_code.stet can work out the speed. The kept mystery is saved under that code.
- A browser has no lock on its storage. So a mystery could count twice if two tabs prove it within a few milliseconds of each other, or if a tab sleeps through its answer and wakes to find the kept mystery damaged.
- A tab that's still running the page from before Detective drops Proved and With one film when it saves.
- Her play is backed up to a file in the browser after each step. A kill can still lose the last minute or so if:
  - the browser's storage or disk is full, or it refuses the page its files (IndexedDB);
  - she closed the tab within a moment of her last step, before the file was written, which loses that step;
  - she played in a tab that's still running a page from before there were backups.
- On the first visit after a kill, a step that she takes before the backup has been read is undone by it. Reading it took about a fifth of a second on a busy machine.
- A slow second tap on "Next puzzle" can answer the new puzzle.
- A phone shows a hint's cost only once it's taken.
- A long link can push the copy warning's close button off a narrow screen.

## The code

    stet test             # runs the tests, some of them in Chromium
    stet test --scripts   # also films and measures the built page, for flashing and fit
    stet prove            # proves the claims
    stet release          # writes the site to site/dist, to be served at the top of a site

The page is all in site/src, and the scripts that film and measure it are in test/. The top of store.stet says what's stored, who writes it, and what gives way when the storage is full. The page tests share helpers.tests, and test/README.md says which script a new scene belongs in.

| | |
|-|-|
| Rules, with no vars or views | motion, scene, shutter, sweep, puzzle, levels, ticket, round, lineup, mystery, mystery_code, verdict, inquiry, progress, lessons, wording |
| State | playback, playhead, damper, game, casebook, store, saved_progress, kept_mystery, backup |
| Drawings | plate, monitor, rig, stage, replay, replay_disc, speed_map |
| Screens and their parts | app, learn, play, question, method, review, detective, clues, finding, score, share, next_button, rings_note, lab, slider, steady |

It uses Stet's look, with its alert, and its tabs, toasts, tooltips and icons. It has no table, dialog, menu or shortcut that another part would fit.

It leaves Stet's `:unsent` storage, which also outlasts a kill. Moving there would part her saves from those of any tab that's running an earlier page, and it doesn't say when it has finished putting things back, which the opening screen has to know.
