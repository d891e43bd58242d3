# The scripts

Each of these opens the built page in Chromium, for what a page test can't do. Its first lines say what it checks. It sets up its scenes with support/play.mjs, and gives each verdict to support/report.mjs.

A new scene for rule 18, on flashing, goes in the script that's named for it. Each is kept under a minute.

| What might flash | Script |
|-|-|
| Snapshots in Learn or the lab | flashing_snapshots_lab.mjs |
| Snapshots in Puzzles or Detective | flashing_snapshots_games.mjs |
| Snapshots on a zoomed page | flashing_snapshots_zoomed.mjs |
| Anything, as one of the lab's four numbers is dragged | flashing_drag_lab.mjs |
| Anything, as the replay's slider is dragged | flashing_drag_replay.mjs |
| A new drawing that turns, at any setting | both flashing_bound_brightness.mjs and flashing_bound_area.mjs |
