# How Fast Is It Spinning?

A frosted disc spins above magnets, too fast to follow. Two cameras take snapshots of it at different rates, so its markings seem to creep, stand still or run backward, as wagon wheels do in films. Find the one speed that explains both.

- **Learn** has four slow lessons, in which you set the speed yourself.
- **Puzzles** has six levels of three stars each. Pick a speed, and cross out others as you go. A slow replay then fills in the turns between two snapshots, and runs any wrong choice beside the real speed. A hint shows what camera A allows. The last level has no meters. "Copy link" sends a puzzle to a friend.
- **Lab** lets you set the speed, the markings and both cameras.

Any right answer earns a star, up to three for a level. One without a hint adds to your streak, and a wrong one ends it. The browser keeps both. Pause stops the motion, and the page starts paused if your device asks for reduced motion. Each camera's filmstrip is enough to play from then.

It's written in Stet, whose pages are experimental. It has been tried only in Chromium. You need Node 22.15 or later.

    stet run --watch    # serves it at http://127.0.0.1:8080
    stet test           # runs the tests, some of them in Chromium
    stet prove          # proves the claims
    stet release        # writes the site to site/dist, to be served at the top of a site

## The rules that it keeps

1. Speeds and snapshot rates are whole numbers. The disc always turns clockwise.
2. Apparent motion accounts exactly for the markings' symmetry: it's the shortest hop from a marking to any marking in the next snapshot. A hop of exactly half a gap is called "both ways", and is never a puzzle's real look.
3. Only one offered speed fits both cameras, and each wrong one fits one of them. Neither camera is enough by itself.
4. Snapshots replace each other without any bright flashing. The disc's face stays as it is, and only the pattern on it moves.

## What's proved

- A snapshot's markings are calculated to be just where the real disc's are. The apparent speed is the slowest that would give those snapshots, and two speeds get the same reading exactly when all their snapshots match. (motion.stet)
- Every puzzle keeps rule 3, and each wrong choice differs from the real speed by the second snapshot. This is checked on every deal: the proof is that no unfair puzzle gets past the check. (puzzle.stet)
- A round accepts one answer, and marks it right just when it fits both cameras. (round.stet)
- A step of the clock never skips a snapshot, however slow the frame. (shutter.stet)
- The replay's arithmetic ends on the camera's second snapshot, and its slowdown leaves no disc making more than two turns in three seconds. (sweep.stet)
- Each lesson has exactly one solution among its speeds. (lessons.stet)
- Recording an answer never takes away a star or lowers the best streak. (progress.stet)

Rule 1's whole numbers are types.

## What's only tested

- That a deal always finds a puzzle, that the answer has no favorite place in the list, and that direction alone settles the last level.
- All that's drawn or written: the screens, meters, replay, chart and explanations are read back and compared with answers worked out by hand. The icons and colors have only been looked at. One test wins the whole game from the drawings alone.
- The controls, links, saved progress, and the fit on a phone.
- Rule 4. A test checks that no frame is blank, faded or covered. Measured once from screenshots, with six markings at 20 snapshots a second, a screen's average brightness varied by less than 0.1%. The markings themselves do jump up to 20 times a second, and the page hasn't had a photosensitivity audit.

## The code

It's all in site/src.

| | |
|-|-|
| Rules, with no vars or views | motion, scene, shutter, sweep, puzzle, levels, ticket, round, progress, lessons, wording |
| State | playback, game |
| Drawings | plate, monitor, rig, stage, dial, replay, speed_map |
| Screens and their parts | app, learn, play, question, review, score, share, lab, slider |

It uses Stet's look, tabs, toasts, tooltips and icons. It has no table, dialog, menu or shortcut that another part would fit.
