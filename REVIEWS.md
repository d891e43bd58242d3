# Reviews

## 2027-01-09, at 3cbb013

I played the built page in Chromium, and found one bug.

### Bug: if the browser is killed, her latest films, stars and proofs are lost, with no notice

**Input.** In a new browser profile, open Detective. Wait 8 seconds and film at any rate. Then go to Puzzles and answer correctly, which shows 1 of 18. Wait 20 seconds, kill all of the browser's processes with SIGKILL, and visit the page again with the same profile.

**The right answer.** She has her film and her star. Rule 20 says that a later visit changes nothing in an unanswered mystery, and the ticket asks for that because she leaves for a calculator on a phone, where the system may kill the browser. This isn't among the known limits, or the ways to lose a star that README.md gave at this commit.

**What it did.** It had the same mystery, but with "2 films left" and nothing filmed. Her star and streak were gone. There was no notice.

It also brings back an answered mystery, against rule 20. With X kept as her own mystery, she crosses out 7, waits 8 seconds, films at 14 and proves 34, for Proved 1 and With one film 1. The browser is killed 20 seconds later. On her next visit X is back, unanswered, with the cross and two films, and the scores are 0 and 0.

All five runs that were killed 2 or 20 seconds after her last step lost it. Nothing was lost when the kill came after 75 seconds, when the browser quit normally, or when only the tab crashed. This was desktop Chromium. I had no phone, whose browser may save sooner as it goes into the background.

### For the owner to decide

README.md names the first four, and I saw each happen.

- **Two tabs that save at the same instant lose a star.** Two right answers, sent together by a script, left one star in 12 tries of 12. A person could hardly do it.
- **A tab from before Detective wipes her proofs.** One right puzzle there dropped Proved 5 and With one film 2 from her progress, with no notice.
- **She can peek, in one tab.** She opens her own mystery's link, answers anything and is told the speed. "Next mystery" brings the same one back, and it counts.
- **A mystery can count twice.** One tab is frozen while another proves it, and the kept mystery is then damaged. The first wakes and proves it again, for Proved 2.
- **A slow second tap on "Next puzzle" can end her streak.** At 390 by 750 pixels, the next puzzle puts a choice under her finger. A second tap about 0.45 seconds later was ignored, but one 0.55 seconds later answered the puzzle, and took her streak from 5 to 0.

### What else I tried, and found right

- 200 mysteries played at random, half of them with a reload, 120 puzzles and 864 settings of the lab, all compared with arithmetic of my own.
- Three tabs on one mystery, tabs opened at once, and Back to a cached page whose mystery had since been answered.
- Storage that's blocked, and storage that's full to its last character, with one tab and two.
- Odd and damaged progress, kept mysteries, links and typed answers.
- Double clicks and Enter twice, and a window 320 pixels wide with the largest text and scores.

I didn't measure the flashing again.

## 2027-01-09, a second look, at a129f4a

I played the built page in Chromium, looking where the review above didn't, and found one more bug. The code is the same, so that review's bug is still open.

### Bug: in a narrow or zoomed window, the lab shakes as she drags the speed, and at 400% it flashes

**Input.** Open Lab at 390 by 844 pixels, and set camera A to 6. Leave the 3 markings, and camera B at 17. With the meters in sight, drag "Turns a second" from 23 to 53 in two seconds. Then do the same in a window of 1536 by 960 pixels at 400% zoom, scrolled so that the slider is near the bottom and the foot of the meters shows at the top.

**The right answer.** The controls stay where they are while she uses them, as they do at 1280 by 800. Rule 4 promises no bright flashing at any setting or zoom up to 400%, and README.md's measure is that at most a quarter of any 341 by 256 pixels flashes.

**What it did.** The whole panel, with its white text and the slider under her finger, jumped up and down by 8 pixels, 28 times in the two seconds. It did so on a page paused for reduced motion too. With camera A left at 10, it jumped 4 times.

At 400% it jumped by 52 of the display's pixels, 29 times. Filmed at that pace and measured by test/support/light.mjs, 31% of a 341 by 256 area flashed, and holding the right arrow key gave the same. The phone's size gave 14%, which is within the quarter. It's the text that flashes here, and not the snapshots. It depends on the window's width, and didn't happen at 1920 by 960 at 400%.

### For the owner to decide

- **The replay can flash when it's dragged.** README.md leaves its tag and spiral out of the measuring because they come round slowly, but the slider can rush them. In the lab at speed 60, with 6 markings and both cameras at 3, sweeping it from end to end and back four times a second flashed 26% of that area at 200% zoom, and 12% at 100%. That takes effort. One drag, or a held arrow key, stayed at 2% or less.
- **Every star can be won without the pictures,** as README.md's known limits say. From just the rates, the markings and the choices, a script got 18 of 18 with no miss.
- **In a light high-contrast theme, the map's speeds can't be read.** With forced colors on, answer `/?puzzle=4-77`. The numbers along the bottom are #eef0f3 on white.
- **On a phone, she isn't told what a hint costs until she has taken it.** Before that, only a tooltip says that her streak won't grow.
- **The warning that a link wasn't copied can be stuck on a phone's screen.** It stays until it's closed, and with a host name of 33 characters its close button was off a screen 390 pixels wide. With a short name, that took 320 pixels and the largest text. I had to force the refusal, since copying worked even over plain HTTP.

### What else I tried, and found right

- Flashing at 100%, 200% and 400% zoom, of the cameras in forced colors, of a mystery's rings, and of the lab's fastest replay left to play, for a second each. At most 0.3% flashed.
- Every camera rate on displays of 10 to 240 frames a second. No snapshot was skipped, and from 24 up each camera kept its rate.
- 3,000 random steps of Pause, Resume, Play, Stop, dragging, picking and leaving the replay, against what README.md says.
- The four lessons and a puzzle by the keyboard alone, Enter held down, and typing on after a mystery's answer.
- An hour's worth of frames and 600 puzzles, with no leak to speak of. With the processor slowed six times, no deal took much over 0.2 seconds.
- The map's labels in 150 puzzles at each of nine sizes. One pair overlapped, at 320 pixels with the largest text.
- A link with both a puzzle and a mystery, a link to /index.html, and a link whose script fails to load at first.

Touch, zoom and forced colors were all Chromium's emulation. I had no phone, screen reader or other browser.
