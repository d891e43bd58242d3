# Reviews

## 2027-01-09, at 3cbb013

I played the built page in Chromium, and found one bug.

### Bug: if the browser is killed, her latest films, stars and proofs are lost, with no notice

**Input.** In a new browser profile, open Detective. Wait 8 seconds and film at any rate. Then go to Puzzles and answer correctly, which shows 1 of 18. Wait 20 seconds, kill all of the browser's processes with SIGKILL, and visit the page again with the same profile.

**The right answer.** She has her film and her star. Rule 20 says that a later visit changes nothing in an unanswered mystery, and the ticket asks for that because she leaves for a calculator on a phone, where the system may kill the browser. This isn't among the known limits, or the ways to lose a star that README.md gave at this commit.

**What it did.** It had the same mystery, but with "2 films left" and nothing filmed. Her star and streak were gone. There was no notice.

It also brings back an answered mystery, against rule 20. With X kept as her own mystery, she crosses out 7, waits 8 seconds, films at 14 and proves 34, for Proved 1 and With one film 1. The browser is killed 20 seconds later. On her next visit X is back, unanswered, with the cross and two films, and the scores are 0 and 0.

All five runs that were killed 2 or 20 seconds after her last step lost it. Nothing was lost when the kill came after 75 seconds, when the browser quit normally, or when only the tab crashed. This was desktop Chromium. I had no phone, whose browser may save sooner as it goes into the background.

### For the owner to decide

README.md names the first four, and I saw each happen.

- **Two tabs that save at the same instant lose a star.** Two right answers, sent together by a script, left one star in 12 tries of 12. A person could hardly do it.
- **A tab from before Detective wipes her proofs.** One right puzzle there dropped Proved 5 and With one film 2 from her progress, with no notice.
- **She can peek, in one tab.** She opens her own mystery's link, answers anything and is told the speed. "Next mystery" brings the same one back, and it counts.
- **A mystery can count twice.** One tab is frozen while another proves it, and the kept mystery is then damaged. The first wakes and proves it again, for Proved 2.
- **A slow second tap on "Next puzzle" can end her streak.** At 390 by 750 pixels, the next puzzle puts a choice under her finger. A second tap about 0.45 seconds later was ignored, but one 0.55 seconds later answered the puzzle, and took her streak from 5 to 0.

### What else I tried, and found right

- 200 mysteries played at random, half of them with a reload, 120 puzzles and 864 settings of the lab, all compared with arithmetic of my own.
- Three tabs on one mystery, tabs opened at once, and Back to a cached page whose mystery had since been answered.
- Storage that's blocked, and storage that's full to its last character, with one tab and two.
- Odd and damaged progress, kept mysteries, links and typed answers.
- Double clicks and Enter twice, and a window 320 pixels wide with the largest text and scores.

I didn't measure the flashing again.
