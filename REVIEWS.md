# Reviews

## 2027-01-08, at 9314ea2

I drove the built page in Chromium in real time, by mouse, touch and keys, in one window and in two. I tried double taps on a slowed processor, a removal while another window plays, full storage, damaged records and links, odd course numbers, and a year of rounds on a phone.

I also played 300 courses with random presses, as native code. Nothing panicked, the ball kept to its preview, every round came back from its link, and the 30 that I reloaded came back from their records. On every hole of courses 1 to 100, at four screen sizes and with estimated widths for the letters, no name lay on dust.

### Bugs

Round A is `round_a` in site/src/rules/samples.tests, which finishes course 1 in 34. A slow phone is Chromium at 390 by 800 with touch, and with its processor slowed four times by `Emulation.setCPUThrottlingRate`.

**1. On a slow phone, a double tap on a row takes a stroke in the round that it opens.**
- Input: course 1 has round A as its best, and a round with one press, at 62. On course 42, open the Courses sheet, and tap "Course 1 · Hole 1 · 1 stroke" twice, 0.1 to 0.3 s apart.
- Right: course 1 opens with Strokes 1. README.md says that for half a second after a touch closes a sheet, a touch is no press, and the ticket's case 2 has a double click take no stroke.
- Seen: Strokes 2, and the stroke is saved, so only restarting the hole undoes it. That was 11 tries of 14, and 4 of 6 with the processor slowed only twice. A double tap on "Play it", after typing 1, did the same in 4 of 4. With no best, and round A saved as far as hole 6's first press, it was 3 of 11.
- It didn't happen at full speed, with a mouse, or with no best and a round on hole 1.

**2. Removing a round can erase a stroke on another course.**
- Input: course 1 has round A as far as hole 6's first press, and course 42 has one press, at 192. One window is on course 5, and another on course 42. In the first, press "Remove" on course 1's row, and then "Erase it". Between 0.05 and 0.15 s later, press Space in the second. Nothing is slowed.
- Right: course 42 has two strokes, since "removing one touches no other course".
- Seen: course 42's saved round has only the press at 192, in 3 tries of 3. With round A finished and no best stored, it was every try up to 0.2 s later, and none from 0.3 s. There the second window showed Strokes 2, and then went back to Strokes 1 without a word.
- It didn't happen when the removed round was on hole 1, or was the stored best. One person would seldom be quick enough, but it breaks a rule that must hold.

**3. On a slow phone, a double tap on "Erase it" opens a second question, about another course.**
- Input: course 1 has round A, finished, with no best stored, and courses 42 and 100 to 129 each have one press. On course 42, press "Remove" on course 1's row, and tap "Erase it" twice, 0.1 to 0.3 s apart.
- Right: course 1's row goes, and "no second question opens", as the ticket's case 4 says.
- Seen: the row goes, and the page asks "Erase your round on course 107?", in 4 tries of 4. A player who takes that for the first question would erase the wrong round. It didn't happen at full speed.

### For the owner to decide

- **One unreadable record costs every course's round.** I edited one course's record to have `"presses":["x"]`. The list was then empty, course 1 opened with no strokes, and the page said nothing. The next stroke replaced all the rounds. The old text stays in storage as `rounds.unread`, which the page never offers. I found no way to get such a record by playing.
- **The preview can show a safe orbit that isn't one.** README.md names this gap. On hole 3 of course 1, a press at tick 71 shows an orbit that's clear of dust. Left alone, the ball meets dust 12 seconds later, and in the end lands. Of 600 first strokes that I tried, two did this within five minutes.
- **A hole that's saved with over 48 hours on its clock starts afresh without a word.** README.md names this too. Its row said "Hole 2 · 4 strokes", and it opened with only hole 1's three.

## 2027-01-08, at 10a4e1e

I looked where the review above didn't, and didn't try its bugs again. The code hasn't changed since.

In Chromium I tried a restart of the browser's graphics process, blocked storage, Back to a page that the browser had kept, four languages and time zones, high contrast, and small sideways screens. I tried double presses on the cards and on Cancel at seven screen sizes, long touches, two fingers, repeated Escape, and other scripts' digits as a course number. I also opened cards with up to 400 strokes, closed a challenge before its check was done, and took a new best through its card, its saved picture, another course and a restart.

As native code, I laid out every daily course of 2027 and 2028, and the slowest hole took 0.4 s. On 93 of those courses, I tried each tick of the caddie's gold for every shot that should reach a later rock or the cup.

I found two bugs. Neither loses a saved round.

### Bugs

**1. If the browser's graphics restart, the course vanishes and play goes on without it.**
- Input: open `?course=1` in Chromium with its canvases on the GPU (`--enable-gpu --use-angle=swiftshader --enable-unsafe-swiftshader --ignore-gpu-blocklist --enable-gpu-rasterization`), and send `Browser.crashGpuProcess`. That stands in for a driver's reset, or a phone taking back its graphics memory. I haven't seen it on a real device.
- Right: the hole is drawn as before, once the browser gives the canvases back, which it did. The spec has the player go by "the drawn boundaries".
- Seen: the rocks, the dust, the cup, the flag and every zone but the ball's are gone, in 3 tries of 3. With two pixels to a CSS pixel, the ball, its paths and its zone are also drawn at half size, toward the top left. The page says nothing, and a press still takes a stroke.
- Waiting 20 s, restarting the hole, opening a sheet and coming back to the tab didn't mend it. Resizing the window did.

**2. A tap well inside the caddie's gold can go out of bounds.**
- Input: on course 20270325, finish hole 1 by 54, 407 and 993. On hole 2, call the caddie, and press at 245 and then 555. Or on hole 1 of course 21, press at 54 and then 409.
- Right: the ball reaches the next rock, or that place isn't gold. The Caddie button says that it "Marks in gold where to tap, if there's a good shot", and a test in caddie.tests is named "the last press may be anywhere on the stretch".
- Seen: at 555 the ball is near the middle of the gold, beside "Tap when the ball is here", and Stroke is lit gold. The press goes out of bounds, though one at 554 or 556 lands on Flora. The thin line and "If you tap" are right, but show it for only that tick. Course 21 goes out of bounds too.
- It's rare. Of 171,421 gold ticks, 328 reached neither a later rock nor the cup, and 58 of those went out of bounds.

### For the owner to decide

- **A challenge's sheet comes back after it's closed.** Press "Play on" while it says "Checking the link…", and the game starts. When the check ends, the sheet opens again over the ball, even after a stroke. It does give the score to beat, but the next tap or Space is then no stroke.
- **A hidden tab on the same course can freeze each stroke.** On hole 6 of course 1, with a second tab that shared the first's process, the picture stood still for 0.5 s after each press. I made that tab by `window.open`. A tab that was opened separately cost nothing.
