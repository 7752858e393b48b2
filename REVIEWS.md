# Reviews

## 2027-01-08, after "Let me change the tempo as I play"

Two bugs, both seen on the built page in Chromium. Neither loses saved data.

### Bugs

**1. A steady hand rattles the bridge if its reports reach the page late.**
- Input: Four, at sensitivity 5, with "Keep time" off. Circle the ring at a steady 100 turns a minute for six seconds, with no tremor and 60 reports a second. Send each report 70 ms after its time stamp, as a slow touch screen or a busy machine might. None is lost, and there's no gap between them. I made the delay with the `timestamp` of `Input.dispatchMouseEvent`, and the page got the reports about 84 ms old. I had no real device to try.
- Right answer: one buzz, as there is with no delay or with 40 ms. SPEC.md says that a buzz can't stutter. README.md says that a steady hand begins one buzz at most, given 60 reports a second, and none of its limits covers this.
- What it did: 114 buzzes began, and the last verdict was "12 buzzes, not 4. Try a lower sensitivity." A delay of 60 ms gave 3 buzzes.
- With a delay of 100 ms, it misses flicks instead. Four clean turns of ordinary flicks, at two seconds a turn, scored 0 of 4 and "No new buzz. Ease off, and then flick harder." With delays up to 80 ms, they scored 4 of 4.

**2. Changing the tempo during "Show me" drops a held melody key for a frame.** This is a small one.
- Input: turn on "Keep time", start "Show me", and wait four seconds. Hold K, and press X while it's down.
- Right answer: the note stays A′. The ticket's case 3 says that a melody key that's held meanwhile stays down, and README.md says that "Show me" leaves the melody to you once you touch a key.
- What it did: at every press, the note went to the open G and back. The synthesizer was sent G, and then A′ again 20 ms later.

### For the owner to decide

- **Should "Show me" work at sensitivity 9?** With "Keep time" on, at Two and a tempo of 42 or more, it plays one endless buzz. No turn counts, and it tells itself "No new buzz. Ease off, and then flick harder." At Three and Four it misses one turn from 41 up. Sensitivities 1 to 8 were fine. README.md promises turns in time only at 5, but a learner who has raised the sensitivity is shown the wrong thing.
- **Should "Show me" take the melody back when the tempo changes?** Touch a key to take the melody over, let it go, and press X. The demonstration plays the tune again until your next key. The ticket does let it start over.
- **Should a run that speeds up earn a tempo?** Fourteen turns in a row in time, rising from 45 to 47 with at most five at each, left "Fastest in time" blank, though none was slower than 45. That follows the rule, but a player who keeps picking up the pace never earns one.
- **May a long freeze skip clicks?** A freeze of five seconds, at Four and 50, lost five clicks. The rest kept their times, as README.md says.

### What else I tried, and found nothing in

- Z and X with the focus on each kind of control, on none, and on a recent turn that then left the list, and with Ctrl, Alt, Command and Shift. The slider after the keys, and by a second finger while the first cranks.
- The real clicks after a change in Free, and after one that's followed by a stall of 1.5 seconds, by leaving the window or by a pause in the sound. Nine turns in time through X and then Z.
- Storage that's full, cut short, out of range or from before there was a tempo. The layout at 320 and 1280.
- In tests that I didn't commit: 300 beats with 60 changes each, against a plain model; "Show me" joining after 2,500 random changes; the marks and times of about 1,450 hands, at all sensitivities and 60 to 1,000 reports a second; and 400 wild pointers, with no panic.

Nobody listened by ear, and I tried no other browser.

## 2027-01-08, a second look

Two more bugs, both seen on the built page in Chromium. Neither loses saved data. I didn't retry the two above, and the code hasn't changed since.

### Bugs

**3. The buzz all but vanishes if the sound's output runs at a high sample rate.**
- Input: an output at 96 or 192 kHz, as an audio interface may be set to. I passed the rate to the page's `AudioContext`, and had no real device to try. With the usual settings, circle the ring at 70 turns a minute, which doesn't buzz. Then go up to 100 and back to 70, which does. Measure eight seconds of the output each time.
- Right answer: the same bark at any rate. SPEC.md has the bridge "bark out a rhythm", and the project's own test, at 48 kHz, asks that a buzz be over 1.3 times as loud as the drone. None of README.md's limits covers this.
- What it did: the drone stayed as loud, and the dial showed a buzz as usual, but the buzz faded.

  | Rate | Loudness with the buzz, against without | Gain from 1 to 5 kHz |
  |-|-|-|
  | 44.1 kHz | 1.46 times | 8.2 dB |
  | 48 kHz | 1.40 times | 7.7 dB |
  | 96 kHz | 1.14 times | 4.3 dB |
  | 192 kHz | 1.01 times | 1.8 dB |

**4. After choosing a tune, brushing an unused key cuts off the note that's held.** This is a small one.
- Input: turn on "Crank without holding the button", and choose Scarborough Fair from the list, which closes and keeps the focus. Crank by hovering, hold K, and tap L beside it.
- Right answer: the note stays A′, as it does with the focus on the tempo's slider. The page says that the highest key that's down is the one you hear. README.md lets go of the keys for opening the list, and it didn't open.
- What it did: the note fell to the open G, and stayed there with K still down. Shift does the same, as do E and Y, which lie among the melody keys. Pressing on the dial moves the focus, so it's mostly a player who hovers, or plays over "Show me", who would meet this.

### For the owner to decide

- **How fast may a hand wander?** The dial's center trails a drifting circle, and flicks that start in the middle of their sectors are then called late. I played six turns of Four, at two seconds a turn, and drifted through the middle two. On the small circle, a drift of 20 a second lost one turn to "Buzz 1 came late.", and 25 lost two. On the ring, 30 lost none and 40 lost two. At three seconds a turn, 25 lost one on the ring. SPEC.md expects a wandering hand, and README.md gives no limit.
- **Should a turn be scored before its circle is found?** A hand that hovered in from the pad's edge and then played cleanly on the ring was told "Only 3 buzzes of 4" for its first turn. An oval of 260 by 160 also lost its first, and shrinking a circle from 400 across to 110 lost two. A steady 60 turns a minute, on a wide circle from near the middle, buzzed once with no flick. README.md says that finding a circle takes time, but the page blames the player.
- **Should a first turn count the same both ways round?** Take hold 25° before the line, and play four clean turns. Clockwise, that's 4 of 4. Its mirror image on a fresh page is 3 of 3, with no verdict on the first turn.
- **May "six in a row" have rests in it?** At Four and 50, I played one turn in time, let three strong clicks go by, and did that six times. It earned a "Fastest in time" of 50, for about 13 turns a minute. That follows the rule.
- **Should the page say when its reports were lost?** A silence of 110 ms over one flick gave "Only 3 buzzes of 4. Slow down between flicks." One of 100 ms split a steady buzz in two. README.md names both.
- **Should "Show me" fill in "Your habits"?** While it plays, that heading is over the demonstration's figures, which are all 0 ms.

### What else I tried, and found nothing in

- The proved rules, on the built page: either side of the sectors' edges, for each pattern and direction, and flicks 65 and 95 ms either side of their clicks.
- Square and triangular paths, flicks from a dead stop, small circles off center, and 20 and 30 reports a second. A processor slowed ten times scored 4 of 4, though one slowed twenty times, at a frame a second, scored 1 of 4.
- One finger on a key while another cranks, a canceled touch, and cranking with all of the page's text selected.
- Leaving the page and coming Back, with and without the browser's cache of it, after another tab had raised the best run. Storage that's blocked altogether.
- Whether the pad shifts under the hand as verdicts and habits appear, at 14 sizes from 320 to 1920 wide, with scroll bars.
- An output delay that grows by 250 ms and shrinks again, and a clock that says the page has been open for 60 days. Seven minutes of "Show me" had 349 of 349 turns in time, and its memory stayed level.

Nobody listened by ear, and I tried no other browser.

## 2027-01-08, what became of those

Bugs 1 to 4 are fixed. A rest now ends a run in time, and a change of tempo leaves the melody with the player. The owner left the rest as it is, and README.md gives the limits.
