# Reviews

## 2027-01-08, after "Let me change the tempo as I play"

Two bugs, both seen on the built page in Chromium. Neither loses saved data.

### Bugs

**1. A steady hand rattles the bridge if its reports reach the page late.**
- Input: Four, at sensitivity 5, with "Keep time" off. Circle the ring at a steady 100 turns a minute for six seconds, with no tremor and 60 reports a second. Send each report 70 ms after its time stamp, as a slow touch screen or a busy machine might. None is lost, and there's no gap between them. I made the delay with the `timestamp` of `Input.dispatchMouseEvent`, and the page got the reports about 84 ms old. I had no real device to try.
- Right answer: one buzz, as there is with no delay or with 40 ms. SPEC.md says that a buzz can't stutter. README.md says that a steady hand begins one buzz at most, given 60 reports a second, and none of its limits covers this.
- What it did: 114 buzzes began, and the last verdict was "12 buzzes, not 4. Try a lower sensitivity." A delay of 60 ms gave 3 buzzes.
- With a delay of 100 ms, it misses flicks instead. Four clean turns of ordinary flicks, at two seconds a turn, scored 0 of 4 and "No new buzz. Ease off, and then flick harder." With delays up to 80 ms, they scored 4 of 4.

**2. Changing the tempo during "Show me" drops a held melody key for a frame.** This is a small one.
- Input: turn on "Keep time", start "Show me", and wait four seconds. Hold K, and press X while it's down.
- Right answer: the note stays A′. The ticket's case 3 says that a melody key that's held meanwhile stays down, and README.md says that "Show me" leaves the melody to you once you touch a key.
- What it did: at every press, the note went to the open G and back. The synthesizer was sent G, and then A′ again 20 ms later.

### For the owner to decide

- **Should "Show me" work at sensitivity 9?** With "Keep time" on, at Two and a tempo of 42 or more, it plays one endless buzz. No turn counts, and it tells itself "No new buzz. Ease off, and then flick harder." At Three and Four it misses one turn from 41 up. Sensitivities 1 to 8 were fine. README.md promises turns in time only at 5, but a learner who has raised the sensitivity is shown the wrong thing.
- **Should "Show me" take the melody back when the tempo changes?** Touch a key to take the melody over, let it go, and press X. The demonstration plays the tune again until your next key. The ticket does let it start over.
- **Should a run that speeds up earn a tempo?** Fourteen turns in a row in time, rising from 45 to 47 with at most five at each, left "Fastest in time" blank, though none was slower than 45. That follows the rule, but a player who keeps picking up the pace never earns one.
- **May a long freeze skip clicks?** A freeze of five seconds, at Four and 50, lost five clicks. The rest kept their times, as README.md says.

### What else I tried, and found nothing in

- Z and X with the focus on each kind of control, on none, and on a recent turn that then left the list, and with Ctrl, Alt, Command and Shift. The slider after the keys, and by a second finger while the first cranks.
- The real clicks after a change in Free, and after one that's followed by a stall of 1.5 seconds, by leaving the window or by a pause in the sound. Nine turns in time through X and then Z.
- Storage that's full, cut short, out of range or from before there was a tempo. The layout at 320 and 1280.
- In tests that I didn't commit: 300 beats with 60 changes each, against a plain model; "Show me" joining after 2,500 random changes; the marks and times of about 1,450 hands, at all sensitivities and 60 to 1,000 reports a second; and 400 wild pointers, with no panic.

Nobody listened by ear, and I tried no other browser.
