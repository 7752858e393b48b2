# The Buzzing Hurdy-Gurdy

A wheel fiddle to play in the browser. Circle the pointer to turn the wheel, and flick it at chosen points of the turn to make the loose bridge bark out a rhythm. The page synthesizes all of its sound, a sample at a time.

It's written in Stet, whose pages are experimental, and it has only been tried in Chromium. The sound needs https or a local address.

    stet run --watch    # serves the page
    stet test           # the pointer's tests need Chromium
    stet test --scripts # also checks what the dial paints, with Python
    stet prove
    stet release        # writes the site to site/dist

## Playing

- **Crank.** Press on the dial and draw slow circles, in either direction. The dial finds the center of your circle and follows it. On a trackpad, turn on "Crank without holding the button".
- **Buzz.** Flick onward, and then ease off. The chart shows your speed against the bridge's two thresholds, which Sensitivity moves.
- **Practice.** Choose two, three or four buzzes per turn. Each turn gets a verdict, and your best run at each pattern is remembered.
- **Melody.** Use the keys on the screen, or A to K and the row above. There are three tunes to follow.
- **Show me** cranks the pattern and plays the tune. Touch a key, and it leaves the melody to you. It never adds to your score.

## The rules that it keeps

**A buzz begins above one speed and ends below a lower one.**
- Proved: a buzz begins exactly when the speed goes above the upper threshold, and lasts until it goes below the lower one or the hand lets go. At any one sensitivity, no speed within 12 turns a minute of the one that began or ended a buzz can undo that. A crank with no speed never buzzes.
- Only tested: working out the speed and the center from the pointer. The tests use shaky, oval and wandering circles.

**A buzz is marked and judged where the hand went above the upper threshold.** It's heard a moment later, since the speed is averaged over 60 ms. On a steady circle that the dial has found, with a pointer that reports 60 times a second or more, the mark is within 10° of that place. That holds for gentle and hard flicks, at any sensitivity and in either direction.
- Proved: the mark lies at the place that was estimated, wherever the handle is by then.
- Only tested: the estimate, and so the 10°. The tests compare it with made-up hands whose motion is known exactly. A pointer that reports whole pixels can't show just where a swell that only grazes the threshold crossed it, so that mark is now and then further out, mostly on a small circle.

**Each buzz belongs to exactly one turn,** which is the one that its mark lies in, even if the hand is over the line when it's heard.
- Proved: each buzz that begins adds one mark to one turn, and no move of the crank loses or repeats a mark. If the new turn has no buzz yet and hasn't reached the mark's place, the mark goes to the turn that's waiting for its verdict.
- Only tested: that a turn ends each time the hand comes round to the line, or reverses, and that it waits long enough for its last buzz.

**A turn's verdict comes within 0.15 seconds of the line, and never changes.**
- Proved: letting go scores a whole turn that's waiting for its verdict, and adds it to the run if it counts.
- Only tested: the 0.15 seconds, at 60 frames a second, and that a verdict stays as it was given.

**A pattern counts only when the turn has the right number of buzzes in the right sectors.**
- Proved: a turn counts if and only if it's whole, and has one buzz beginning in each sector, in order, and no others. Recording a turn adds to the score and the run only if it counts.
- Only tested: that each turn is recorded once, the advice after a miss, and the saved best runs.

It's also proved that the highest of the held keys is the note that's chosen. Everything that the page draws, its handlers and the synthesizer are only tested. Page tests use a stand-in for the speaker, so no test covers the link to the browser's audio thread in speaker.stet. That was checked once, from a spectrogram of the built page.

## Where the brief was silent

- Turns meet at a line 45° before the top, so a first buzz that's slightly early isn't given to the turn before.
- Sectors are 80°, 70° and 60° wide, for two, three and four buzzes. Only where a buzz begins is judged.
- A whole turn runs from line to line. Letting go, or going back by more than 40°, breaks it off. That ends the run, but isn't scored as an attempt.
- Slipping back over the line doesn't reopen a turn. Once it has its verdict, a buzz that begins there is a stray in the new one.
- The center is fitted to about the last lap of the hand. A circle that's less than about a tenth of the pad's width across is taken for a tremor, and doesn't move it.
- The dial is cut off at the pad's edge, so it never shows through the verdict, the scores or the buttons. A mark that's out of sight there still shows among the recent turns.
- A flick that's let go before it's heard makes no buzz, and leaves no mark.
- Choosing another pattern starts a new score. Leaving the tab lets go of the crank and the keys.

## The code

It's all in site/src.

| Part | Files |
|-|-|
| Rules | bridge, turns, crank, pattern, practice, keybox |
| Following a hand | geometry, hand, speed_log, session |
| Teaching | coach, tunes, demo |
| Sound | signal, synth, speaker |
| State | player, melody, stage, saved |
| Views | app, pad, dial, shapes, scoreboard, bridge_panel, instrument, keyboard, tune_guide, primer |

The page uses Stet's look, icons, storage and sound. It leaves out widgets/shortcuts, which runs a command on a press, because a note also has to hear its key come up. It leaves out extra/gestures, which gives pans and zooms, because the crank needs the pointer's timed path. The patterns are the look's segmented buttons and not widgets/tabs, since they set one dial and don't switch panels.
