# The Buzzing Hurdy-Gurdy

A wheel fiddle to play in the browser. Circle the pointer to turn the wheel, and flick it at chosen points of the turn to make the loose bridge bark out a rhythm. The page synthesizes all of its sound, a sample at a time.

It's written in Stet, whose pages are experimental, and it has only been tried in Chromium. The sound needs https or a local address.

    stet run --watch    # serves the page
    stet test           # the pointer's tests need Chromium
    stet prove
    stet release        # writes the site to site/dist

## Playing

- **Crank.** Press on the dial and draw slow circles, in either direction. The dial finds the center of your circle and follows it. On a trackpad, turn on "Crank without holding the button".
- **Buzz.** Flick onward, and then ease off. The chart shows your speed against the bridge's two thresholds, which Sensitivity moves.
- **Practice.** Choose two, three or four buzzes per turn. Each turn gets a verdict, and your best run at each pattern is remembered.
- **Melody.** Use the keys on the screen, or A to K and the row above. There are three tunes to follow.
- **Show me** cranks the pattern and plays the tune. Touch a key, and it leaves the melody to you. It never adds to your score.

## The rules that it keeps

**A buzz begins above one speed and ends below a lower one.**
- Proved: a buzz begins exactly when the speed goes above the upper threshold, and lasts until it goes below the lower one or the hand lets go. At any one sensitivity, no speed within 12 turns a minute of the one that began or ended a buzz can undo that. A crank with no speed never buzzes.
- Only tested: working out the speed and the center from the pointer. The tests use shaky, oval and wandering circles.

**Each buzz belongs to exactly one turn,** which is the one that it began in.
- Proved: each buzz that begins adds one mark to the current turn, where the handle then is. A turn that ends takes all of its marks with it, so none is lost or appears in the next.
- Only tested: that a turn ends each time the hand comes round to the line, or reverses.

**A pattern counts only when the turn has the right number of buzzes in the right sectors.**
- Proved: a turn counts if and only if it's whole, and has one buzz beginning in each sector, in order, and no others. Recording a turn adds to the score and the run only if it counts.
- Only tested: that each turn is recorded once, the advice after a miss, and the saved best runs.

It's also proved that the highest of the held keys is the note that's chosen. Everything that the page draws, its handlers and the synthesizer are only tested. Page tests use a stand-in for the speaker, so no test covers the link to the browser's audio thread in speaker.stet. That was checked once, from a spectrogram of the built page.

## Where the brief was silent

- Turns meet at a line 45° before the top, so a first buzz that's slightly early isn't given to the turn before.
- Sectors are 80°, 70° and 60° wide, for two, three and four buzzes. Only where a buzz begins is judged.
- A whole turn runs from line to line. Letting go, or going back by more than 40°, breaks it off. That ends the run, but isn't scored as an attempt.
- Slipping back over the line doesn't reopen a turn. A buzz that begins there is a stray in the new one.
- The center is fitted to about the last lap of the hand. A circle that's less than about a tenth of the pad's width across is taken for a tremor, and doesn't move it.
- Choosing another pattern starts a new score. Leaving the tab lets go of the crank and the keys.

## The code

It's all in site/src.

| Part | Files |
|-|-|
| Rules | bridge, turns, crank, pattern, practice, keybox |
| Following a hand | geometry, hand, speed_log, session |
| Teaching | coach, tunes, demo |
| Sound | signal, synth, speaker |
| State | player, melody, stage, saved |
| Views | app, pad, dial, shapes, scoreboard, bridge_panel, instrument, keyboard, tune_guide, primer |

The page uses Stet's look, icons, storage and sound. It leaves out widgets/shortcuts, which runs a command on a press, because a note also has to hear its key come up. It leaves out extra/gestures, which gives pans and zooms, because the crank needs the pointer's timed path. The patterns are the look's segmented buttons and not widgets/tabs, since they set one dial and don't switch panels.
