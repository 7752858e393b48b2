# The Buzzing Hurdy-Gurdy

This page lets you practice the hurdy-gurdy's buzzing rhythms in a browser. You circle the pointer to turn a wheel that bows the strings, and play the melody on keys. When you flick the pointer onward, a loose bridge buzzes. The page shows where each buzz fell, and tells you whether you played the pattern. It synthesizes all of its own sound.

## Play a first turn

The page is written in Stet, whose pages are experimental, and it has only been tried in Chromium. Its sound needs https or a local address. Run this in the project's folder:

    stet run --watch

1. Open http://127.0.0.1:8080. The pattern is Two, so the dial has one sector at the top and one at the bottom.
2. Press on the dial's ring at nine o'clock, and keep the button down. On a trackpad, you can turn on "Crank without holding the button" instead.
3. Follow the ring clockwise, at about one lap in two seconds. You'll hear the drone.
4. Flick onward at twelve o'clock and ease off, and then do the same at six o'clock. Each flick buzzes.
5. Carry on round to eleven o'clock. The page says "That counts: a clean coup de deux.", and "Turns counted" reads "1 of 1".

If the turn missed, the page says why. "Show me" plays the pattern for you, and "Keep time" gives you a beat to play to.

## The words used here

- **The line** is where one turn ends and the next begins. The dial labels it "new turn". It's 45° before the top, so a first buzz that's slightly early isn't given to the turn before.
- **A mark** is the dot on the dial that shows where a buzz began.
- **A report** is one position that the pointer sends to the page, stamped with its time. Its **delay** is the time from that stamp until it arrives.
- **A run** is a series of turns in a row that count. In **a run in time**, they also keep to the beat.
- **Your pace** is your speed with any tremor taken out. Speeds and tempos are in turns a minute.

Distances are in 520ths of the pad's width, which are about pixels on a laptop. The dial's ring is 220 across, and "the small circle" is 110. An ordinary flick adds 50° over 130 ms.

## What's proved, and what's only tested

The rules behind the page are proved, for calls that don't panic. A buzz begins only above one speed, ends only below a lower one or on letting go, and belongs to exactly one turn. Each turn is scored once, and counts just when it has the right buzzes in the right sectors. The beat's clicks are due at the right times, and recording a practice never lowers a record.

Two things are only tested, for every rule below. One is reading your hand: the page estimates your center, your place on the circle, your speed, and where and when each flick began, and the proofs take those estimates as true. The other is the page around the rules, which passes on the pointer, the keys, the sliders and the frames, and does all the drawing, wording, sounding and storing. The figures come from made-up hands, and nobody has checked the sound by ear.

## The rules

### The dial

**The dial finds the center of your circle and follows it,** in either direction. The center is fitted to about the last lap of the circle that was found, or to more if that's too straight to show a center. A circle that's less than about a tenth of the pad's width across is taken for a tremor, and doesn't move it.
- Only tested: that it finds shaky, oval and wandering circles, wherever it was before.

**The whole dial is in sight, wherever you circle.** Its hub is at your center whenever that's at least 100 from every edge of the pad, and otherwise stops there. Away from the middle it shrinks smoothly, to 45% at the least, though its marks and numbers shrink less. It never shows through the verdict, the scores or the buttons.
- Proved: the hub is at your center when it has that room. The space for the dial always lies inside the pad, and is the full size in the middle.
- Checked by the compiler: only the pad's file uses that placement.
- Only tested: the rest, including that the dial can be read on a phone and that turns count near the edges.

### Buzzes

**A buzz begins only above one speed, and ends only below a lower one or on letting go.** Sensitivity moves both thresholds, and the chart shows your speed against them. Crossing one counts once it's more than a tremor could do. So to end a buzz, your pace has to drop below their midpoint. To begin one, it has to rise above that midpoint, or above your slowest pace since the last buzz. A flick that's let go before it's heard makes no buzz and no mark.
- Proved: a buzz begins and ends just then. At any one sensitivity, no speed within 12 of the one that began or ended a buzz can undo that. A crank with no speed never buzzes. The chart's record ends in a buzz just while one sounds, and is at rest on letting go and on taking hold.
- Only tested: on a circle that the dial has found, a steady hand with no tremor doesn't buzz below the threshold, even if its reports are missing or late.

**A hand at a steady pace begins one buzz at most, however long it goes on.** That's on a circle that the dial has found, at least 110 across, with 60 or more reports a second. It holds at every sensitivity, for a tremor of up to 3 either way, in any direction, 4 to 12 times a second.
- Proved: one buzz begins at most, as long as the estimates all fit one steady pace, and never show a fast hand as standing still.
- Only tested: that such a hand gives such estimates, and so the promise itself.

**A steady delay of up to 200 ms neither makes the bridge stutter nor costs you a turn.** If the delay is steady or changes slowly, you get the buzzes, marks, verdicts and timings of a prompt pointer, only that much later. No report is held back, and each promise here of how soon the page responds counts from a report's arrival.
- Proved: no frame takes your hand to have stopped until 50 ms after its latest report arrived.
- Only tested: the promise itself, and that the built page measures the delay.

### Marks

**A buzz is marked, timed and judged where the hand went above the upper threshold.** It's heard a moment later, since the speed is averaged over 60 ms. On a steady circle that the dial has found, with 60 or more reports a second, the mark is within 10° of that place. That holds for gentle and hard flicks, at any sensitivity and in either direction, but not for the sharpest from a dead stop.
- Proved: a buzz gets the place and the time that were estimated for its flick, wherever the handle is when it's heard. The exception is a flick that may still be a tremor when a verdict is due, which is judged afresh from there.
- Only tested: that the estimate is right, and so the 10°.

**Each buzz belongs to exactly one turn,** which is the one that its mark lies in, even if the hand is over the line when it's heard. But slipping back over the line doesn't reopen a turn. Once that has its verdict, a buzz that begins there is a stray in the new one.
- Proved: each buzz adds one mark to one turn, and no move of the crank loses or repeats a mark, or changes where one began. If the new turn has no buzz yet and hasn't reached the mark's place, the mark goes to the turn that's waiting for its verdict. A turn waits at least 60 ms for such a buzz, unless the hand lets go or ends another turn first.
- Only tested: that it waits up to 110 ms for one that may yet be a tremor, that this is long enough, and that a swell which is still in doubt then isn't marked in the wrong turn.

**The marks that you see are the ones that were judged.** Tap a recent turn, or choose it with Tab and Enter, and its reason takes the place of the verdict until the next whole turn.
- Proved: the recent turns are the last six whole ones, in order, each with the marks that it was judged on and the verdict that they earn. In a practice, any earlier turns on the dial are the latest that ended. A mark's color goes by the same sectors as the verdict.
- Only tested: that the dial keeps its earlier turns.

### Turns and scores

**A whole turn runs from line to line.** Letting go, or going back by more than 40°, breaks it off. That ends the run, but isn't scored as an attempt.
- Proved: a move ends a turn just when it comes round to the line or goes back that far, and the turn is whole just if it ran from line to line. A hand that circles onward from the line, in steps of less than half a turn, gets exactly one whole turn for each 360°.

**A turn counts just when it's whole, and has one buzz beginning in each sector, in order, and no others.** You choose two, three or four buzzes per turn, whose sectors are 80°, 70° and 60° wide. Changing the pattern or "Keep time" starts a new score.
- Proved: that rule for counting, and that a turn adds to the turns counted and the run only if it counts. The reason for a miss is true: too few buzzes, too many, or one that's early or late.

**Each turn is scored once and in order, within 0.15 seconds of the line, and its verdict never changes.**
- Proved: no move, frame, letting go or taking hold loses, repeats or reorders a turn, or changes a verdict or its marks. The score and the runs follow from those turns alone.
- Proved: a turn has its verdict by the first frame that's 111 ms or more after the report that ended it, plus the latest report's delay, even if the pointer falls silent. Letting go scores a whole turn that's waiting for its verdict, and adds it to the run if it counts.
- Only tested: the rest of the 0.15 seconds, which needs 60 reports and frames a second.

### The beat

**"Keep time" gives a click for each stroke, and never drifts.** Its tempo is from 20 to 50, each turn's first click is strong, and a guide goes round the dial with it. A beat starts on a strong click, at the tempo that you chose last, about 0.15 seconds later plus the sound output's latency. If the sound hasn't started within two seconds, the beat goes on without it. A new score restarts it. Each open tab keeps its own tempo, and a new visit starts with the one that was chosen last.
- Proved: each click is due within a millisecond of its exact time, however long the beat goes on and however often its tempo changes.
- Only tested: that a beat starts at your tempo, that its clicks are heard when they're due and stand out from the instrument, that each turn's first is the strong one, and that the guide keeps to them. On the built page, they keep within 5 ms for a minute, and through a stall of 300 ms.

**Changing the tempo never skips or doubles a click.** Use the slider, or Z for slower and X for faster. The change waits for the first strong click that's at least half a second away, even just after the beat has started. That click comes when it was due, and those after it are spaced for the new tempo. If several changes fall to that click, the last one wins.
- Proved: the clicks are due at those times, and no earlier click moves. Each is due one stroke after the one before, to within a millisecond, and all of a turn's strokes have one tempo.
- Only tested: that each click is then sounded once, and that the guide and "Show me" follow. On the built page, the clicks keep within 5 ms through a stall and through 600 changes in eight seconds.

**Neither the beat nor a change of tempo ever alters a buzz, a mark, whether a turn counts or how best runs are earned.**
- Proved: starting or silencing the beat, or changing its tempo, leaves the hand, the crank, the marks so far, the score, both runs, the recent turns and the habits as they were. Whether a turn counts depends only on its marks and on its being whole.
- Only tested: that the same hand then goes on to get the same buzzes and marks.

**Leaving the tab or its window silences the beat,** and lets go of the crank and the keys. Coming back restarts the beat, and keeps the score. A turn that's cranked by hovering, while another window has the focus, has no beat. It can count, but isn't in time and adds nothing to your habits.

### Playing in time

**A turn is in time just when it counts and each buzz began within 80 ms of its own click.** The first buzz belongs to the nearest strong click, or the earlier of two equally near, and the others to the clicks that follow. There are no clicks before a beat's first, so an earlier buzz is ahead of that one. The timing comes with the turn's verdict, and never changes. "Your habits" say how far ahead or behind each stroke tends to fall.
- Proved: that rule, going by when the clicks are due, so each turn is judged by the tempo of its own clicks. From one buzz of a turn in time to the next is one click's time, give or take 161 ms. Judging a turn that's off the beat finds the buzz that's furthest from its click, and the first of equals.
- Only tested: that those are the clicks that you hear, that the verdict names the buzz that was found, and working out your habits.

**A run in time is on successive strong clicks.** Any turn that isn't in time ends it, but it carries on through a change of tempo. A rest changes nothing until the next turn, which starts a new run in time, and still adds to your counts, your habits and your ordinary run.
- Proved: a turn in time adds to that run only if it belongs to the very next strong click after the previous turn's, in a beat with the same start, and otherwise starts a new run of 1. Any other turn ends it. The turns in time, and their run, follow from the same turns as the rest of the score.
- Only tested: that a restarted beat has a new start.

### Your records

**Your best run and "Fastest in time" never fall, and only your own turns at that pattern raise them.** The page remembers both for each pattern. "Fastest in time" needs six turns of a run in time, in a row at one tempo, so three at 40 and then three at 41 earn nothing. A turn's tempo is that of the clicks that it was judged by, and not one that's still waiting.
- Proved: recording a practice raises its pattern's best run to its longest run, and "Fastest in time" to the highest tempo at which it had six such turns, if those are higher. The other patterns are left alone.
- Checked by the compiler, from the limits in package.stet: only the player's file records a run or a tempo, only the pad turns her crank, and her file can't read the demonstration.
- Only tested: that each is recorded and stored, across reloads and tabs, and that the pad passes on just the pointer's moves.

### The melody and the sound

**The highest key that's down is the note that you hear.** Use the keys on the screen, or A to K and the row above, and follow any of three tunes. Those letters, and Z and X, go by their places on the keyboard, and a touch screen doesn't show them.
- Proved: the highest of the held keys is the note that's chosen.

**No stray letter, digit, punctuation mark or Shift cuts off a note that you hold, and nor does a change of tempo.** Opening the list of tunes or a context menu does let go of the keys, since the page wouldn't hear them come up. While the closed list has the focus, so does any key that opens it on some system: Space, Enter, Up, Down or F4.
- Only tested: every such key on each kind of control, and all kinds of changes of tempo during "Show me".

**The instrument sounds the same at any sample rate from 22.05 to 192 kHz.** At 70 turns a minute, a buzz makes it about 1.4 times as loud as the drone alone.
- Only tested: that the drone, a buzz, a key's knock and a click are each within 1.5 dB of what they are at 48 kHz, in four bands up to 5 kHz. On the built page, the pitch, the buzz, the volume and silence are checked, but not how soon they're heard.

### "Show me"

**"Show me" cranks the pattern and plays the tune, and never adds to your score.** If you're keeping time, it joins the beat without restarting it, so it can lead in for a little over a turn. Its cranking starts over when the tempo changes, and leads in slowly to the strong click that takes up the change, so the wheel never stops.
- Only tested: all of that, and that its every turn is in time at sensitivity 5.

**Once you touch a key, it leaves the melody to you,** through any change of tempo. It takes the melody back when you start it again, or change the pattern, the tune or "Keep time", unless you're holding a key.

## Limits

### Finding your circle

- **The bridge can sound before the circle is found.** For about the first half lap, the radius is a guess. A wide circle that starts near the middle of the pad can then read up to twice its speed, and buzz with no flick. That also happens when a small circle suddenly widens.
- **A turn can be scored as a miss before its circle is found,** however well it's played. Hovering in from the pad's edge, or starting on a long oval, can cost the first turn. A much smaller circle can take up to five laps to find, and cost two turns or more.
- **A hand may wander by about a fifth of its circle's width in each turn.** At two seconds a turn, that's 22 a second on the ring and 11 on the small circle. The dial's center trails behind, so from about a quarter, flicks in the middle of their sectors can be called early or late, and turns are lost.
- **A first counterclockwise turn may go unscored.** A new score expects you to go clockwise, and takes 40° to see that you don't. If you reach the line within that, the turn which starts there gets no verdict. The same goes for any later change of direction.

### Reading your flicks

- **Telling a flick from a tremor takes a moment.** A buzz may be heard up to 20 ms after the speed passes the upper threshold. Above sensitivity 5, a gentle flick from a pace near the lower threshold can look like a tremor for longer: about 100 ms on the small circle, and 40 ms on the ring. It's still marked and timed where it began. A hand that stops dead may ring for up to 60 ms after its speed falls below the lower threshold.
- **A flick or a lull that's too slight to tell from a tremor may go unheard,** though the chart shows it crossing a threshold. A flick has to gain about 8 along the rim on the pace before it, which is 4° on the ring and 8° on the small circle. A lull has to lose as much to a hand at the middle speed.
- **A buzz's mark and time are estimates.** Whole pixels can't show just where a swell that only grazes the threshold crossed it, so that mark is now and then over 10° out, mostly on a small circle. The time is within 20 ms for ordinary and hard flicks, on a circle that the dial has found, with 60 or more reports a second. So a buzz that's 60 to 100 ms from its click could be judged either way. A grazing swell, a jerk from a dead stop, or a flick whose reports are lost while the page stalls can be further out. Any latency in the mouse or the touch screen itself, before a report is stamped, counts as being behind.
- **50 ms of silence looks like a stop,** since a real stop mustn't ring on.
  - Lost reports are a silence, so 100 ms of them in mid-buzz can split it into two, each heard and marked. A flick whose reports are all lost may go unheard.
  - A delay that suddenly grows is one too. At 60 reports a second, it can grow by 30 ms from one to the next. From about 60 ms it can split a buzz or spoil a flick, and cost you that turn. A steady delay of over 200 ms is followed like a shorter one, but isn't promised, and every buzz is heard that late.
  - After a silence, a short move is taken for a start from rest. One of more than about 10° is spread over the whole silence, so a steady hand never buzzes there. But a flick from a dead stop is marked up to 30° late if it takes only 40 ms, and at 30 reports a second, slower ones can be late or unheard too. A hand that goes half a turn or more unseen is taken to have gone the other way.

### Hearing the beat

- **A click's time is when the browser says that it's heard,** which takes in the latency that it knows of in the sound's output. Some wireless headphones, televisions and browsers report too little, and then every habit reads behind by the difference. There's no setting to correct that. If the latency changes, a click or two may be out or missed. The instrument itself, and so "Show me", is still heard late by the whole latency.
- **A very late output holds up a change of tempo.** If the browser reports a latency of more than 0.65 seconds as the beat starts, a click that the change would move may be on its way already. So that none is skipped, the half second then grows by the excess.
- **Clicks are cued twelve ahead,** so a page that freezes for over three seconds can miss some. The rest keep their times.

### The rest of the page

- **"Show me" can miss at sensitivity 9,** if you're keeping time at 41 or faster. Its lead-in is then fast enough to buzz, which costs its first turn. At Two, from 42 up, that buzz never ends and no turn counts.
- **While "Show me" plays, "Your habits" are its own,** as are the turns and the runs in a row. Yours come back when it stops.
- **A browser doesn't lock its storage,** so if two tabs save within a few milliseconds, one's run or tempo may be lost.
- **The keyboard doesn't crank.** Without a pointer, you can play the melody over "Show me", but can't buzz or practice.

## Working on the code

    stet test           # the pointer's tests need Chromium
    stet test --scripts # also checks the built page's picture, sound, beat and keys, with Python
    stet prove
    stet release        # writes the site to site/dist

The scripts in slow/ take a few minutes, and say how to run them. The code is all in site/src.

| Part | Files |
|-|-|
| Rules | bridge, turns, crank, waiting, pattern, practice, best_runs, beat, beat_lemmas, timekeeping, fastest, keybox, placement |
| Following a hand | geometry, hand, speed_log, session |
| Teaching | coach, tunes, demo |
| Sound | signal, synth, speaker |
| State | player, metronome, melody, stage, saved |
| Views | app, pad, dial, shapes, scoreboard, beat_panel, bridge_panel, instrument, keyboard, tune_guide, primer |
| The tests' helpers | paths, flicks and rhythms make up hands, and feeds plays them to a session. Page tests use gestures for the pointer, and ears in place of the speaker. |

The page uses Stet's look, icons, storage and sound. It leaves out widgets/shortcuts, which runs a command on a press, because a note also has to hear its key come up. Z and X share the melody's handler, since the widget goes by a key's letter and not its place, and is off while the list of tunes has the focus. It leaves out extra/gestures, which gives pans and zooms, because the crank needs the pointer's timed path. The patterns are the look's segmented buttons and not widgets/tabs, since they set one dial and don't switch panels. A recent turn's reason goes in the verdict's line and not in widgets/tooltips, which needs a resting pointer or the keyboard's focus. The habits are one row of figures with nothing to sort, so they don't use extra/data_table.
