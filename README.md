# The Buzzing Hurdy-Gurdy

A wheel fiddle to play in the browser. Circle the pointer to turn the wheel, and flick it at chosen points of the turn to make the loose bridge bark out a rhythm. The page synthesizes all of its sound, a sample at a time.

It's written in Stet, whose pages are experimental, and it has only been tried in Chromium. The sound needs https or a local address.

    stet run --watch    # serves the page
    stet test           # the pointer's tests need Chromium
    stet test --scripts # also checks the built page's picture, sound, beat and keys, with Python
    stet prove
    stet release        # writes the site to site/dist

The scripts in slow/ take a few minutes, and say how to run them.

The figures below come from made-up hands. Distances are in 520ths of the pad's width, which are about pixels on a laptop. The dial's ring is 220 across, and "the small circle" is 110. An ordinary flick adds 50° over 130 ms.

## Playing

- **Crank.** Press on the dial and draw slow circles, in either direction. The dial finds the center of your circle and follows it. On a trackpad, turn on "Crank without holding the button".
- **Buzz.** Flick onward, and then ease off. The chart shows your speed against the bridge's two thresholds, which Sensitivity moves.
- **Practice.** Choose two, three or four buzzes per turn. Each turn gets a verdict, and your best run at each pattern is remembered. Tap a recent turn, or choose it with Tab and Enter, to see its reason.
- **Keep time** gives a click for each stroke, at 20 to 50 turns a minute, and a guide to follow round the dial. Each turn's first click is stronger. The page then also says which turns were in time, how far ahead or behind each stroke tends to fall, and your fastest tempo at each pattern.
- **Change the tempo as you play,** with Z for slower and X for faster, or with the slider. The beat takes it up at the first strong click that's at least half a second away. The crank, your score and your habits all carry on.
- **Melody.** Use the keys on the screen, or A to K and the row above. There are three tunes to follow.
- **Show me** cranks the pattern and plays the tune, at your tempo if you're keeping time. Touch a key, and it leaves the melody to you, through any change of tempo. It never adds to your score.

## The rules that it keeps

The proofs cover the rules behind the page, in calls that don't panic. Two things are only tested, for every rule below:
- **Reading your hand.** From the pointer, the page estimates your center, where you are on the circle, how fast you're going, and where and when each flick began. The proofs take those estimates as true.
- **The page around the rules.** That's passing on the pointer, the keys, the sliders and the frames, and all that's drawn, worded, played or stored.

"The line" is where one turn ends and the next begins, 45° before the top. Your "pace" is your speed with any tremor taken out.

**A buzz begins only above one speed, and ends only below a lower one or on letting go.** Crossing a threshold counts once it's more than a tremor could do. So to end a buzz, your pace has to drop below the midpoint of the two thresholds. To begin one, it has to rise above that midpoint, or above your slowest pace since the last buzz.
- Proved: a buzz begins and ends just then, going by the estimates. At any one sensitivity, no speed within 12 turns a minute of the one that began or ended a buzz can undo that. A crank with no speed never buzzes.
- Only tested: that the dial finds the center of shaky, oval and wandering circles, wherever it was before. On a circle that the dial has found, a steady hand with no tremor doesn't buzz below the threshold, even if its pointer misses reports or sends them late.

**A hand at a steady pace begins one buzz at most, however long it goes on.** That's on a circle that the dial has found, at least 110 across, with 60 or more reports a second. It holds at every sensitivity, for a tremor of up to 3 either way, in any direction, 4 to 12 times a second.
- Proved: one buzz begins at most, as long as the estimates all fit one steady pace, and never show a fast hand as standing still.
- Only tested: that a steady hand gives such estimates, and so the promise itself. The tests try all kinds of such tremors.

**A steady delay of up to 200 ms neither makes the bridge stutter nor costs you a turn.** A report's delay is the time from its stamp until it reaches the page. If that's steady or changes slowly, you get the buzzes, marks, verdicts and timings of a prompt pointer, only that much later. No report is held back, and each promise here of how soon the page responds counts from a report's arrival.
- Proved: no frame takes your hand to have stopped until 50 ms after its latest report arrived.
- Only tested: the promise itself, by comparing all kinds of late hands with prompt ones, and that the built page measures the delay.

**A buzz is marked and judged where the hand went above the upper threshold.** It's heard a moment later, since the speed is averaged over 60 ms. On a steady circle that the dial has found, with a pointer that reports 60 times a second or more, the mark is within 10° of that place. That holds for gentle and hard flicks, at any sensitivity and in either direction, but not for the sharpest from a dead stop.
- Proved: the crank marks a buzz at the place that it's told the flick began, wherever the handle is by the time that it's heard. The exception is a flick that may still be a tremor when a verdict is due, which is judged afresh from there.
- Only tested: that it's told the right place, and so the 10°. The tests use made-up hands whose motion is known exactly. A pointer that reports whole pixels can't show just where a swell that only grazes the threshold crossed it, so that mark is now and then further out, mostly on a small circle.

**A turn ends when the hand comes round to the line, or goes back by more than 40°.**
- Proved: it ends then, and at no other move. It's whole just if it ran from line to line. A hand that has come round to the line and circles onward, in steps of less than half a turn, gets exactly one whole turn for each 360°.

**Each buzz belongs to exactly one turn,** which is the one that its mark lies in, even if the hand is over the line when it's heard.
- Proved: each buzz that begins adds one mark to one turn, and no move of the crank loses or repeats a mark, or changes where one began. If the new turn has no buzz yet and hasn't reached the mark's place, the mark goes to the turn that's waiting for its verdict.
- Proved: a turn waits at least 60 ms for such a buzz, unless the hand lets go or ends another turn first.
- Only tested: that it waits up to 110 ms for one that may yet be a tremor, that this is long enough, and that a swell which is still in doubt then isn't marked in the wrong turn.

**Each turn that ends is scored once, and in order.**
- Proved: no move, frame, letting go or taking hold loses, repeats or reorders a turn. The score and the runs follow from those turns alone.

**A turn's verdict comes within 0.15 seconds of the line, and never changes.**
- Proved: a turn has its verdict by the first frame that's 111 ms or more after the report that ended it, plus the latest report's delay, even if the pointer falls silent. Letting go scores a whole turn that's waiting for its verdict, and adds it to the run if it counts.
- Proved: nothing that the hand does afterward changes a verdict or its marks.
- Only tested: the rest of the 0.15 seconds, which needs 60 reports and frames a second.

**The marks that you see are the ones that were judged.**
- Proved: the recent turns are the last six whole ones, in order, each with the marks that it was judged on and the verdict that they earn. In a practice, any earlier turns on the dial are the latest that ended. A mark's color goes by the same sectors as the verdict.
- Only tested: that the dial keeps its earlier turns.

**The whole dial is in sight, wherever you circle.** Its hub is at your center whenever that's at least 100 from every edge of the pad, and otherwise stops there. Away from the middle it shrinks smoothly, to 45% at the least, though its marks and numbers shrink less. It never shows through the verdict, the scores or the buttons.
- Proved: the hub is at your center when that's at least 100 from every edge. The space for the dial always lies inside the pad, and is the full size in the middle.
- Checked by the compiler: only the pad's file uses that placement.
- Only tested: where the hub stops near an edge, that every shape is drawn within that space and can be read on a phone, that it shrinks smoothly, and that turns count near the edges.

**A pattern counts only when the turn has the right number of buzzes in the right sectors.**
- Proved: a turn counts if and only if it's whole, and has one buzz beginning in each sector, in order, and no others. Recording a turn adds to the score and the run only if it counts. The reason for a miss is true: too few buzzes, too many, or one that's early or late.

**A best run never falls, and only your own turns at that pattern raise it.**
- Proved: recording a practice raises its pattern's best run to the most turns in a row that counted, if that's more. The other patterns are left alone.
- Checked by the compiler, from the limits in package.stet: only the player's file records a run, only the pad turns her crank, and her file can't read the demonstration.
- Only tested: that each run is recorded and stored, across reloads and tabs, and that the pad passes on just the pointer's moves. A browser doesn't lock its storage, so if two tabs save within a few milliseconds, one's run may be lost.

**The beat never drifts, and never changes a buzz, a mark, whether a turn counts or how best runs are earned.**
- Proved: each click is due within a millisecond of its exact time, however long the beat goes on and however often its tempo changes. Starting or silencing the beat leaves the crank, the marks so far and the score as they were. Whether a turn counts depends only on its marks and on its being whole.
- Only tested: that the same hand then goes on to get the same buzzes and marks, with a beat or without, and through any change of tempo.
- Only tested: that the clicks are heard when they're due, that each turn's first is the strong one, that they stand out from the instrument, and that the guide keeps to them. On the built page, they keep within 5 ms for a minute, and through a stall of 300 ms.

**Changing the tempo never skips or doubles a click.** The change waits for the first strong click that's at least half a second away. That click comes when it was due, and the clicks after it are spaced for the new tempo. If several changes fall to that click, the last one wins. A beat that starts or restarts has the tempo that you chose last.
- Proved: the clicks are due at those times, and no earlier click moves. Whatever the changes, each click is due one stroke after the one before, to within a millisecond, and all of a turn's strokes have one tempo.
- Only tested: that each click is then sounded once, that a new score's beat starts at your tempo, and that the guide and "Show me" follow. On the built page, the clicks keep within 5 ms through a stall and through 600 changes in eight seconds.

**Changing the tempo never changes a buzz, a mark or whether a turn counts.**
- Proved: the change itself leaves the hand, the crank, the marks so far, the score, both runs, the recent turns and the habits as they were.
- Only tested: the buzzes and marks that come after it, as for the beat above.

**A turn is in time just when it counts and each buzz began within 80 ms of its own click.** The first buzz belongs to the nearest strong click, or the earlier of two equally near, and the others to the clicks that follow. That comes with the turn's verdict, and never changes.
- Proved: that rule, going by when the clicks are due, so each turn is judged by the tempo of its own clicks. A buzz is timed at the same moment as it's marked. The turns in time, and the run of them, follow from the same turns as the rest of the score.
- Proved: any turn that isn't in time ends that run. One that's in time adds to it only if it belongs to the very next strong click after the previous turn's, in a beat with the same start, and otherwise starts a new run of 1.
- Proved: from one buzz of a turn that's in time to the next is one click's time, give or take 161 ms. Judging a turn that's off the beat finds the buzz that's furthest from its click, and the first of equals.
- Only tested: that those are the clicks that you hear, that the verdict names the buzz that was found, working out your habits, and that every turn of "Show me" is in time at sensitivity 5.

**"Fastest in time" never falls.** Only six of your own turns in time at that pattern, on six successive strong clicks at one tempo, raise it.
- Proved: recording a practice raises its pattern's "Fastest in time" to the highest tempo at which it had six turns in time on successive strong clicks, if that's higher. Nothing else changes, and the other patterns are left alone.
- Checked by the compiler: only the player's file records a tempo, and it can't read the demonstration.
- Only tested: that a restarted beat has a new start, and that the tempo is recorded and stored, across reloads and tabs. As with best runs, one of two saves within a few milliseconds may be lost.

**Neither a stray letter nor a change of tempo cuts off a note that you hold.** Nor does a digit, a punctuation mark or Shift.
- Only tested: every such key on each kind of control, and all kinds of changes of tempo during "Show me".

**The instrument sounds the same at any sample rate from 22.05 to 192 kHz.** At 70 turns a minute, a buzz makes it about 1.4 times as loud as the drone alone.
- Only tested: that the drone, a buzz, a key's knock and a click are each within 1.5 dB of what they are at 48 kHz, in four bands up to 5 kHz.

It's also proved that the highest of the held keys is the note that's chosen, that the chart's record ends in a buzz just while one sounds, and that it's at rest on letting go and on taking hold. Page tests use a stand-in for the speaker, and test/page_makes_sound.py listens to the built page through the browser's audio thread. It checks the pitch, the buzz, the volume and silence, but not how soon they're heard.

## Limits

- **Telling a flick from a tremor takes a moment.** A buzz may be heard up to 20 ms after the speed passes the upper threshold. A hand that stops dead may ring for up to 60 ms after its speed falls below the lower one.
- **A gentle flick can be heard later than that.** Above sensitivity 5, one from a pace near the lower threshold can still look just like a tremor after 20 ms. It's heard as soon as it can be told from one, which can be about 100 ms late on the small circle and 40 ms on the ring. It's still marked and timed where it began.
- **A flick or a lull that's too slight to tell from a tremor may go unheard,** though the chart shows it crossing a threshold. A flick has to gain about 8 along the rim on the pace before it, which is 4° on the ring and 8° on the small circle. A lull has to lose as much to a hand at the middle speed.
- **The bridge can sound before the circle is found.** For about the first half lap, the radius is a guess. A wide circle that starts near the middle of the pad can then read up to twice its speed, and buzz with no flick. That also happens when a small circle suddenly widens.
- **A turn can be scored as a miss before its circle is found,** however well it's played. Hovering in from the pad's edge, or starting on a long oval, can cost the first turn, and a circle that shrinks a lot can cost two or more.
- **A hand may wander by about a fifth of its circle's width in each turn.** At two seconds a turn, that's 22 a second on the ring and 11 on the small circle. The dial's center trails behind, so from about a quarter, flicks in the middle of their sectors can be called early or late, and turns are lost.
- **A first counterclockwise turn may go unscored.** A new score expects you to go clockwise, and takes 40° to see that you don't. If you reach the line within that, the turn which starts there gets no verdict. The same goes for any later change of direction.
- **50 ms of silence is the sign of a stop,** since a real stop mustn't ring on. A pointer that stops looks just like one whose reports are lost, so a silence of 100 ms in mid-buzz can split it into two, each heard and marked.
- **A delay that suddenly grows is a silence too,** since that counts from the last report's arrival. At 60 reports a second, it can grow by 30 ms from one to the next. More looks like a stop, so from about 60 ms it can split a buzz in two, or spoil a flick, and cost you that turn. A steady delay of over 200 ms is followed like a shorter one, but isn't promised, and every buzz is heard that late.
- **A move of more than about 10° after a silence is spread over all of it,** so a steady hand never buzzes there. But a flick whose reports are all lost may go unheard. And one from a dead stop is marked up to 30° late if it takes only 40 ms. At 30 reports a second, slower ones can be late or unheard too.
- **A buzz's time is an estimate** of when the hand went above the upper threshold, and not of when it was heard. It's within 20 ms for ordinary and hard flicks, on a circle that the dial has found, with 60 or more reports a second. So a buzz that's 60 to 100 ms from its click could be judged either way. A swell that only grazes the threshold, a jerk from a dead stop, or a flick whose reports are lost while the page stalls can be further out. Any delay in the mouse or the touch screen itself, before a report is stamped, counts as being behind.
- **A click's time is when the browser says that it's heard,** which takes in the delay that it knows of in the sound's output. Some wireless headphones, televisions and browsers report too little, and then every habit reads behind by the difference. There's no setting to correct that. If the delay changes, a click or two may be out or missed. The instrument itself, and so "Show me", is still heard late by the whole delay.
- **A very late output holds up a change of tempo.** If the browser reports a delay of more than 0.65 seconds as the beat starts, a click that the change would move may be on its way already. So that none is skipped, the half second then grows by the excess.
- **Clicks are cued twelve ahead,** so a page that freezes for over three seconds can miss some. The rest keep their times.
- **"Show me" can miss at sensitivity 9,** if you're keeping time at 41 or faster. Its lead-in is then fast enough to buzz, which costs its first turn. At Two, from 42 up, that buzz never ends and no turn counts.
- **While "Show me" plays, "Your habits" are its own,** as are the turns and the runs in a row. Yours come back when it stops.
- **The keyboard doesn't crank.** Without a pointer, you can play the melody over "Show me", but can't buzz or practice.

## Where the brief was silent

- Turns meet at a line 45° before the top, so a first buzz that's slightly early isn't given to the turn before.
- Sectors are 80°, 70° and 60° wide, for two, three and four buzzes. Only where a buzz begins is judged.
- A whole turn runs from line to line. Letting go, or going back by more than 40°, breaks it off. That ends the run, but isn't scored as an attempt.
- Slipping back over the line doesn't reopen a turn. Once it has its verdict, a buzz that begins there is a stray in the new one.
- The center is fitted to about the last lap of the circle that was found, or to more if that's too straight to show a center. So a much smaller circle can take up to five laps to find. A circle that's less than about a tenth of the pad's width across is taken for a tremor, and doesn't move it.
- After a silence, a short move is taken for a start from rest. A hand that goes half a turn or more unseen is taken to have gone the other way.
- A flick that's let go before it's heard makes no buzz, and leaves no mark.
- Changing the pattern or "Keep time" starts a new score, and restarts the beat on a strong click.
- A rest changes nothing until the next turn, which then starts a new run in time. That turn still adds to your counts, your habits and your ordinary run. Tempos that were saved with rests in them stay.
- A run in time carries on through a change of tempo, but "Fastest in time" still needs six in a row at one tempo. So three at 40 and then three at 41 earn nothing. A turn's tempo is that of the clicks that it was judged by, and not one that's still waiting.
- Z and X go by their places on the keyboard, and a touch screen doesn't show them, as with the melody keys.
- Leaving the tab or its window lets go of the crank and the keys, and silences the beat. Coming back restarts the beat, and keeps the score.
- A beat's first click comes about 0.15 seconds after it starts, plus the output's delay. If the sound hasn't started within two seconds, the beat goes on without it. There are no clicks before the first, so an earlier buzz is ahead of that one. A change of tempo in that moment waits for a strong click like any other.
- A turn that's cranked by hovering, while another window has the focus, has no beat. It can count, but isn't in time and adds nothing to your habits.
- Each open tab keeps its own tempo, and a new visit starts with the one that was chosen last.
- A chosen turn's reason takes the place of the verdict until the next whole turn.
- "Show me" joins the beat without restarting it, so it can lead in for a little over a turn. Its cranking starts over when the tempo changes, and leads in slowly to the strong click that takes up the change, so the wheel never stops.
- "Show me" takes the melody back when you start it again, or change the pattern, the tune or "Keep time", unless you're holding a key.
- Opening the list of tunes or a context menu lets go of the keys, since the page wouldn't hear them come up. While the closed list has the focus, so does any key that opens it on some system: Space, Enter, Up, Down or F4.

## The code

It's all in site/src.

| Part | Files |
|-|-|
| Rules | bridge, turns, crank, pattern, practice, best_runs, beat, beat_lemmas, timekeeping, fastest, keybox, placement |
| Following a hand | geometry, hand, speed_log, session |
| Teaching | coach, tunes, demo |
| Sound | signal, synth, speaker |
| State | player, metronome, melody, stage, saved |
| Views | app, pad, dial, shapes, scoreboard, beat_panel, bridge_panel, instrument, keyboard, tune_guide, primer |

The page uses Stet's look, icons, storage and sound. It leaves out widgets/shortcuts, which runs a command on a press, because a note also has to hear its key come up. Z and X share the melody's handler, since the widget goes by a key's letter and not its place, and is off while the list of tunes has the focus. It leaves out extra/gestures, which gives pans and zooms, because the crank needs the pointer's timed path. The patterns are the look's segmented buttons and not widgets/tabs, since they set one dial and don't switch panels. A recent turn's reason goes in the verdict's line and not in widgets/tooltips, which needs a resting pointer or the keyboard's focus. The habits are one row of figures with nothing to sort, so they don't use extra/data_table.
