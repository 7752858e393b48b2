stet 56 sha384:658c0ceddce032c2ec93ad0d6c2df790ca35b82e3f3ce2910de0543e517042ed50e513aa28f6096ac7d51be6bb79e9c1

// The sites that the page may load from or send to. It checks each address against this as it runs (stet doc NEEDS, Pages).
limits site
  may connect to self

  // Only the player's own turns reach her best runs. Her session alone is saved, only the pad turns
  // its crank, and the file that keeps it can't get at the demonstration.
  only site/src/saved may use Storage.set
  only site/src/player may use site/src/saved.record_run, site/src/saved.record_tempo
  only site/src/pad may use site/src/player.take_hold, site/src/player.move_to
  only site/src/session may use site/src/practice.Practice.record
  only site/src/practice may use site/src/timekeeping.Timekeeping.record
  only site/src/metronome may use site/src/player.set_beat_start, site/src/player.change_tempo
  only site/src/player, site/src/demo may use site/src/session.Session.set_beat_start
  only site/src/stage may use site/src/demo.stet
  only site/src/app, site/src/pad may use site/src/stage.stet

  // Where the dial is drawn is a matter for the pad's picture alone.
  only site/src/pad may use site/src/placement.stet

ui site/
