// What the browser remembers between visits.
import json { Json }
import storage
import ./beat { Tempo }
import ./best_runs { BestRuns }
import ./bridge { Sensitivity }
import ./fastest { Fastest }
import ./pattern { Pattern }
import ./practice { Practice }
import ./synth { Volume }
import ./timekeeping { Timekeeping }

pub data Settings { sensitivity: Sensitivity = 5, volume: Volume = 70, tempo: Tempo = 30 }
pub Settings is Json

live stored_settings = storage.slot("settings", Settings {})

pub live settings = @stored_settings.value
pub live limits = bridge.thresholds(@settings.sensitivity)

pub fn set_sensitivity(sensitivity: Sensitivity) {
  @stored_settings.change(it => it.sensitivity = sensitivity)
}

pub fn set_volume(volume: Volume) { @stored_settings.change(it => it.volume = volume) }

pub fn set_tempo(tempo: Tempo) { @stored_settings.change(it => it.tempo = tempo) }

live stored_runs = storage.slot("best_runs", BestRuns())

pub fn best_run(pattern: Pattern) -> Int { @stored_runs.value.at(pattern) }

pub fn record_run(practice: Practice) {
  if practice.longest_run <= best_run(practice.pattern) { return }
  @stored_runs.change(it => it.record(practice))
}

// This has a slot of its own, which a tab that still has an older page open can't overwrite.
live stored_fastest = storage.slot("fastest_in_time", Fastest())

pub fn fastest_in_time(pattern: Pattern) -> Tempo? { @stored_fastest.value.at(pattern) }

pub fn record_tempo(timed: Timekeeping) {
  if @stored_fastest.value.is_beaten_by(timed) { @stored_fastest.change(it => it.record(timed)) }
}
