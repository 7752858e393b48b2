// What the browser remembers between visits.
import json { Json }
import storage
import ./bridge { Sensitivity }
import ./pattern { Pattern }
import ./synth { Volume }

pub data Settings { sensitivity: Sensitivity = 5, volume: Volume = 70 }
pub Settings is Json

live stored_settings = storage.slot("settings", Settings {})

pub live settings = @stored_settings.value
pub live limits = bridge.thresholds(@settings.sensitivity)

pub fn set_sensitivity(sensitivity: Sensitivity) {
  @stored_settings.change(it => it.sensitivity = sensitivity)
}

pub fn set_volume(volume: Volume) { @stored_settings.change(it => it.volume = volume) }

// The most turns in a row that have counted, by the pattern's name.
data BestRuns { turns: Map<Text, Int> = Map() }
BestRuns is Json

live best_runs = storage.slot("best_runs", BestRuns {})

pub fn best_run(pattern: Pattern) -> Int { @best_runs.value.turns.get(pattern.name) else 0 }

pub fn record_run(pattern: Pattern, run: Int) {
  if run <= best_run(pattern) { return }
  @best_runs.change(it => it.turns[pattern.name] = max(run, it.turns.get(pattern.name) else 0))
}
