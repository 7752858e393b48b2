// What the browser remembers between visits.
import json { Json }
import storage
import ./bridge { Sensitivity }
import ./synth { Volume }

pub data Settings { sensitivity: Sensitivity = 5, volume: Volume = 70 }
pub Settings is Json

live stored_settings = storage.slot("settings", Settings {})

pub live settings = @stored_settings.value
pub live limits = bridge.thresholds(@settings.sensitivity)

pub fn set_sensitivity(sensitivity: Sensitivity) {
  @stored_settings.change(it => it.sensitivity = sensitivity)
}

pub fn set_volume(volume: Volume) { @stored_settings.change(it => it.volume = volume) }
