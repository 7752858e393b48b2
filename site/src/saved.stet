// What the browser remembers between visits.
import json { Json }
import storage
import ./synth { Volume }

pub data Settings { volume: Volume = 70 }
pub Settings is Json

live stored_settings = storage.slot("settings", Settings {})

pub live settings = @stored_settings.value

pub fn set_volume(volume: Volume) { @stored_settings.change(it => it.volume = volume) }
