// The crank's speed over the last few seconds. Times are in milliseconds.
import ./bridge { Speed }

pub const span = 4000.0

// A fast mouse reports far more often than a chart can show.
const least_gap = 12.0

pub data Sample { time: F64, speed: Speed, is_buzzing: Bool }

pub type SpeedLog { pub readonly samples: List<Sample> = [] }

pub fn SpeedLog.new() -> SpeedLog { SpeedLog {} }

pub fn SpeedLog.latest_time(self) -> F64 { @samples.last()?.time else 0.0 }

pub spec fn SpeedLog.ends_in_buzz(self) -> Bool {
  opaque

  @samples.last()?.is_buzzing else false
}

pub spec fn SpeedLog.ends_at_rest(self) -> Bool {
  opaque

  (@samples.last()?.speed else 0) == 0
}

pub fn SpeedLog.add(edit self, sample: Sample) {
  claim @ends_in_buzz() == sample.is_buzzing

  is_crowded = sample.time - @latest_time() < least_gap
  if is_crowded and @samples.last()?.is_buzzing == sample.is_buzzing { return }
  @push(sample)
}

// The crank stands still at `time`. The chart joins each sample to the next, so a rest needs one of
// these at each end, however crowded they are.
pub fn SpeedLog.add_rest(edit self, time: F64) {
  claim @ends_at_rest() and not @ends_in_buzz()

  @push(Sample { time, speed: 0, is_buzzing: false })
}

fn SpeedLog.push(edit self, sample: Sample) {
  time = max(sample.time, @latest_time())
  @samples.retain(kept => kept.time >= time - span)
  @samples.push(Sample { ..sample, time })
}

// When each buzz began and ended.
pub fn SpeedLog.buzzes(self) -> List<(F64, F64)> {
  var found = List<(F64, F64)>(), was_buzzing = false
  for sample in @samples {
    if was_buzzing {
      found[found.size - 1].1 = sample.time
    } else if sample.is_buzzing {
      found.push((sample.time, sample.time))
    }

    was_buzzing = sample.is_buzzing
  }

  found
}

test "old and crowded samples are dropped, but not the ends of a buzz" {
  var log = SpeedLog()
  for (time, is_buzzing) in [
    (0, true), (900, false), (905, false), (906, true), (910, false), (4500, true),
  ] {
    log.add(Sample { time: F64(time), speed: 50, is_buzzing })
  }

  expect log.samples.map(sample => sample.time) == [900.0, 906.0, 910.0, 4500.0]
  expect log.buzzes() == [(906.0, 910.0), (4500.0, 4500.0)]
}
