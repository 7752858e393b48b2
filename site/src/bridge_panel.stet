// The bridge's sensitivity, and a chart of the crank's speed against the two thresholds.
import ./bridge { Thresholds }
import ./geometry { Point }
import ./saved
import ./shapes
import ./speed_log { SpeedLog }

const plot_width = 500.0
const plot_height = 150.0

pub view BridgePanel(log: SpeedLog, speed: Int) {
  <section class="panel bridge-panel">
    <header>
      <h2>"The loose bridge"</h2>
      <label>
        "Sensitivity"
        <input
          type="range"
          min={bridge.least_sensitivity}
          max={bridge.most_sensitivity}
          value={saved.settings.sensitivity}
          on.input={saved.set_sensitivity(value)}
        />
      </label>
      <strong class="setting">"{saved.settings.sensitivity}"</strong>
    </header>
    <div class="chart">
      <Plot log={log} limits={saved.limits}/>
      <div class="legend">
        <p class="speed"><strong>"{speed}"</strong>" turns a minute"</p>
        <p class="start">"Buzz begins above {saved.limits.start}"</p>
        <p class="stop">"and ends below {saved.limits.stop}"</p>
      </div>
    </div>
  </section>
}

view Plot(log: SpeedLog, limits: Thresholds) {
  live points =
    log.samples.map(sample => Point { x: x_of(sample.time, log), y: y_of(sample.speed) })

  <svg
    id="plot"
    viewBox="0 0 {plot_width} {plot_height}"
    preserveAspectRatio="none"
    role="img"
    aria-label="The crank's speed over the last four seconds"
  >
    for i, (from, to) in log.buzzes() key i {
      <rect x={x_of(from, log)} width={x_of(to, log) - x_of(from, log)} height={plot_height}/>
    }
    <path class="start" d="M 0 {y_of(limits.start)} H {plot_width}"/>
    <path class="stop" d="M 0 {y_of(limits.stop)} H {plot_width}"/>
    <polyline points={@points.map(shapes.coordinates).join(" ")}/>
  </svg>
  if log.samples.is_empty() {
    <p class="blank">"Your cranking speed will be drawn here."</p>
  }
}

fn x_of(time: F64, log: SpeedLog) -> F64 {
  plot_width * (1.0 - (log.latest_time() - time) / speed_log.span)
}

// A speed that's off the chart runs along its top.
fn y_of(speed: Int) -> F64 { max(plot_height - F64(speed), 1.0) }
