// The worst error at each of the latest checks, against the tolerance.
import ../../share/bench { Bar }
import ../../src/gauge_report { CheckRow }
import ./words

const checks_shown = 10

// The scale ends at twice the tolerance, and a larger error is drawn at its edge.
fn height(error: Bar) -> Int { (-error.units * 45 / bench.tolerance.units).clamp(-90, 90) }

fn position(index: Int, count: Int) -> Int { 60 + (2 * index + 1) * 170 / count }

// `checks` has the latest first.
pub view DriftChart(checks: List<CheckRow>) {
  live shown = checks[..min(checks_shown, checks.size)].reversed()
  live heights = @shown.map(check => height(check.readings.worst_error()))

  <svg class="drift" viewBox="0 -100 400 220" role="img" aria-label="The worst error at each check">
    <rect x="60" y="-45" width="340" height="90" rx="4"/>
    <line class="zero" x1="60" x2="400"/>
    <text class="scale" x="54" y="-41">{words.error(bench.tolerance)}</text>
    <text class="scale" x="54" y="4">"0 bar"</text>
    <text class="scale" x="54" y="49">{words.error(-bench.tolerance)}</text>
    for index in 1..@shown.size {
      <line
        x1={position(index - 1, @shown.size)}
        y1={@heights[index - 1]}
        x2={position(index, @shown.size)}
        y2={@heights[index]}
      />
    }
    for index, check in @shown {
      x = position(index, @shown.size)
      <circle cx={x} cy={@heights[index]} r="6" class.failed={not check.readings.passes()}/>
      <text x={x} y="114">{check.number}</text>
    }
    <text class="scale" x="54" y="114">"Check"</text>
  </svg>
}
