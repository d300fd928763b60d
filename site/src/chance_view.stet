// How close the real pairs are, beside how close luck comes.
import ./chance { Bin }
import ./session
import ./work { SureSigmas }

const plot_width = 360.0
const plot_height = 300.0
const left = 14.0
const baseline = 262.0
const tallest = 225.0
const pixels_a_sigma = 66.0

pub view ChanceCheck() {
  live sure = session.sure_sigmas

  <section class="check chance">
    <h2>"Matches, and luck"</h2>
    <p class="muted">
      "Blue is how far each mark is from its nearest partner. "
      "Pink is the same after the marks are moved to where they don't belong."
      if session.has_volunteers {
        " The marks that seem to be of one galaxy count as one, at their mean."
      }
    </p>
    <Histogram/>
    <p class="finding">
      "Of the {session.trials.real_within(@sure).with_commas()} marks within "
      "{@sure.to_fixed(1)}σ of a partner, "
      <strong>"about {session.chance_matches.to_fixed(1)} are there by luck"</strong>
      ". A misplaced mark lands that close {(100.0 * session.trials.rate(@sure)).to_fixed(1)}% "
      "of the time."
    </p>
    <label>
      "Match a lone pair without asking, up to {@sure.to_fixed(1)}σ"
      <input
        type="range"
        min="1"
        max="5"
        step="0.5"
        value={@sure}
        on.change={session.set_sure_sigmas(SureSigmas.of(value) else return)}
      />
    </label>
  </section>
}

view Histogram() {
  live bins = session.trials.histogram()
  live pixels_a_mark =
    tallest / max(@bins.map(bin => max(F64(bin.real), bin.by_luck)).max() else 0.0, 1.0)
  live limit = x_of(session.sure_sigmas)

  <svg
    class="plot"
    viewBox="0 0 {plot_width} {plot_height}"
    role="img"
    aria-label="Marks by their distance from the nearest partner"
  >
    <rect class="accepted" x={left} y="2" width={@limit - left} height={baseline - 2.0}/>
    <text class="limit" x={@limit - 5.0} y="15">"up to {session.sure_sigmas.to_fixed(1)}σ"</text>
    for place, bin in @bins key place { <Bars bin={bin} pixels_a_mark={@pixels_a_mark}/> }
    <path class="axis" d="M{left} {baseline}H{x_of(5.0)}"/>
    for sigmas in 0..=5 {
      <text x={x_of(F64(sigmas))} y={baseline + 15.0}>"{sigmas}σ"</text>
    }
    <text x={x_of(2.5)} y={plot_height - 4.0}>"distance, in combined standard errors"</text>
  </svg>
}

view Bars(bin: Bin, pixels_a_mark: F64) {
  (x, width) = (x_of(bin.from) + 1.5, x_of(bin.to) - x_of(bin.from) - 3.0)
  (real, by_luck) = (F64(bin.real) * pixels_a_mark, bin.by_luck * pixels_a_mark)

  <rect class="real" x={x} y={baseline - real} width={width} height={real}/>
  <rect
    class="luck"
    x={x + width / 4.0}
    y={baseline - by_luck}
    width={width / 2.0}
    height={by_luck}
  />
  <text class="count" x={x + width / 2.0} y={baseline - max(real, by_luck) - 4.0}>
    "{bin.real}"
  </text>
}

fn x_of(sigmas: F64) -> F64 { left + sigmas * pixels_a_sigma }
