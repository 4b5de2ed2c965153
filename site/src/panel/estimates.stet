// A chart of what a study would find in a made-up world, beside the truth there.
import ../causal/study { Study }
import ../document
import ../findings
import ../numbers/world { World }
import ../wording { signed }

// Two numbers that differ by less than this only differ by rounding.
const rounding_error = 1e-7

pub view Estimates(plan: Study) {
  live made_up = World.of(document.drawn)
  live real = @made_up.real_effect(plan.cause, plan.outcome)
  live unadjusted = @made_up.estimate(plan.cause, plan.outcome, plan.selected)
  live chosen = @made_up.estimate(plan.cause, plan.outcome, findings.adjusted + plan.selected)

  (some(plain), some(hers)) = (@unadjusted, @chosen) else return

  // The scale grows in steps, so that most changes move one bar and leave the others still.
  reach = (max(@real.abs(), max(plain.abs(), hers.abs())) * 4.0 + 0.01).ceil() / 4.0

  <section class="topic">
    <h3>"What a very large study would find"</h3>
    <dl>
      <Bar label="Real effect" size={@real} real={@real} reach={reach}/>
      <Bar label="No adjustment" size={plain} real={@real} reach={reach}/>
      <Bar label="Your choice" size={hers} real={@real} reach={reach}/>
    </dl>
    <small class="muted">
      "This is a made-up, linear world, in standard deviations. Select an arrow to set its strength."
      if not plan.selected.is_empty() {
        " Both estimates are from within the sample, with the selection variables held fixed."
      }
    </small>
  </section>
}

view Bar(label: Str, size: F64, real: F64, reach: F64) {
  width = size.abs() / reach * 50.0

  <div class="estimate" class.wrong={(size - real).abs() > rounding_error}>
    <dt>{label}</dt>
    <dd class="track" aria-hidden="true">
      <span
        class="bar"
        style.left="{if size < 0.0 { 50.0 - width } else { 50.0 }}%"
        style.width="{width}%"
      ></span>
      <span class="truth" style.left="{50.0 + real / reach * 50.0}%"></span>
    </dd>
    <dd class="number">{signed(size)}</dd>
  </div>
}
