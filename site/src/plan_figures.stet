// What a plan could leave at worst, beside what the free tests alone could.
import ../../src/suggestions { Figures }
import ./bar { Bar }

pub view PlanFigures(figures: Figures, has_plan: Bool = true) {
  <div class="figures">
    <Figure label="Untried harmless tests alone" left={figures.free} possible={figures.possible}/>
    if has_plan {
      <Figure label="With this plan too" left={figures.planned} possible={figures.possible}/>
    }
  </div>
}

view Figure(label: Str, left: Int?, possible: Int) {
  <div class="figure">
    <small class="muted">{label}</small>
    if left is some(count) {
      <p>"At worst, " <strong>"{count} of {possible}"</strong> " left"</p>
      <Bar part={count} whole={possible}/>
    } else {
      <p><strong>"No figure"</strong> ", since our table is too large to work one out"</p>
    }
  </div>
}
