// What a test might tell us.
import ../../src/prospects { Forecast }
import ./bar { Bar }

pub view WorstCase(forecast: Forecast) {
  <div class="worst-case">
    <p>"At worst, " <strong>"{forecast.worst_case} of {forecast.possible}"</strong> " left"</p>
    if verdict(forecast) is some(words) { <small>{words}</small> }
    <Bar part={forecast.worst_case} whole={forecast.possible}/>
  </div>
}

fn verdict(forecast: Forecast) -> Text? {
  if forecast.branches.all(branch => branch.names.size == forecast.possible) {
    return "Can't rule anything out"
  }

  if forecast.possible == 1 { return "Only a double check" }
  if not can_tell_apart(forecast) { return "Can't tell them apart" }
  if forecast.worst_case == forecast.possible { return "May rule nothing out" }
  if forecast.worst_case == 1 { return "Tells them all apart" }
  none
}

// Whether any result would rule out some of the candidates and keep others.
pub fn can_tell_apart(forecast: Forecast) -> Bool {
  forecast.branches.any(branch => 0 < branch.names.size < forecast.possible)
}

pub view Branches(forecast: Forecast) {
  <dl class="facts branches">
    for branch in forecast.branches {
      <dt>{branch.label}</dt>
      <dd class.muted={branch.names.is_empty()}>
        if branch.names.is_empty() { "Nothing in our table" } else { {branch.names.join(", ")} }
      </dd>
    }
  </dl>
  if not forecast.blanks.is_empty() {
    <p class="muted blanks">
      "Our table is blank here for {forecast.blanks.join(", ")}, which would stay whatever the result."
    </p>
  }
}
