// A test's column, as the mineral table and a merge's preview both show it.
import ../../src/minerals { ListedMineral }
import ../../src/reference { Test }

pub fn heading(test: Test) -> Text {
  if test.is_retired { return "{test.terms.name} (retired)" }
  if test.terms.mark is none { test.terms.name } else { "{test.terms.name} (marks)" }
}

pub view TableCell(mineral: ListedMineral, test: Test) {
  live cell = mineral.details.cells.first_where(it => it.test_id == test.id)
  live outcomes = test.outcomes.filter(it => @cell is some(cell) and cell.outcome_ids.has(it.id))

  if @outcomes.is_empty() {
    <span class="results muted" role="img" aria-label="Blank">"—"</span>
  } else {
    <span class="results">{@outcomes.map(outcome => outcome.label).join(" / ")}</span>
  }
}
