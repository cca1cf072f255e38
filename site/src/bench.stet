// The curators' list of every specimen.
import fields
import extra/data_table { DataTable, FilterOption }
import widgets/relative_time { RelativeTime }
import ../../src/summaries { Stage, Summary }
import ./stage { StageBadge, answer_so_far, stage_label }

data Row {
  id: Text,
  name: Text,
  label: Text,
  owner: Text,
  is_mine: Bool,
  stage: Stage,
  possible: Int,
  answer: Text,
  latest: Text,
  latest_at: Moment,
}

Row is fields.Fields

fn Row.new(summary: Summary) -> Row {
  Summary { id, name, label, owner_name, is_mine, stage, possible, latest, .. } = summary
  Row {
    id,
    name,
    label,
    owner: owner_name,
    is_mine,
    stage,
    possible,
    answer: answer_so_far(summary),
    latest: latest.words,
    latest_at: latest.at,
  }
}

fn columns() -> List<data_table.Column> {
  stages = Stage.all.map(it => FilterOption { value: it.name, label: stage_label(it, false) })
  [
    data_table.column("name", "Specimen", cell_class: "wrap", also_shows: ["label"]),
    data_table.column("owner", "Owner"),
    data_table.column("stage", "Stage", options: stages),
    data_table.column("latest_at", "Latest", cell_class: "wrap", also_shows: ["latest"]),
    data_table.column("possible", "Minerals", also_shows: ["answer"]),
  ]
}

pub view Bench(listed: [Summary]) {
  live rows = listed.map(summary => Row(summary))
  live table = data_table.table(@rows, row => row.id, columns(), default_sort: "stage,latest_at")

  <dl class="stats">
    for stage in [Stage.under_way, Stage.allowed, Stage.new, Stage.asked] key stage {
      <div>
        <dt>{stage_label(stage, false)}</dt><dd>"{listed.count(it => it.stage == stage)}"</dd>
      </div>
    }
  </dl>
  <DataTable
    table={@table}
    label="Specimens"
    empty="Nobody has registered a specimen yet."
    class="bench"
  >
    view cell(row, field) {
      match field {
        "name" => <div>
          <a class="row-link" href="/specimens/{row.id}">{row.name}</a><small>{row.label}</small>
        </div>
        "stage" => <StageBadge stage={row.stage} is_mine={row.is_mine}/>
        "latest_at" => <div>
          <span class="latest">{row.latest}</span>
          <small><RelativeTime at={row.latest_at} is_past={true}/></small>
        </div>
        "possible" => <span class="answer">{row.answer}</span>
        else => <span class="owner">{row.owner}</span>
      }
    }
  </DataTable>
}
