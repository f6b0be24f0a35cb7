// Every bug that has been reported, to search and filter.
import extra/data_table { DataTable, FilterOption, Query }
import widgets/relative_time { RelativeTime }
import ../../src/bug { Impact, Stage }
import ../../src/catalog
import ../../src/summaries { Summary }
import ./labels { ImpactMark, StageBadge, impact_label, stage_label }
import ./layout { Shell }

view CatalogScreen(
  edit search: Text = "",
  edit filter: Text = "",
  edit sort: Text = "",
  edit page: Int = 1,
  edit page_size: Int = 25,
) at "/bugs" in Shell {
  live query = Query {
    search: @search,
    filter: @filter,
    sort: @sort,
    page: @page,
    page_size: @page_size,
  }

  // This can't use `query`, since an awaited call is made before the view's live values exist.
  live found = await Server.catalog.everything(Query {
    search: @search,
    filter: @filter,
    sort: @sort,
    page: @page,
    page_size: @page_size,
  })

  live table = data_table.table(
    @found.rows,
    bug => "{bug.number}",
    columns(),
    @query,
    default_sort: "-since",
    server_total: @found.total,
    is_loading: @found.query != @query,
    on.query: (@search, @filter, @sort, @page, @page_size) = value.parts(),
  )

  <title>"All bugs"</title>
  <h1>"All bugs"</h1>
  <DataTable table={@table} label="All bugs" empty="Nobody has reported a bug yet.">
    view cell(bug, field) { <CatalogCell bug={bug} field={field}/> }
  </DataTable>
}

fn columns() -> List<data_table.Column> {
  stages = Stage.all.map(stage => FilterOption { value: stage.name, label: stage_label(stage) })
  impacts = Impact.all.map(it => FilterOption { value: it.name, label: impact_label(it) })
  [
    data_table.column("title", "Bug", cell_class: "wrap"),
    data_table.column("stage", "Stage", options: stages),
    data_table.column("impact", "Impact", options: impacts),
    data_table.column("people", "People", numeric: true),
    data_table.column("since", "Since"),
  ]
}

view CatalogCell(bug: Summary, field: Str) {
  match field {
    "title" => {
      <a class="row-link written" href="/bugs/{bug.number}">
        <span class="muted">"#{bug.number} "</span>{bug.title}
      </a>
    }
    "stage" => <StageBadge stage={bug.stage}/>
    "impact" => <ImpactMark impact={bug.impact}/>
    "people" => "{bug.people}"
    else => <RelativeTime at={bug.since} is_past={true}/>
  }
}
