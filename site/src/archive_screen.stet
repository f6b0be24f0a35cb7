// The bugs that were displaced or turned down, with those nearest to a hearing first.
import extra/data_table { Query }
import widgets/relative_time { RelativeTime }
import ../../src/catalog
import ../../src/summaries { Summary }
import ./labels { BugHeading }
import ./layout { Shell }
import ./sighting { SeenButton }
import ./tally { CauseText, Tally }

view ArchiveScreen(
  edit search: Text = "",
  edit sort: Text = "",
  edit page: Int = 1,
  edit page_size: Int = 25,
) at "/archive" in Shell {
  live query = Query { search: @search, sort: @sort, page: @page, page_size: @page_size }

  // This can't use `query`, since an awaited call is made before the view's live values exist.
  live found = await Server.catalog.archive(Query {
    search: @search,
    sort: @sort,
    page: @page,
    page_size: @page_size,
  })

  live columns = [
    data_table.column("title", "Bug", cell_class: "wrap"),
    data_table.column("since", "Why it's here", cell_class: "wrap"),
    data_table.column("counted", "Toward a hearing"),
    data_table.actions_column("Add a sighting", width: 110),
  ]
  live table = data_table.table(
    @found.rows,
    bug => "{bug.number}",
    @columns,
    @query,
    default_sort: "-counted",
    server_total: @found.total,
    is_loading: @found.query != @query,
    on.query: (@search, _, @sort, @page, @page_size) = value.parts(),
  )

  <title>"The archive"</title>
  <hgroup>
    <h1>"The archive"</h1>
    <p>"A bug rests here until enough different people have run into it again."</p>
  </hgroup>
  <div class="stack">
    <data_table.Search table={@table} style.max-width="20rem"/>
    <data_table.Table table={@table} label="Archived bugs" empty="No bug is in the archive.">
      view cell(bug, field) { <ArchiveCell bug={bug} field={field}/> }
    </data_table.Table>
    <data_table.Footer table={@table}/>
  </div>
}

view ArchiveCell(bug: Summary, field: Str) {
  stay = bug.stay else return

  match field {
    "title" => <BugHeading bug={bug}/>
    "since" => {
      <div>
        <p class="reason written">{stay.reason}</p>
        <small class="muted">
          <span class="cause"><CauseText cause={stay.cause}/></span>
          " · "
          <RelativeTime at={bug.since} is_past={true}/>
        </small>
      </div>
    }
    "counted" => <Tally stay={stay}/>
    else => <SeenButton bug={bug}/>
  }
}
