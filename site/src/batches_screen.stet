// Every batch in the store, to search, sort and filter.
import browser
import icons { Icon }
import locale
import time
import extra/data_table { DataTable, FilterOption, Query }
import widgets/menus
import ../../src/account
import ../../src/catalogue { Condition, Listing }
import ../../src/spreadsheets
import ./layout { Shell }
import ./wording { ConditionBadge, DueDate }

fn columns() -> List<data_table.Column> {
  conditions =
    Condition.all.map(it => FilterOption { value: it.name, label: wording.condition_label(it) })
  [
    data_table.column("species", "Species", also_shows: ["common_name"]),
    data_table.column("number", "Batch", also_shows: ["shelf"]),
    data_table.column("condition", "Condition", options: conditions),
    data_table.column("latest_percent", "Last result", searchable: false),
    data_table.column("change_points", "Change", cell_class: "dated", searchable: false),
    data_table.column("stored", "Stored", searchable: false),
    data_table.column("spare", "Spare", searchable: false),
    data_table.column("interval_months", "Interval", cell_class: "wide-only", searchable: false),
    data_table.column("due_on", "Next test", cell_class: "dated", searchable: false),
  ]
}

view BatchesScreen(
  edit search: Text = "",
  edit filter: Text = "",
  edit sort: Text = "",
  edit page: Int = 1,
  edit page_size: Int = 25,
) at "/batches" in Shell {
  live me = await Server.account.me()
  live all = await Server.catalogue.all()
  live query = Query {
    search: @search,
    filter: @filter,
    sort: @sort,
    page: @page,
    page_size: @page_size,
  }

  live table = data_table.table(
    @all.batches,
    batch => batch.id,
    columns(),
    @query,
    default_sort: "species",
    on.query: (@search, @filter, @sort, @page, @page_size) = value.parts(),
  )

  <title>"Batches"</title>
  <header>
    <hgroup>
      <h1>"Batches"</h1><p>"Spare seeds are those above the reserve, which tests may use."</p>
    </hgroup>
    <DownloadMenu today={@all.today}/>
    if @me.role is :curator {
      <a class="button primary" href="/new-batch"><Icon name={icons.plus}/>"Enter a batch"</a>
    }
  </header>
  <DataTable
    table={@table}
    label="Batches"
    class="batch-list"
    empty="No batches have been entered yet."
  >
    view cell(batch, field) { <Cell batch={batch} field={field} today={@all.today}/> }
  </DataTable>
}

view DownloadMenu(today: time.Date) {
  action download_batches() {
    skip if running

    Files.download(File([await Server.spreadsheets.batches()], "batches-{today}.csv"))
  }

  action download_tests() {
    skip if running

    Files.download(File([await Server.spreadsheets.tests()], "tests-{today}.csv"))
  }

  <menus.Menu>
    view label() { <Icon name={icons.download}/>"Download" }
    <menus.MenuItem on.click={download_batches()}>"All batches, as CSV"</menus.MenuItem>
    <menus.MenuItem on.click={download_tests()}>"All tests, as CSV"</menus.MenuItem>
  </menus.Menu>
}

view Cell(batch: Listing, field: Str, today: time.Date) {
  match field {
    "species" => <span class="two-lines">
      <a class="row-link species" href="/batches/{batch.id}">{batch.species}</a>
      <small class="muted">{batch.common_name}</small>
    </span>
    "number" => <span class="two-lines">
      <span>{batch.number}</span><small class="muted">{batch.shelf}</small>
    </span>
    "condition" => <ConditionBadge condition={batch.condition}/>
    "latest_percent" => if batch.latest_percent is some(percent) {
      <span class="two-lines">
        <span>"{percent}%"</span><small class="muted">{batch.latest_pretreatment}</small>
      </span>
    } else {
      "–"
    }
    "change_points" => if (batch.change_points, batch.change_since) is (some(points), some(since)) {
      <span class="two-lines">
        <span>{wording.change(points)}</span>
        <small class="muted pretreatment">{batch.change_pretreatment}</small>
        <small class="muted">"since {locale.date(since, :month_and_year)}"</small>
      </span>
    } else {
      "–"
    }
    "stored" => "{batch.stored.with_commas()}"
    "spare" => "{batch.spare.with_commas()}"
    "interval_months" => "{wording.months(batch.interval_months)}"
    else => if batch.due_on is some(due_on) {
      <DueDate due_on={due_on} today={today}/>
    } else {
      "–"
    }
  }
}
