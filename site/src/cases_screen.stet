// The team's table of cases.
import extra/data_table { Column, DataTable, FilterOption, Query, column }
import ../../src/case_log { AppealStatus, Check, Status }
import ../../src/house_rules { ListedRule }
import ./case_parts { StatusBadge, appeal_label, status_label }
import ./shell { Shell }

table check_label(check: Check) -> Str {
  :single  => "None"
  :pending => "Pending"
  :agreed  => "Agreed"
  :split   => "Split"
}

table appeal_status_label(appeal: AppealStatus) -> Str {
  :unappealed => "None"
  :waiting    => appeal_label(none)
  :upheld     => appeal_label(:uphold)
  :overturned => appeal_label(:overturn)
}

fn columns(rules: [ListedRule]) -> List<Column> {
  titles = rules.map(rule => FilterOption { value: rule.id, label: rule.wording.title })
  checks = Check.all.map(it => FilterOption { value: it.name, label: check_label(it) })
  statuses = Status.all.map(it => FilterOption { value: it.name, label: status_label(it) })
  appeals =
    AppealStatus.all.map(it => FilterOption { value: it.name, label: appeal_status_label(it) })
  [
    column("number", "Case", width: 80),
    column("text", "Post", sortable: false, width: 320),
    column("rule", "Rule", sortable: false, options: titles),
    column("check", "Double check", sortable: false, options: checks),
    column("status", "Status", sortable: false, options: statuses),
    column("appeal", "Appeal", sortable: false, options: appeals),
  ]
}

fn query_of(search: Str, filter: Str, sort: Str, page: Int, page_size: Int) -> Query {
  Query { search, filter, sort, page, page_size }
}

view CasesScreen(
  edit search: Text = "",
  edit filter: Text = "",
  edit sort: Text = "",
  edit page: Int = 1,
  edit page_size: Int = 25,
) at "/cases" in Shell {
  live rules = await Server.house_rules.list()

  // An awaited call can only use the screen's parameters, so it can't be given `@query`.
  live found = await Server.case_log.list(query_of(@search, @filter, @sort, @page, @page_size))
  live query = query_of(@search, @filter, @sort, @page, @page_size)

  live table = data_table.table(
    @found.rows,
    entry => entry.id,
    columns(@rules),
    @query,
    default_sort: "-number",
    server_total: @found.total,
    is_loading: @found.query != @query,
    on.query: (@search, @filter, @sort, @page, @page_size) = value.parts(),
  )

  <title>"Cases"</title>
  <hgroup>
    <h1>"Cases"</h1>
    <p>"A moderator sees a case here once they've judged it, or it needs no more verdicts."</p>
  </hgroup>
  <DataTable table={@table} label="Cases" empty="There are no cases to show yet.">
    view cell(entry, field) {
      match field {
        "text" => <a class="row-link" href="/cases/{entry.id}">{entry.text}</a>
        "check" => <span class.muted={entry.check is :single} class.warning={entry.check is :split}>
          {check_label(entry.check)}
        </span>
        "status" => <StatusBadge status={entry.status}/>
        "appeal" => <span class.muted={entry.appeal is :unappealed}>
          {appeal_status_label(entry.appeal)}
        </span>
        else => "{@table.cell_text(entry, field)}"
      }
    }
  </DataTable>
}
