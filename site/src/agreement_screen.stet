// Which house rules the team applies differently.
import icons
import extra/data_table { column }
import widgets/tabs
import ../../share/tally { Tally }
import ../../src/agreement { Period, Report }
import ../../src/appeal_counts { Count, Counts }
import ./chart { GroupChart, LeaningChart, Legend, RuleChart, percent }
import ./layout { Empty }
import ./shell { Shell }

type Grouping = rule | pair

table period_label(period: Period) -> Str {
  :all_time     => "All time"
  :last_90_days => "90 days"
  :last_30_days => "30 days"
}

view AgreementScreen(
  edit period: Period = :all_time,
  edit group: Grouping = :rule,
) at "/agreement" in Shell {
  live report = await Server.agreement.report(@period)
  live appeals = await Server.appeal_counts.report(@period)

  <title>"Do our moderators agree?"</title>
  <header>
    <hgroup>
      <h1>"Do our moderators agree?"</h1>
      <p>"Only the two blind verdicts count, whatever the lead decided afterward."</p>
    </hgroup>
    <div class="segmented" role="group" aria-label="Period">
      for choice in Period.all {
        <button aria-pressed={choice == @period} on.click={@period = choice}>
          {period_label(choice)}
        </button>
      }
    </div>
  </header>
  if @report.by_rule.is_empty() {
    <Empty icon={icons.scale} title="There's nothing to compare yet.">
      "Every third case goes to two moderators, and is counted here once both have answered."
    </Empty>
  } else {
    <Totals total={@report.total}/>
    <div class="columns overview">
      <section>
        <hgroup>
          <h2>"How often they agree"</h2><p>"The rule that divides them most is first."</p>
        </hgroup>
        <RuleChart groups={@report.by_rule}/>
      </section>
      <section>
        <hgroup>
          <h2>"Who is stricter"</h2><p>"What each moderator said in their splits."</p>
        </hgroup>
        <LeaningChart leanings={@report.leanings}/>
      </section>
    </div>
    <Breakdown report={@report} grouping={edit @group}/>
  }
  <Appeals counts={@appeals}/>
}

view Totals(total: Tally) {
  <dl class="stats">
    <div><dt>"Agreement"</dt><dd>{percent(total)}</dd></div>
    <div><dt>"Double checks"</dt><dd>"{total.total()}"</dd></div>
    <div><dt>"Both kept"</dt><dd>"{total.both_kept}"</dd></div>
    <div><dt>"Both removed"</dt><dd>"{total.both_removed}"</dd></div>
    <div><dt>"Splits"</dt><dd>"{total.splits()}"</dd></div>
  </dl>
}

view Breakdown(report: Report, edit grouping: Grouping) {
  live groups = if @grouping is :rule { report.by_rule } else { report.by_pair }

  <section>
    <hgroup>
      <h2>"Each rule and each pair"</h2>
      <Legend/>
    </hgroup>
    <tabs.Tabs
      id="breakdown"
      aria-label="Grouping"
      items={Grouping.all}
      selected={@grouping}
      on.select={@grouping = value}
    >
      view label(choice) { "By {choice.name}" }
    </tabs.Tabs>
    <tabs.Panel id="breakdown">
      for group in @groups {
        <GroupChart group={group} names_rules={@grouping is :pair}/>
      }
    </tabs.Panel>
  </section>
}

view Appeals(counts: Counts) {
  <section class="appeal-counts">
    <hgroup>
      <h2>"Appeals"</h2>
      <p>
        "These don't change agreement. "
        "A double check counts once for its rule, and once for each of its moderators."
      </p>
    </hgroup>
    if counts.by_rule.is_empty() {
      <p class="muted">"No appeal was decided in this period."</p>
    } else {
      <div class="columns overview">
        <CountTable counts={counts.by_rule} heading="Rule" label="Appeals by rule"/>
        <CountTable counts={counts.by_moderator} heading="Moderator" label="Appeals by moderator"/>
      </div>
    }
  </section>
}

view CountTable(counts: List<Count>, heading: Str, label: Str) {
  live columns = [
    column("name", heading, cell_class: "wrap"),
    column("decided", "Decided"),
    column("overturned", "Overturned"),
  ]

  live table = data_table.table(counts, count => count.id, @columns, default_sort: "-overturned")

  <div class="stack">
    <data_table.Table table={@table} label={label} cards={false}/>
    if @table.page_count > 1 { <data_table.Footer table={@table}/> }
  </div>
}
