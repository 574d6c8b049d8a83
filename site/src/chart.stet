// The bars on the agreement screen. Their styles are in chart.css.
import extra/data_table { Query }
import ../../share/tally { Tally }
import ../../src/agreement { Group, Leaning, Row }

// With fewer double checks than this, a single case would change the picture.
const enough_cases = 5

pub fn percent(counts: Tally) -> Text { counts.percent_agreed().map(it => "{it}%") else "–" }

fn width(part: Int, whole: Int) -> F64 { 100.0 * F64(part) / F64(max(whole, 1)) }

// ## The overview

pub view RuleChart(groups: List<Group>) {
  <ul class="by-rule">
    for group in groups {
      counts = group.total
      <li>
        <span>{group.title}</span>
        <div class="track">
          <div class="agreed" style.width="{width(counts.agreed(), counts.total())}%"></div>
        </div>
        <strong>{percent(counts)}</strong>
        <small class="muted">"{counts.agreed()} of {counts.total()}"</small>
      </li>
    }
  </ul>
}

pub view LeaningChart(leanings: List<Leaning>) {
  live most = leanings.map(it => max(it.stricter, it.gentler)).max() else 0

  <ul class="leanings" style.--digits="{"{@most}".size}">
    <li aria-hidden="true">
      <span></span><small class="to-keep">"Keep"</small><small class="to-remove">"Remove"</small>
    </li>
    for leaning in leanings {
      <li>
        <span>{leaning.name}</span>
        <div class="to-keep" role="img" aria-label="Said keep in {leaning.gentler}">
          <small>"{leaning.gentler}"</small>
          <div class="gentler" style.width="{width(leaning.gentler, @most)}%"></div>
        </div>
        <div class="to-remove" role="img" aria-label="Said remove in {leaning.stricter}">
          <div class="stricter" style.width="{width(leaning.stricter, @most)}%"></div>
          <small>"{leaning.stricter}"</small>
        </div>
      </li>
    }
  </ul>
}

// ## Each rule and each pair

pub view Legend() {
  <p class="legend">
    <span><i class="agreed"></i>"They agreed"</span>
    <span><i class="stricter"></i>"They split, and the arrow points to whoever said remove"</span>
  </p>
}

// `names_rules` is for a pair's group, whose rows are each for a different rule.
pub view GroupChart(group: Group, names_rules: Bool) {
  <div class="group">
    <div class="row">
      <h3>{group.title}</h3>
      <span class="muted">"{percent(group.total)} agreement"</span>
      if group.total.total() < enough_cases { <span class="badge">"Few cases so far"</span> }
      if not names_rules {
        filter = Query {}.with_filter_value("rule", group.id).filter
        <a class="end" href="/cases?filter={filter}" aria-label="Cases under {group.title}">
          "Cases"
        </a>
      }
    </div>
    for i, row in group.rows key i {
      if names_rules { <h4>{row.rule}</h4> }
      <PairBar row={row}/>
    }
  </div>
}

view PairBar(row: Row) {
  live total = row.tally.total()

  <div class="pair">
    <span class="left">{row.left}</span>
    <div class="bar" aria-hidden="true">
      <Segment class="stricter from-left" count={row.tally.left_stricter} total={@total}/>
      <Segment class="agreed" count={row.tally.agreed()} total={@total}/>
      <Segment class="stricter from-right" count={row.tally.right_stricter} total={@total}/>
    </div>
    <span class="right">{row.right}</span>
    <p>
      <strong>"Agreed on {row.tally.agreed()} of {@total}"</strong>
      <small class="muted">{who_was_stricter(row)}</small>
    </p>
  </div>
}

view Segment(count: Int, total: Int, ...div) {
  if count > 0 {
    figure = "{count}"
    <div style.width="{width(count, total)}%" style.--digits="{figure.size}" ...>
      <span>{figure}</span>
    </div>
  }
}

fn who_was_stricter(row: Row) -> Text {
  spec margin = Int(row.tally.left_stricter) - row.tally.right_stricter
  claim if margin > 0 { result.starts_with("{row.left} was stricter") }
  claim if margin < 0 { result.starts_with("{row.right} was stricter") }
  claim if margin == 0 {
    result == "No splits" or result.starts_with("Neither was stricter")
  }

  (left, right) = (row.tally.left_stricter, row.tally.right_stricter)
  if left > right { return "{row.left} was stricter, {left} to {right}" }
  if right > left { return "{row.right} was stricter, {right} to {left}" }
  if left == 0 { "No splits" } else { "Neither was stricter, {left} each" }
}
