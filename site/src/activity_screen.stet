// What became of a member's flags.
import icons
import ../../src/flags { OwnFlag }
import ./layout { Ago, Empty }
import ./shell { Shell }

view ActivityScreen() at "/activity" in Shell {
  live own_flags = await Server.flags.mine()

  <title>"Your activity"</title>
  <hgroup>
    <h1>"Your activity"</h1>
    <p>"Only you can see this page."</p>
  </hgroup>
  <section>
    <h2>"Posts that you flagged"</h2>
    if @own_flags.is_empty() {
      <Empty icon={icons.flag} title="You haven't flagged anything.">
        "If you do, you'll see here what the moderators decide."
      </Empty>
    }
    <ul class="list flags">
      for i, flag in @own_flags key i { <FlagRow flag={flag}/> }
    </ul>
  </section>
}

view FlagRow(flag: OwnFlag) {
  <li>
    <div>
      <a class="row-title" href="/topics/{flag.place.topic_id}?page={flag.place.page}">
        {flag.rule}
      </a>
      <p class="excerpt">{flag.text}</p>
      <small>"Flagged " <Ago at={flag.flagged_at}/></small>
    </div>
    match flag.outcome {
      none => <span class="badge">"In review"</span>
      some(:keep) => <span class="badge success">"Kept under this rule"</span>
      some(:remove) => <span class="badge danger">"Removed"</span>
    }
  </li>
}
