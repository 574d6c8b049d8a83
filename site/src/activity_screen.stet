// What became of a member's flags, posts and appeals.
import icons
import locale
import ../../src/appeals { ListedAppeal }
import ../../src/cases { Answer, Choice }
import ../../src/flags { OwnFlag }
import ../../src/forum { Place, Removal, RemovedPost }
import ./appeal_form { AppealDialog, Appealed }
import ./case_parts { appeal_label }
import ./layout { Ago, Empty, Pages }
import ./shell { Shell }

view ActivityScreen(
  edit flags_page: Int = 1,
  edit removed_page: Int = 1,
  edit appeals_page: Int = 1,
) at "/activity" in Shell {
  live own_flags = await Server.flags.mine(@flags_page)
  live removed = await Server.forum.my_removed_posts(@removed_page)
  live own_appeals = await Server.appeals.mine(@appeals_page)

  // The dialog is outside the rows, so that it keeps what was typed whatever becomes of them.
  var appealing: Appealed? = none

  <title>"Your activity"</title>
  <hgroup>
    <h1>"Your activity"</h1>
    <p>"Only you can see this page."</p>
  </hgroup>
  if not @own_appeals.appeals.is_empty() {
    <section>
      <h2>"Your appeals"</h2>
      <ul class="list appeals">
        for i, appeal in @own_appeals.appeals key i { <AppealRow appeal={appeal}/> }
      </ul>
      <Pages paging={@own_appeals.paging} page={edit @appeals_page} label="Pages of appeals"/>
    </section>
  }
  if not @removed.posts.is_empty() {
    <section>
      <h2>"Posts of yours that were removed"</h2>
      <ul class="list removed">
        for own in @removed.posts key own.post.id {
          <RemovedRow own={own} on.appeal={@appealing = value}/>
        }
      </ul>
      <Pages paging={@removed.paging} page={edit @removed_page} label="Pages of removed posts"/>
    </section>
  }
  <section>
    <h2>"Posts that you flagged"</h2>
    if @own_flags.flags.is_empty() {
      <Empty icon={icons.flag} title="You haven't flagged anything.">
        "If you do, you'll see here what the moderators decide."
      </Empty>
    }
    <ul class="list flags">
      for i, flag in @own_flags.flags key i {
        <FlagRow flag={flag} on.appeal={@appealing = value}/>
      }
    </ul>
    <Pages paging={@own_flags.paging} page={edit @flags_page} label="Pages of flags"/>
  </section>
  if @appealing is some(appealed) {
    <AppealDialog appealed={appealed} on.close={@appealing = none}/>
  }
}

view FlagRow(flag: OwnFlag, on.appeal: Appealed) {
  <li>
    <div>
      <PlaceLink place={flag.place} title="Flagged under “{flag.rule}”"/>
      if flag.text is some(text) { <p class="excerpt">{text}</p> }
      <small>"Flagged " <Ago at={flag.flagged_at}/></small>
      if flag.is_overturned {
        <p class="sequel">"The outcome changed on appeal."</p>
      } else if flag.outcome == :keep {
        appealed = Appealed {
          post_id: flag.post_id,
          rule_id: flag.rule_id,
          rule: flag.rule,
          outcome: :keep,
        }

        <p class="sequel">
          match flag.appeal_refusal {
            some(reason) => <small>{reason}</small>
            none => <button class="small" on.click={on.appeal(appealed)}>"Appeal"</button>
          }
        </p>
      }
    </div>
    match flag.outcome {
      none => <span class="badge">"In review"</span>
      some(:keep) => <span class="badge success">"Kept under this rule"</span>
      some(:remove) => <span class="badge danger">"Removed"</span>
    }
  </li>
}

view RemovedRow(own: RemovedPost, on.appeal: Appealed) {
  <li>
    <div>
      <PlaceLink place={own.place} title={heading_of(own)}/>
      <p class="excerpt">{own.post.text else ""}</p>
      <small>"Posted " <Ago at={own.post.posted_at}/></small>
      for removal in own.removals {
        appealed = Appealed {
          post_id: own.post.id,
          rule_id: removal.rule_id,
          rule: removal.rule,
          outcome: :remove,
        }

        <div class="removal row">
          <p>{describe(removal)}</p>
          if removal.refusal is none {
            <button class="small" on.click={on.appeal(appealed)}>"Appeal"</button>
          }
        </div>
      }
    </div>
  </li>
}

fn describe(removal: Removal) -> Text {
  if removal.is_on_appeal {
    return "Removed on appeal under “{removal.rule}”. That's final."
  }

  removed: Text = "Removed under “{removal.rule}”."
  deadline = removal.deadline else return "{removed} {removal.refusal else ""}"
  shown = locale.date_time(deadline, time_style: :medium)
  if removal.refusal is none {
    "{removed} You can appeal until {shown}."
  } else {
    "{removed} The time to appeal ran out on {shown}."
  }
}

fn heading_of(own: RemovedPost) -> Text {
  title = own.topic_title else return "Your reply in a removed topic"
  if own.post.id == own.place.topic_id { "Your topic “{title}”" } else { "Your reply in “{title}”" }
}

view AppealRow(appeal: ListedAppeal) {
  progress = appeal.progress

  <li>
    <div>
      <PlaceLink place={appeal.place} title="Appealed under “{appeal.rule}”"/>
      if appeal.text is some(text) { <p class="excerpt">{text}</p> }
      <small>"Appealed " <Ago at={progress.made_at}/></small>
      <p class="sequel reason written">"Your reason: {progress.reason}"</p>
      <p class="sequel">
        {standing(progress.answer, appeal.outcome)}
        if appeal.outcome is :keep and appeal.removed_under is some(other) {
          " The post is hidden, since it's removed under “{other}”."
        }
      </p>
      if progress.note is some(note) {
        <p class="sequel note written">"The lead's note: {note}"</p>
      }
    </div>
    <span class="badge" class.primary={progress.answer == :overturn}>
      {appeal_label(progress.answer)}
    </span>
  </li>
}

table standing(answer: Answer?, outcome: Choice) -> Str {
  none            | :keep   => "The keep stands until a lead decides."
  none            | :remove => "The removal stands until a lead decides."
  some(:uphold)   | :keep   => "A lead upheld the decision to keep it."
  some(:uphold)   | :remove => "A lead upheld the removal."
  some(:overturn) | :keep   => "The outcome changed on appeal: the removal was overturned."
  some(:overturn) | :remove => "The outcome changed on appeal: the post was removed."
}

view PlaceLink(place: Place, title: Str) {
  <a class="row-title" href="/topics/{place.topic_id}?page={place.page}">{title}</a>
}
