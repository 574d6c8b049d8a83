// A moderator's queue, and the screen where they judge one case.
import icons
import router
import widgets/toasts
import ../../src/reviews { Brief }
import ./case_parts { ChoiceField, FlaggedPost, RulePanel }
import ./layout { Ago, BackLink, Empty, LongField }
import ./shell { Shell }

view QueueScreen() at "/queue" in Shell {
  live queue = await Server.reviews.queue()

  <title>"Your queue"</title>
  <header>
    <hgroup>
      <h1>"Your queue"</h1>
      <p>
        "One case in three also goes to another moderator. They aren't marked, so judge them all alike."
      </p>
    </hgroup>
    if @queue.oldest.first() is some(first) {
      <a class="button primary" href="/queue/{first.id}">"Start reviewing"</a>
    }
  </header>
  if @queue.size == 0 {
    <Empty icon={icons.coffee} title="You're all caught up.">
      "New flags will appear here as they come in."
    </Empty>
  }
  <ul class="list queue">
    for brief in @queue.oldest { <QueueRow brief={brief}/> }
  </ul>
  if @queue.size > @queue.oldest.size {
    <p class="muted">"These are the oldest {@queue.oldest.size} of {@queue.size}."</p>
  }
}

view QueueRow(brief: Brief) {
  <li>
    <div>
      <a class="row-title" href="/queue/{brief.id}">{brief.rule.title}</a>
      <p class="excerpt">{brief.text}</p>
      <small>"In “{brief.topic_title}” · flagged " <Ago at={brief.opened_at}/></small>
    </div>
  </li>
}

// The case is in the address, so another can't take its place while the moderator is reading.
view ReviewScreen(id: Text) at "/queue/{id}" in Shell {
  live review = await Server.reviews.one(id)
  live queue = await Server.reviews.queue()

  fn go_to_next() {
    match @queue.oldest.first_where(brief => brief.id != id) {
      some(next) => router.replace("/queue/{next.id}")
      none => router.replace("/queue")
    }
  }

  <title>"Review a post"</title>
  <hgroup>
    <BackLink href="/queue">"Your queue"</BackLink>
    <h1>"Review a post"</h1>
  </hgroup>
  match @review {
    :open(brief) => <ReviewForm brief={brief} on.done={go_to_next()}/>
    :closed(reason) => <Empty icon={icons.circle_check} title={reason}>
      <button class="primary" on.click={go_to_next()}>"Carry on"</button>
    </Empty>
  }
}

view ReviewForm(brief: Brief, on.done) {
  <div class="bench">
    <RulePanel brief={brief}/>
    <form
      key={brief.id}
      data-never-store=""
      on.submit={
        await Server.reviews.give_verdict(brief.id, form)
        toasts.show("Your verdict is in.", kind: :success, duration: 2s)
        await on.done()
      }
    >
      <FlaggedPost brief={brief}/>
      <ChoiceField question="Under this rule alone, should it stay?"/>
      <LongField label="Remark (optional)" name="remark" aria-describedby="remark-readers"/>
      <p id="remark-readers" class="muted">
        "Say why, in up to 280 characters. Your remark is for the team, and members can't read it."
      </p>
      <div class="row">
        <button class="primary">"Give verdict"</button>
        <small class="muted">"A verdict and its remark can't be changed afterward."</small>
      </div>
    </form>
  </div>
}
