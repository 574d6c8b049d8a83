// The first screen, which lists the topics.
import avatar { Avatar }
import icons { Icon }
import router
import ../../src/account
import ../../src/forum { ListedTopic, TopicList }
import ../../src/house_rules { ListedRule }
import ./authors { Author }
import ./layout { Ago, Empty, Field, FormButtons, FormDialog, LongField, Pages }
import ./lead_alerts { LeadAlerts }
import ./local_times
import ./shell { Shell }

view ForumScreen(edit search: Text = "", edit page: Int = 1) at "/" in Shell {
  live me = await Server.account.me()
  live list = await Server.forum.topics(@search, @page)
  live rules = await Server.house_rules.list()
  var is_writing = false

  <title>"Forum"</title>
  <header>
    <h1>"Forum"</h1>
    <button class="primary" on.click={@is_writing = true}>
      <Icon name={icons.plus}/>"New topic"
    </button>
  </header>
  if @me.role is :lead { <LeadAlerts/> }
  <div class="forum">
    <Topics list={@list} search={edit @search} page={edit @page}/>
    <RulesInBrief rules={@rules.filter(rule => not rule.is_retired)}/>
  </div>
  if @is_writing { <NewTopicDialog on.close={@is_writing = false}/> }
}

view Topics(list: TopicList, edit search: Text, edit page: Int) {
  <div class="stack">
    <input
      type="search"
      aria-label="Search titles"
      placeholder="Search titles"
      value={edit @search}
      on.input={@page = 1}
    />
    if list.topics.is_empty() {
      title = if @search.is_blank() { "Nobody has posted yet." } else { "No topic matches." }
      <Empty icon={icons.messages_square} title={title}>
        "Start a topic, and get the conversation going."
      </Empty>
    }
    <ul class="list topics">
      for topic in list.topics { <TopicRow topic={topic}/> }
    </ul>
    <Pages paging={list.paging} page={edit @page}/>
  </div>
}

view RulesInBrief(rules: List<ListedRule>) {
  <aside class="stack">
    <h2 class="eyebrow">"House rules"</h2>
    for rule in rules {
      <div>
        <strong class="written">{rule.wording.title}</strong>
        <p class="written muted">{rule.wording.text}</p>
      </div>
    }
    <small>
      if rules.is_empty() {
        "The lead hasn't written any yet."
      } else {
        "If a post breaks one, flag it. A moderator will decide, and every third case gets a second look."
      }
    </small>
  </aside>
}

view TopicRow(topic: ListedTopic) {
  <li>
    <Avatar name={topic.author}/>
    <div>
      <a class="row-title" href="/topics/{topic.id}">{topic.title}</a>
      <p class="excerpt">{topic.excerpt}</p>
      <small>
        <Author name={topic.author} badge={topic.badge}/>
        " · {topic.reply_count.with_noun("reply", "replies")} · "
        <Ago at={topic.last_post_at}/>
      </small>
    </div>
  </li>
}

view NewTopicDialog(on.close) {
  <FormDialog form_id="new-topic" label="Start a topic" on.close={on.close()}>
    <form
      id="new-topic"
      on.submit={
        id = await Server.forum.start_topic(form) catch e { fail local_times.localize(e) }
        router.push("/topics/{id}")
      }
    >
      <h2>"Start a topic"</h2>
      <Field label="Title" name="title" required autofocus/>
      <LongField label="Your post" name="text" required/>
      <FormButtons submit="Post" on.cancel={on.close()}/>
    </form>
  </FormDialog>
}
