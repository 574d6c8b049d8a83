// One topic, with its replies.
import avatar { Avatar }
import icons { Icon }
import ../../src/forum { ShownPost }
import ../../src/house_rules { ListedRule }
import ./authors { Author }
import ./flag_dialog { FlagDialog }
import ./layout { Ago, BackLink, LongField, Pages }
import ./local_times
import ./shell { Shell }

view TopicScreen(id: Text, edit page: Int = 1) at "/topics/{id}" in Shell {
  live thread = await Server.forum.thread(id, @page)
  live all_rules = await Server.house_rules.list()
  live rules = @all_rules.filter(rule => not rule.is_retired)

  <title>{@thread.title}</title>
  <hgroup>
    <BackLink href="/">"All topics"</BackLink>
    <h1>{@thread.title}</h1>
  </hgroup>
  <div>
    for post in @thread.posts { <PostView post={post} rules={@rules}/> }
  </div>
  <Pages paging={@thread.paging} page={edit @page}/>
  if @thread.is_removed {
    <p class="alert">"This topic has been removed, so it takes no more replies."</p>
  } else {
    <ReplyForm topic_id={id} on.reply={@page = value}/>
  }
}

view PostView(post: ShownPost, rules: List<ListedRule>) {
  var is_flagging = false

  <article class="post">
    <Avatar name={post.author}/>
    <div class="row">
      <strong><Author name={post.author} badge={post.badge}/></strong>
      <small class="muted"><Ago at={post.posted_at}/></small>
      if post.is_flagged_by_me { <span class="badge">"You flagged this"</span> }
      if post.may_flag and not rules.is_empty() {
        <button class="ghost small end muted" on.click={@is_flagging = true}>
          <Icon name={icons.flag}/>"Flag"
        </button>
      }
    </div>
    if post.removed_under is some(rule) {
      <p class="removal">
        "Removed under “{rule}”."
        if post.text is not none { " Other members can't read it." }
      </p>
    }
    if post.text is some(text) { <p class="written">{text}</p> }
  </article>
  if @is_flagging {
    <FlagDialog post_id={post.id} rules={rules} on.close={@is_flagging = false}/>
  }
}

// `on.reply` is given the number of the page that the reply is on.
view ReplyForm(topic_id: Text, on.reply: Int) {
  <form
    on.submit={
      place = await Server.forum.reply(topic_id, form) catch e { fail local_times.localize(e) }
      form.reset()
      on.reply(place.page)
    }
  >
    <LongField label="Your reply" name="text" required/>
    <footer><button class="primary">"Reply"</button></footer>
  </form>
}
