// One topic, with its replies.
import avatar { Avatar }
import ../../src/forum { ShownPost }
import ./layout { Ago, BackLink, LongField, Pages }
import ./shell { Shell }

view TopicScreen(id: Text, edit page: Int = 1) at "/topics/{id}" in Shell {
  live thread = await Server.forum.thread(id, @page)

  <title>{@thread.title}</title>
  <hgroup>
    <BackLink href="/">"All topics"</BackLink>
    <h1>{@thread.title}</h1>
  </hgroup>
  <div>
    for post in @thread.posts { <PostView post={post}/> }
  </div>
  <Pages paging={@thread.paging} page={edit @page}/>
  <ReplyForm topic_id={id} on.reply={@page = value}/>
}

view PostView(post: ShownPost) {
  <article class="post">
    <Avatar name={post.author}/>
    <div class="row">
      <strong>{post.author}</strong>
      <small class="muted"><Ago at={post.posted_at}/></small>
    </div>
    <p class="written">{post.text}</p>
  </article>
}

// `on.reply` is given the number of the page that the reply is on.
view ReplyForm(topic_id: Text, on.reply: Int) {
  <form
    on.submit={
      place = await Server.forum.reply(topic_id, form)
      form.reset()
      on.reply(place.page)
    }
  >
    <LongField label="Your reply" name="text" required/>
    <footer><button class="primary">"Reply"</button></footer>
  </form>
}
