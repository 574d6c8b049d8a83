// How much a member may post and flag in 24 hours.
import calls { ExportCall }
import server/scenarios { TestClient, kill, start, wait }
import ./flags
import ./forum
import ./main { play }
import ./team { Team, judge, queued }

with scenarios

fn start_topic(author: TestClient, text: Str = "Hello") -> Text {
  author.send(Server.forum.start_topic("About {text}", text))
}

// `limit` is as the refusal words it, such as "50 posts".
fn expect_over<T: Owned>(limit: Str, client: TestClient, call: ExportCall<T>) {
  expect client.send(call) fails e
    and e.message.starts_with("You've reached the limit of {limit} in 24 hours.")
}

test "a member's 51st post is refused, also after a restart or a removal" {
  play(() => {
    team = Team()
    topic_id = start_topic(team.ann)
    for _ in 1..30 { _ = start_topic(team.ann) }
    wait(30m)
    for _ in 0..20 { _ = team.ann.send(Server.forum.reply(topic_id, "More.")) }
    reply_id = team.bo.send(Server.forum.thread(topic_id, 1)).posts[1].id

    for event in ["nothing", "a restart", "a removal"] {
      if event == "a restart" {
        kill()
        start([])
      }

      if event == "a removal" { judge(team.mo, team.flag(reply_id), :remove) }
      expect_over("50 posts", team.ann, Server.forum.start_topic("One more", "Please."))
      expect_over("50 posts", team.ann, Server.forum.reply(topic_id, "Please."))
    }

    expect team.bo.send(Server.forum.topics("One more", 1)).topics.is_empty()
    expect team.bo.send(Server.forum.thread(topic_id, 1)).posts.size == 21
    team.ann.send(Server.flags.add(start_topic(team.bo, "Bo's"), team.rule_id))
    expect queued(team.mo) == ["Bo's"]
  })
}

test "a member's 21st flag is refused, and opens no case" {
  play(() => {
    team = Team()
    for _ in 0..20 { _ = team.open_case("Hello") }
    expect_over("20 flags", team.bo, Server.flags.add(start_topic(team.ann), team.rule_id))
    expect queued(team.mo).size == 20
  })
}
