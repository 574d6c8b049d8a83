// A stray click or Escape doesn't throw away what someone has typed in a dialog.
import test_tabs { BrowserTab, css }
import server/scenarios
import ./appeals
import ./forum
import ./main { play }
import ./team { Team, judge }

with scenarios, test_tabs

const question = "Discard what you've entered?"

// Clicks the page behind the dialog, this far from the dialog's top left corner.
fn click_outside(tab: BrowserTab, x: F64 = -10.0, y: F64 = 10.0) {
  tab.point_at(css("dialog:has(input, textarea)"), x, y)
  tab.pointer_down()
  tab.pointer_up()
}

test "a stray click or Escape asks before a topic or an appeal is lost, and Cancel doesn't" {
  set_time_limit(2m)
  play(() => {
    team = Team()
    (tab, text) = (team.ann.open_tab("/"), "Slugs ate it all. ".repeat(166) + "Help me out.")
    tab.click("New topic")
    click_outside(tab)
    expect not tab.is_visible("Your post")

    tab.click("New topic")
    tab.type("Title", "Slugs")
    tab.paste("Your post", text)
    click_outside(tab)
    expect tab.is_visible(question)
    tab.click("Keep editing")
    expect (tab.value("Title"), tab.value("Your post")) == ("Slugs", text)
    tab.press("escape")
    tab.click("Keep editing")
    tab.click("Post")
    id = team.ann.send(Server.forum.topics("", 1)).topics[0].id
    expect team.ann.send(Server.forum.thread(id, 1)).posts[0].text == text

    judge(team.mo, team.flag(id), :remove)
    tab.resize(360, 800)
    tab.visit("/activity")
    tab.click(css(".removal button"))
    tab.type("Your reason", "It's about slugs.")
    click_outside(tab, 100.0, -10.0)
    tab.click("Discard")
    expect not tab.is_visible("Your reason")

    tab.click(css(".removal button"))
    expect tab.value("Your reason") == ""
    tab.type("Your reason", "Look again.")
    tab.click("Cancel")
    expect not tab.is_visible("Your reason") and not tab.is_visible(question)
    expect team.ann.send(Server.appeals.mine(1)).appeals.is_empty()
  })
}

test "what was typed is still kept after it's been refused, however often Escape is pressed" {
  set_time_limit(2m)
  play(() => {
    tab = Team().lead.open_tab("/rules")
    tab.click("New rule")
    tab.type("Title", "Be kind")
    tab.type("What it means", "Just that.")
    tab.click("Add rule")
    expect tab.is_visible("There's already a rule with that title.")
    click_outside(tab)
    for _ in 0..7 { tab.press("escape") }
    expect not tab.is_visible(question)
    expect (tab.value("Title"), tab.value("What it means")) == ("Be kind", "Just that.")
    tab.type("Title", "Be brief")
    tab.click("Add rule")
    expect tab.texts(css(".rule h2")) == ["Be kind", "Be brief"]
  })
}

// Every field that's in a dialog, but for the flag's, which is one click to choose again.
table Entry   | address: Str | button: Str      | field: Str      | text: Str {
  topic_title | "/"          | "New topic"      | "Title"         | "Slugs"
  topic_text  | "/"          | "New topic"      | "Your post"     | "Help."
  reason      | "/activity"  | "Appeal"         | "Your reason"   | "Look again."
  rule_title  | "/rules"     | "New rule"       | "Title"         | "No spam"
  rule_text   | "/rules"     | "New rule"       | "What it means" | "Just that."
  new_title   | "/rules"     | "Reword Be kind" | "Title"         | "Be nice"
  new_text    | "/rules"     | "Reword Be kind" | "What it means" | ""
  name        | "/people"    | "Invite someone" | "Their name"    | "Pat"
  email       | "/people"    | "Invite someone" | "Their email"   | "pat@"
  role        | "/people"    | "Invite someone" | "Their role"    | "lead"
}

fn stray(tab: BrowserTab, is_click: Bool) {
  if is_click { click_outside(tab) } else { tab.press("escape") }
}

test "whichever field has been changed, it's only discarded by Cancel or after a question" {
  set_time_limit(5m)
  is_click = each(false, true)
  play(() => {
    team = Team()
    judge(team.mo, team.flag(team.lead.send(Server.forum.start_topic("Hi", "Hi"))), :remove)
    tab = team.lead.open_tab("/")
    for entry in Entry.all {
      if tab.address() != entry.address { tab.visit(entry.address) }
      tab.click(entry.button)
      untouched = tab.value(entry.field)
      stray(tab, is_click)
      expect tab.count(css("dialog")) == 0

      tab.click(entry.button)
      tab.type(entry.field, entry.text)
      stray(tab, is_click)
      expect tab.is_visible(question)
      tab.press("escape")  // This declines, as the other button does.
      expect tab.value(entry.field) == entry.text
      stray(tab, is_click)
      tab.click("Discard")
      expect tab.count(css("dialog")) == 0

      tab.click(entry.button)
      expect tab.value(entry.field) == untouched
      tab.type(entry.field, entry.text)
      tab.click("Cancel")
      expect tab.count(css("dialog")) == 0
    }
  })
}
