// A stray click or Escape doesn't throw away what someone has typed in a dialog.
import test_tabs { BrowserTab, css }
import server/scenarios
import ./appeals
import ./forum
import ./main { play }
import ./team { Team, judge }

with scenarios, test_tabs

const question = "Discard what you've entered?"

// Clicks the page behind the dialog, this far from the dialog's top left corner.
fn click_outside(tab: BrowserTab, x: F64 = -10.0, y: F64 = 10.0) {
  tab.point_at(css("dialog:has(input, textarea)"), x, y)
  tab.pointer_down()
  tab.pointer_up()
}

test "a stray click or Escape asks before a topic or an appeal is lost, and Cancel doesn't" {
  set_time_limit(2m)
  play(() => {
    team = Team()
    (tab, text) = (team.ann.open_tab("/"), "Slugs ate it all. ".repeat(166) + "Help me out.")
    tab.click("New topic")
    click_outside(tab)
    expect not tab.is_visible("Your post")

    tab.click("New topic")
    tab.type("Title", "Slugs")
    tab.type("Your post", text)
    click_outside(tab)
    expect tab.is_visible(question)
    tab.click("Keep editing")
    expect (tab.value("Title"), tab.value("Your post")) == ("Slugs", text)
    tab.press("escape")
    tab.click("Keep editing")
    tab.click("Post")
    id = team.ann.send(Server.forum.topics("", 1)).topics[0].id
    expect team.ann.send(Server.forum.thread(id, 1)).posts[0].text == text

    judge(team.mo, team.flag(id), :remove)
    tab.resize(360, 800)
    tab.visit("/activity")
    tab.click(css(".removal button"))
    tab.type("Your reason", "It's about slugs.")
    click_outside(tab, 100.0, -10.0)
    tab.click("Discard")
    expect not tab.is_visible("Your reason")

    tab.click(css(".removal button"))
    expect tab.value("Your reason") == ""
    tab.type("Your reason", "Look again.")
    tab.click("Cancel")
    expect not tab.is_visible("Your reason") and not tab.is_visible(question)
    expect team.ann.send(Server.appeals.mine(1)).appeals.is_empty()
  })
}
