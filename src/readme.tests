// The example in README.md, step by step, in one tab.
import test_tabs { BrowserTab, css, open_tab }
import server/scenarios { checkpoint }
import ./main { play }
import ./users { email_of, join_by_form, mailed_code, sign_in_by_form }

fn switch_to(tab: BrowserTab, name: Str) {
  tab.click("Your menu")
  tab.click("Sign out")
  sign_in_by_form(tab, name, "a-password")
}

fn follow_link(tab: BrowserTab, address: Str) { tab.click(css("nav a[href='{address}']")) }

fn give_verdict(tab: BrowserTab, choice: Str) {
  tab.click(choice)
  tab.click("Give verdict")
}

test "the example leads from an empty forum through a split and its note to the chart"
    with scenarios, test_tabs {
  set_time_limit(2m)
  play(() => {
    (tab, since) = (open_tab("/"), checkpoint())
    sign_in_by_form(tab, "lead", "a-password")
    follow_link(tab, "/rules")
    tab.click("New rule")
    tab.type("Title", "Be kind")
    tab.type("What it means", "No insults.")
    tab.click("Add rule")

    tab.click("Your menu")
    tab.click("People")
    for name in ["Mo", "Nia"] {
      tab.click("Invite someone")
      tab.type("Their name", name)
      tab.type("Their email", email_of(name))
      tab.type("Their role", "moderator")
      tab.click("Invite")
    }

    for name in ["Mo", "Nia"] {
      tab.visit("/reset#{mailed_code(name, since)}")
      tab.type("Password", "a-password")
      tab.click("Set password")
      tab.click("Sign in with it")
    }

    titles = ["One", "Two", "Three"]
    join_by_form(tab, "Ann")
    for title in titles {
      follow_link(tab, "/")
      tab.click("New topic")
      tab.type("Title", title)
      tab.type("Your post", "Hello")
      tab.click("Post")
    }

    switch_to(tab, "Mo")
    for title in titles {
      follow_link(tab, "/")
      tab.click(title)
      tab.click("Flag")
      tab.click(css("[aria-label='Be kind']"))
      tab.click("Send flag")
    }

    follow_link(tab, "/queue")
    tab.click("Start reviewing")
    for choice in ["Keep", "Keep", "Remove"] { give_verdict(tab, choice) }

    switch_to(tab, "Nia")
    follow_link(tab, "/queue")
    expect tab.count(css(".queue li")) == 1 and tab.has_text(css(".queue li"), "Three")
    tab.click("Start reviewing")
    give_verdict(tab, "Keep")

    switch_to(tab, "lead")
    follow_link(tab, "/splits")
    expect tab.texts(css(".verdict :is(strong, .badge)")) == ["Mo", "Remove", "Nia", "Keep"]
    tab.click("Keep")
    tab.type("A note for next time", "Blunt is fine.")
    tab.click("Settle case 3")
    follow_link(tab, "/rules")
    expect tab.texts(css(".note p")) == ["Blunt is fine."]

    follow_link(tab, "/agreement")
    expect tab.texts(css(".by-rule :is(span, strong, small)")) == ["Be kind", "0%", "0 of 1"]
    expect tab.texts(css(".pair small")) == ["Mo was stricter, 1 to 0"]
  })
}
