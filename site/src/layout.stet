// What the screens share.
import form_state
import icons { Icon }
import extra/data_table/pagination { Pagination }
import widgets/dialog { Dialog }
import widgets/relative_time { RelativeTime }
import ../../src/paging { Paging }
import ./sign_in { SignInAgain }

// Goes around every screen.
pub view Layout(children: view()) {
  <title>"Second Look"</title>
  if Server.session_ended { <SignInAgain/> }

  // An invisible screen keeps its typing and its scroll position.
  <div class.signed-out={Server.session_ended}>children()</div>

  // The last title wins, and the screen's may be private.
  if Server.session_ended { <title>"Sign in again"</title> }
}

// Goes around the screens that a visitor may see.
pub view Porch(children: view()) {
  <main class="flow narrow porch">
    <hgroup>
      <a href="/"><Icon name={icons.scale}/>"Second Look"</a>
      <p>"A small forum whose moderators check each other's calls."</p>
    </hgroup>
    children()
  </main>
}

pub view PorchLayout(children: view()) in Layout { <Porch>children()</Porch> }

// An input and its label. If what's typed is refused, Stet puts the reason after the label, inside
// the div.
pub view Field(label: Str, ...input) {<div><label>{label} <input .../></label></div>}

pub view LongField(label: Str, ...textarea) {
  <div><label>{label} <textarea rows="4" ...></textarea></label></div>
}

// A radio button that's drawn as a card, with `icon` at its end if it has one. Its form can't be
// sent until one is chosen.
pub view RadioCard(
  name: HtmlName,
  value: Str,
  title: Str,
  hint: Str,
  icon: icons.Drawing? = none,
  ...label,
) {
  <label class="option" ...>
    <input type="radio" name={name} value={value} aria-label={title} required/>
    <span><strong>{title}</strong><small>{hint}</small></span>
    if icon is some(drawing) { <Icon name={drawing} class="end"/> }
  </label>
}

// A dialog round the form that has this id. A click outside or Escape may be a slip, so once that
// form has been changed, they ask first.
pub view FormDialog(form_id: Str, label: Str, on.close, children: view()) {
  action dismiss() {
    skip if running

    if form_state.is_dirty(form_id) {
      is_sure = await dialog.confirm(
        "Discard what you've entered?",
        accept: "Discard",
        decline: "Keep editing",
        is_destructive: true,
      )
      if not is_sure {
        // Chromium may send one Escape to both dialogs, which would then ask again at once.
        await sleep(0s)
        return
      }
    }

    await on.close()
  }

  <Dialog aria-label={label} on.close={dismiss()}>children()</Dialog>
}

pub view FormButtons(submit: Str, on.cancel) {
  <footer>
    <button type="button" on.click={on.cancel()}>"Cancel"</button>
    <button class="primary">{submit}</button>
  </footer>
}

// Takes the place of a list that has nothing in it.
pub view Empty(icon: icons.Drawing, title: Str, children: view()) {
  <div class="empty">
    <Icon name={icon}/>
    <h2>{title}</h2>
    <p>children()</p>
  </div>
}

pub view Ago(at: Moment) { <RelativeTime at={at} is_past={true}/> }

pub view BackLink(children: view(), ...a) {
  <a class="back" ...><Icon name={icons.arrow_left}/>children()</a>
}

// If a screen has several, give each a `label`.
pub view Pages(paging: Paging, edit page: Int, label: Str = "") {
  if paging.page_count > 1 {
    <Pagination
      page={paging.page}
      page_count={paging.page_count}
      label={label}
      on.change={@page = value}
    />
  }
}
