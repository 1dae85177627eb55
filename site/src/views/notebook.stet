// Win's notebook: each ground's records, and then a page for each chick.
import icons { Icon }
import extra/data_table
import widgets/dialog
import ../notebook/page { Number, Page }
import ../rules/venue { Venue }
import ../show/fair_copy
import ../state/broadcast
import ../state/saved_notebook
import ./sketch { RouteSketch }

var is_open = false
var opened_at: Number? = none

// Opens it at a chick's page, or else at the records.
pub fn open(number: Number?) {
  broadcast.cover()
  @opened_at = number
  @is_open = true
  if number is some(chick) { Window.scroll_to("chick-{chick}") }
}

// The focus can't go back to the result's button if that has gone with its page.
fn close() {
  broadcast.uncover()
  @is_open = false
  chick = @opened_at else return
  if not saved_notebook.pages_left.any(page => page.number == chick) { Window.focus("result") }
}

pub fn question_about(its: Page) -> Text { "Tear out {its.name()}’s page?" }

// The notebook stays open at the page below, or else the one above, or else the records.
action ask_to_tear_out(its: Page) {
  skip if running

  is_sure = await dialog.confirm(
    question_about(its),
    detail: "It can’t be put back. Any record that {its.name()} holds will stand.",
    accept: "Tear out",
    decline: "Keep",
    is_destructive: true,
  )
  if not is_sure or not saved_notebook.tear_out(its) { return }
  left = saved_notebook.pages_left.map(page => page.number)
  next = left.last_where(number => number < its.number) else left.first()
  id = next.map(number => "chick-{number}") else "leaves"
  Window.focus(id)
  Window.scroll_to(id)
}

pub view NotebookButton() {
  <button class="ghost small" on.click={open(none)}>
    <Icon name={icons.notebook_pen}/>"Notebook"
  </button>
}

// Unlike the transcript, this keeps up with what's entered while it's open.
pub view NotebookDialog() {
  if @is_open {
    <dialog.Dialog class="notebook light" aria-label="Notebook" on.close={close()}>
      <header>
        <h2>"Win’s notebook"</h2>
        <button class="small" on.click={close()}>"Close"</button>
      </header>
      if saved_notebook.is_tear_unsaved {
        <p class="trouble pinned" role="alert">
          "Win’s notebook couldn’t be saved, so the tearing out holds only in this tab."
        </p>
      }
      <div
        id="leaves"
        class="leaves"
        role="region"
        aria-label="Records and pages"
        tabindex="0"
        autofocus={@opened_at is none}
      >
        if saved_notebook.was_book_unreadable {
          <p class="paper trouble">{saved_notebook.unreadable_notice}</p>
        }
        if saved_notebook.is_book_unsaved {
          <p class="paper trouble">{saved_notebook.unsaved_notice}</p>
        }
        if saved_notebook.binder.book.pages.is_empty() {
          <p class="paper blank">
            "The notebook is empty. The first chick to get out will have the first page. "
            "Win has sharpened a pencil."
          </p>
        } else {
          <section class="paper records" aria-label="Records">
            for venue in Venue.all { <Records venue={venue}/> }
          </section>
          for its in saved_notebook.pages_left.reversed() { <Leaf its={its}/> }
          if saved_notebook.pages_left.is_empty() {
            <p class="paper blank">"There are no pages left. Win has kept the records."</p>
          }
        }
      </div>
    </dialog.Dialog>
  }
}

view Records(venue: Venue) {
  live columns = [
    data_table.column("contest", venue.title, sortable: false),
    data_table.column("figure", "Record", sortable: false),
    data_table.column("holder", "Held by", sortable: false),
  ]
  live rows = fair_copy.records_on(saved_notebook.binder.book, venue)
  live held = data_table.table(@rows, row => row.contest, @columns)

  <data_table.Table table={@held} label="Records at {venue.title}" cards={false} class="ground"/>
}

view Leaf(its: Page) {
  <article
    id="chick-{its.number}"
    class="paper"
    aria-label="Chick {its.number}, {its.name()}"
    tabindex="-1"
    autofocus={@opened_at == its.number}
  >
    <RouteSketch its={its}/>
    <hgroup>
      <p class="serial">"No. {its.number}"</p>
      <h3>{its.name()}</h3>
      <p class="venue">{its.climb.venue.title}</p>
    </hgroup>
    <dl>
      for figure in fair_copy.figures_of(its.climb) {
        <div><dt>{figure.label}</dt><dd>{figure.value}</dd></div>
      }
    </dl>
    <p class="jotting">{fair_copy.jotting_on(its)}</p>
    <button
      class="tear ghost small"
      aria-label="Tear out {its.name()}’s page"
      on.click={ask_to_tear_out(its)}
    >
      "Tear out"
    </button>
  </article>
}
