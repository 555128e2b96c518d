import icons { Icon }
import widgets/tooltips
import ./state
import ./views/outline_view { OutlineView }
import ./words

view Page() {
  <div class="page">
    <header class="masthead">
      <h1><Icon name={icons.hourglass}/>"Where Leads Sit Waiting"</h1>
      <p class="dataset">
        "{state.histories.size.with_noun("lead", "leads")}, as of {words.date(state.as_of)}"
      </p>
    </header>
    <main><OutlineView/></main>
    <tooltips.Tooltips/>
  </div>
}
