import icons { Icon }
import widgets/dialog
import widgets/tabs
import widgets/toasts
import widgets/tooltips
import ./desk
import ./double_click
import ./views/call_list { CallList }
import ./views/diary { Diary }
import ./views/entry_form { OpenEntryForm }
import ./views/feedback_form { OpenFeedback }
import ./views/file { OpenFile }
import ./views/house_form { HouseForm }
import ./views/inferences { AllInferences }
import ./views/pricing { Pricing }
import ./views/register_table { RegisterTable }
import ./views/summary { Summary }

type Section = calls | inferences | register

var section = Section.calls

fn show_calls() {
  @section = :calls
  Window.scroll_into_view("all-lists")
}

task report_unreadable_work {
  run while desk.is_unreadable

  toasts.show(
    "Your saved work couldn't be read, so the page has started without it.",
    kind: :warning,
    duration: 0s,
  )
}

view Page() {
  <header class="masthead">
    <h1><Icon name={icons.key_round}/>"Buyers for This House"</h1>
    <p>"Describe the house, and a made-up register says who to ring, and why."</p>
  </header>
  <main class="desk" on.mount={double_click.guard_what_is_behind_dialogs()}>
    <HouseForm/>
    <div class="results">
      <Summary on.show_calls={show_calls()}/>
      <Pricing/>
      <div class="lists" id="all-lists"><Lists/></div>
    </div>
    <Diary/>
  </main>
  <OpenFile/>
  <OpenFeedback/>
  <OpenEntryForm/>
  <dialog.ConfirmDialog/>
  <toasts.ToastList/>
  <tooltips.Tooltips/>
}

view Lists() {
  <tabs.Tabs
    id="lists"
    aria-label="Lists"
    items={Section.all}
    selected={@section}
    on.select={@section = value}
  >
    view label(tab) {
      match tab {
        :calls => "Call list ({desk.calls.size})"
        :inferences => "Inferences ({desk.looking.sum(prospect => prospect.learned.size)})"
        :register => "Register ({desk.prospects.size})"
      }
    }
  </tabs.Tabs>
  <tabs.Panel id="lists">
    match @section {
      :calls => <CallList/>
      :inferences => <AllInferences/>
      :register => <RegisterTable/>
    }
  </tabs.Panel>
}
