import icons { Icon }
import widgets/tabs
import widgets/toasts
import widgets/tooltips
import ./desk
import ./views/call_list { CallList }
import ./views/diary { Diary }
import ./views/file { OpenFile }
import ./views/house_form { HouseForm }
import ./views/inferences { AllInferences }
import ./views/pricing { Pricing }
import ./views/register_table { RegisterTable }
import ./views/summary { Summary }

type Section = calls | inferences | register

view Page() {
  <header class="masthead">
    <h1><Icon name={icons.key_round}/>"Buyers for This House"</h1>
    <p>"Describe the house. The register says who to ring, and why."</p>
  </header>
  <main class="desk">
    <HouseForm/>
    <div class="results">
      <Summary/>
      <Pricing/>
      <Lists/>
    </div>
    <Diary/>
  </main>
  <OpenFile/>
  <toasts.ToastList/>
  <tooltips.Tooltips/>
}

view Lists() {
  var section = Section.calls

  <tabs.Tabs
    id="lists"
    aria-label="Lists"
    items={Section.all}
    selected={@section}
    on.select={@section = value}
  >
    view label(tab) {
      match tab {
        :calls => "Call list ({desk.calls.size})"
        :inferences => "Inferences ({desk.prospects.sum(prospect => prospect.learned.size)})"
        :register => "Register ({desk.prospects.size})"
      }
    }
  </tabs.Tabs>
  <tabs.Panel id="lists">
    match @section {
      :calls => <CallList/>
      :inferences => <AllInferences/>
      :register => <RegisterTable/>
    }
  </tabs.Panel>
}
