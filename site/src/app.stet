import icons { Icon }
import widgets/tooltips
import ./views/call_list { CallList }
import ./views/house_form { HouseForm }

view Page() {
  <header class="masthead">
    <h1><Icon name={icons.key_round}/>"Buyers for This House"</h1>
    <p>"Describe the house. The register says who to ring, and why."</p>
  </header>
  <main class="desk">
    <HouseForm/>
    <div class="results">
      <CallList/>
    </div>
  </main>
  <tooltips.Tooltips/>
}
