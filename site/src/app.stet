import icons { Icon }
import site
import widgets/toasts { ToastList }
import ./address { AddressKeeper }
import ./state
import ./units { Units }
import ./views/advice { Recommendation }
import ./views/balance { Balance }
import ./views/example_picker { ExamplePicker }
import ./views/inputs { Inputs }
import ./views/ledger { Ledger }
import ./views/method { Method }
import ./views/night_chart { NightChart }
import ./views/plan { PlanControls, Verdict }
import ./views/settings_table { SettingsTable }
import ./views/snapshot { Snapshot }

// The built site works from any folder.
const config = site.Config { base: "./" }

view Page() {
  <div class="page dark">
    <Masthead/>
    <ExamplePicker/>
    <main>
      <Inputs/>
      <div id="results">
        <div class="answers">
          <Verdict/>
          <Recommendation/>
        </div>
        <section class="panel night" aria-label="Your plan through the night">
          <PlanControls/>
          <div class="timeline">
            <NightChart/>
            <Snapshot/>
          </div>
        </section>
        <div class="reasons">
          <Ledger/>
          <Balance/>
        </div>
        <SettingsTable/>
        <Method/>
      </div>
    </main>
    <AddressKeeper/>
    <ToastList/>
  </div>
}

view Masthead() {
  <header class="masthead">
    <Icon name={icons.moon_star}/>
    <hgroup>
      <h1>"Turning Down the Heat Overnight"</h1>
      <p>"Does a cooler night still save money once a heat pump has to win the warmth back?"</p>
    </hgroup>
    <div class="segmented" role="group" aria-label="Units">
      for choice in Units.all {
        <button aria-pressed={state.units == choice} on.click={state.choose_units(choice)}>
          {choice.label}
        </button>
      }
    </div>
    <button on.click={address.copy_link()}><Icon name={icons.link}/>"Copy link"</button>
  </header>
}
