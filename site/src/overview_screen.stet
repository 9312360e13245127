// An estate's first screen: where things stand, the corrections, the executor's note and the heirs.
import ../../src/closing
import ../../src/corrections
import ../../src/estates
import ../../src/offers
import ./corrections_card { CorrectionsCard }
import ./divided_panel { DividedPanel }
import ./estate_note { EstateNote }
import ./estate_page { EstatePage }
import ./heir_list { HeirList }
import ./preparing_panel { DeleteButton, PreparingPanel }
import ./progress { Steps }
import ./wishing_panel { WishingPanel }
import ../../src/heirs

view OverviewScreen(id: Text) at "/estates/{id}" in EstatePage {
  live estate = await Server.estates.overview(id)
  live heirs = await Server.heirs.list(id)
  live readiness = await Server.closing.readiness(id)
  live record = await Server.corrections.record(id)
  live awaiting = await Server.offers.awaiting(id)

  if @awaiting > 0 {
    <div class="alert primary row spread awaiting">
      <b>"{@awaiting.with_noun("offer awaits", "offers await")} your answer."</b>
      <a class="button primary" href="/estates/{id}/offers">
        if @awaiting == 1 { "See the offer" } else { "See the offers" }
      </a>
    </div>
  }
  <div class="with-aside">
    <div class="stack">
      <div class="card stack next-step">
        <Steps stage={@estate.stage}/>
        <hr/>
        match @estate.stage {
          :preparing => <PreparingPanel estate={@estate}/>
          :wishing(due) => <WishingPanel
            estate={@estate}
            heirs={@heirs}
            readiness={@readiness}
            due={due}
          />
          :divided(at) => <DividedPanel estate={@estate} at={at}/>
        }
      </div>
      if not @record.is_empty() { <CorrectionsCard record={@record}/> }
      <EstateNote estate={@estate}/>
    </div>
    <HeirList estate={@estate} heirs={@heirs}/>
  </div>
  if @estate.allowed.has(:prepare) { <DeleteButton estate={@estate} heirs={@heirs}/> }
}
