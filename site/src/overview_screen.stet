// An estate's first screen: where things stand, the corrections, the executor's note and the heirs.
import ../../src/closing
import ../../src/corrections
import ../../src/estates
import ./corrections_card { CorrectionsCard }
import ./divided_panel { DividedPanel }
import ./estate_note { EstateNote }
import ./estate_page { EstatePage }
import ./heir_list { HeirList }
import ./preparing_panel { DeleteButton, PreparingPanel }
import ./progress { Steps }
import ./wishing_panel { WishingPanel }
import ../../src/heirs

view OverviewScreen(id: Text) at "/estates/{id}" in EstatePage {
  live estate = await Server.estates.overview(id)
  live heirs = await Server.heirs.list(id)
  live readiness = await Server.closing.readiness(id)
  live record = await Server.corrections.record(id)

  <div class="with-aside">
    <div class="stack">
      <div class="card stack next-step">
        <Steps stage={@estate.stage}/>
        <hr/>
        match @estate.stage {
          :preparing => <PreparingPanel estate={@estate}/>
          :wishing(due) => <WishingPanel
            estate={@estate}
            heirs={@heirs}
            readiness={@readiness}
            due={due}
          />
          :divided(at) => <DividedPanel estate={@estate} at={at}/>
        }
      </div>
      if not @record.is_empty() { <CorrectionsCard record={@record}/> }
      <EstateNote estate={@estate}/>
    </div>
    <HeirList estate={@estate} heirs={@heirs}/>
  </div>
  if @estate.allowed.has(:prepare) { <DeleteButton estate={@estate} heirs={@heirs}/> }
}
