// An estate's first screen: where things stand, the executor's note, and the heirs.
import ../../src/estates
import ./estate_note { EstateNote }
import ./estate_page { EstatePage }
import ./heir_list { HeirList }
import ../../src/heirs

view OverviewScreen(id: Text) at "/estates/{id}" in EstatePage {
  live estate = await Server.estates.overview(id)
  live heirs = await Server.heirs.list(id)

  <div class="with-aside">
    <div class="stack">
      <EstateNote estate={@estate}/>
    </div>
    <HeirList estate={@estate} heirs={@heirs}/>
  </div>
}
