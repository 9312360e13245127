// An heir's own wish list: a form while wishes are open, and otherwise a record of it.
import form_state
import icons { Icon }
import ../../share/points { budget }
import ../../src/belongings { Belonging }
import ../../src/corrections
import ../../src/estates { Overview }
import ../../src/wishes { OwnList }
import ./correction_mark { CorrectionMark, Mark, marks_in }
import ./estate_page { EstatePage }
import ./explanation { ExplanationButton }
import ./picture { Picture }
import ./points_form { PointsForm }

view WishesScreen(id: Text) at "/estates/{id}/wishes" in EstatePage {
  live estate = await Server.estates.overview(id)
  live items = await Server.belongings.list(id)
  live list = await Server.wishes.mine(id)
  live record = await Server.corrections.record(id)
  live marks = marks_in(@record)

  // A pause can come at any moment, so the form stays for as long as it has unsaved points.
  live is_paused = @estate.stage is :preparing
  live has_form = @estate.allowed.has(:wish) or (@is_paused and form_state.is_dirty("points"))

  <title>"My wishes · {@estate.details.name}"</title>
  <div class="row spread">
    <h2>
      if @has_form { "What matters most to you?" } else { "Your points" }
    </h2>
    <span class="badge"><Icon name={icons.lock}/>"Only you can see this"</span>
  </div>
  if @has_form {
    <div class="muted">
      <p>"Spread {budget} points by how much each thing means to you, and not by its price."</p>
      <ExplanationButton/>
    </div>
    <PointsForm estate_id={id} list={@list} items={@items} marks={@marks} is_paused={@is_paused}/>
  } else {
    <SavedPoints estate={@estate} list={@list} items={@items} marks={@marks}/>
  }
}

view SavedPoints(estate: Overview, list: OwnList, items: List<Belonging>, marks: Map<Text, Mark>) {
  live given =
    list.wishes.filter(wish => wish.points is not none).sorted_by(wish => -Int(wish.points else 0))

  <p class="muted">
    if estate.stage is :preparing {
      "You can spread your points when {estate.executor_name} opens wishes."
    } else if @given.is_empty() {
      "You gave no points, so every item counted the same for you."
    } else {
      "These are the points that the division went by."
    }
  </p>
  <ul class="list saved-points">
    for wish in @given {
      item = items.first_where(it => it.id == wish.item_id) else continue
      <li>
        <Picture item={item} class="thumb"/>
        <div>
          {item.label}
          if marks.get(item.id) is some(mark) { <CorrectionMark mark={mark}/> }
        </div>
        <b class="number">{Int(wish.points else 0).with_noun("point", "points")}</b>
      </li>
    }
  </ul>
}
