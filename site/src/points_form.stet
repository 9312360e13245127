// The form in which an heir spreads their points.
import calls
import editing { Draft }
import form_state
import router
import ../../share/points { Points, budget }
import ../../src/belongings { Belonging }
import ../../src/wishes { OwnList, Wish }
import ./correction_mark { CorrectionMark, Mark }
import ./picture { Picture }
import ./scaling { scale_to_budget }
import ./slider { Slider }

pub view PointsForm(
  estate_id: Text,
  list: OwnList,
  items: List<Belonging>,
  marks: Map<Text, Mark>,
  is_paused: Bool,
) {
  var draft = Draft.of(list.wishes)

  // These are none while any field has something that isn't a number of points.
  live points = @draft.value().map(wishes => wishes.map(wish => Points(wish.points else 0)))
  live left = @points.map(all => budget - all.sum(it => Int(it)))
  live is_dirty = form_state.is_dirty("points")

  task keep_unsaved_points {
    run while @is_dirty

    await router.ask_before_leaving("Leave without saving your points?")
  }

  // A draft keeps a row that was typed in, even once its item has left the division.
  task drop_withdrawn_items {
    run while @is_dirty
    restart on list.wishes

    listed = Set.of(list.wishes.map(wish => copy wish.item_id))
    @draft.retain(wish => listed.has(wish.item_id.text()))
  }

  fn scale() {
    typed = @points else return
    for at, scaled in scale_to_budget(typed) {
      editing.enter(edit @draft[at].points, field_text(scaled))
    }
  }

  // Families share computers, so points aren't left on the device. data-never-store tells Stet so,
  // and autocomplete tells the browser, which would write each field to its session file. The
  // fields repeat it, for a browser that doesn't look at their form.
  <form
    id="points"
    data-never-store=""
    autocomplete="off"
    edits={edit @draft}
    key={estate_id}
    on.submit={
      // allow(unchecked-edit): The draft stops the first save after its items have changed.
      await Server.wishes.save(estate_id, calls.Seen.of(list.round), form)
    }
  >
    <ul class="wishes">
      for at, wish in @draft {
        item = items.first_where(it => it.id == wish.item_id.text()) else continue
        <WishRow item={item} mark={marks.get(item.id)} wish={edit @draft[at]}/>
      }
    </ul>
    <div class="card tally">
      <Tally
        left={@left}
        is_dirty={@is_dirty}
        is_paused={is_paused}
        is_finished={list.is_finished}
      />
      if @left is some(left) and left != 0 {
        <button type="button" on.click={scale()}>
          if left == budget { "Spread evenly" } else { "Scale to {budget}" }
        </button>
      }
      <button class="primary" disabled={is_paused or (@left is some(left) and left < 0)}>
        if @left == 0 { "Save my wishes" } else { "Save for later" }
      </button>
    </div>
  </form>
}

// No points are shown as a blank field, so that there's no 0 to delete before typing.
fn field_text(points: Int) -> Text {
  if points == 0 { "" } else { "{points}" }
}

view WishRow(item: Belonging, mark: read Mark?, edit wish: Draft<Wish>) {
  live name = item.label
  live points = Int(@wish.points.value() else 0)

  <li class.wanted={@points > 0}>
    <Picture item={item}/>
    <div class="about">
      <h3>{@name}</h3>
      <p class="written muted">
        if item.description.note.is_blank() {
          {item.description.kind.label}
        } else {
          {item.description.note}
        }
      </p>
      if mark is some(shown) { <CorrectionMark mark={shown}/> }
    </div>
    <div class="dial">
      <Slider
        label="Slider for {@name}"
        points={@points}
        on.slide={editing.enter(edit @wish.points, field_text(value))}
      />
      <input
        class="number"
        inputmode="numeric"
        autocomplete="off"
        aria-label="Points for {@name}"
        placeholder="0"
        value={edit @wish.points}
      />
    </div>
  </li>
}

view Tally(left: Int?, is_dirty: Bool, is_paused: Bool, is_finished: Bool) {
  live is_wrong = left is none or (left is some(count) and count < 0)

  <div class="count">
    <p role="status">
      <b class.danger={@is_wrong}>
        match left {
          none => "Use whole numbers from 0 to {budget}"
          some(0) => "All {budget} points spent"
          some(count) if count > 0 => "{count.with_noun("point", "points")} left"
          some(count) => "{(-count).with_noun("point", "points")} too many"
        }
      </b>
      <small class="muted">
        if is_paused {
          "Wishes are paused. Keep this page open, and save when they open again"
        } else if is_dirty {
          "Not saved yet"
        } else if is_finished {
          "Saved. Your list is finished"
        } else if left == 0 {
          "The lists have changed. Check yours, and save it again"
        } else if left != budget {
          "Saved, but not finished"
        }
      </small>
    </p>
    <progress
      aria-label="Points spent"
      class.over={@is_wrong}
      max={budget}
      value={min(budget, budget - (left else 0))}
    ></progress>
  </div>
}
