// The wish list's sliders, under a finger on a phone.
import test_tabs { BrowserTab, css, open_blank_tab }
import server/scenarios
import ./family { preparing }
import ./main { play }

with scenarios, test_tabs

const names: List<Text> = ["Piano", "Clock", "Quilt", "Mop", "Kettle", "Rug"]
const saved: List<Text> = ["60", "20", "20", "", "", ""]
const slider = "Slider for Piano"

// Ann's saved list, which is longer than her screen.
fn on_a_phone() -> BrowserTab {
  family = preparing()
  for name in names[3..] { family.add_item(name) }
  family.open_wishes()
  family.spend(family.ann, [60, 20, 20])
  phone = open_blank_tab(browser: "phone")
  phone.add_touch_screen()
  tab = family.ann.open_tab("/estates/{family.estate_id}/wishes", browser: "phone")
  tab.resize(390, 844)
  tab
}

fn typed(tab: BrowserTab) -> List<Text> { names.map(name => tab.value("Points for {name}")) }

// Puts a finger on the piano's slider, this many hundredths along it, and slides it by some pixels.
fn swipe(tab: BrowserTab, start: Int, right: Int, down: Int) {
  box = tab.bounding_box(slider)
  (x, y) = (box.width * F64(start) / 100.0, box.height / 2.0)
  tab.finger_down(slider, x, y)
  tab.finger_move(slider, x + F64(right), y + F64(down))
  tab.finger_up()
}

fn expect_only_scrolls(tab: BrowserTab, start: Int, right: Int, down: Int) {
  top = tab.bounding_box(slider).y
  swipe(tab, start, right, down)
  expect typed(tab) == saved and tab.value(slider) == "60"
  expect tab.is_visible("Saved. Your list is finished")
  expect (tab.bounding_box(slider).y - top) * F64(down) > 0.0
}

test "a swipe up from a slider scrolls and sets nothing, even from its knob" {
  start = each(15, 60)
  play(() => expect_only_scrolls(on_a_phone(), start, 0, -300))
}

test "dragging a knob sideways sets points" {
  play(() => {
    tab = on_a_phone()
    swipe(tab, 60, 50, 0)
    expect (typed(tab)[0].to_int() else panic("it's a number")) > 70
    expect tab.value(slider) == typed(tab)[0] and tab.is_visible("Not saved yet")
  })
}

test "a tap or the mouse sets points, even after a swipe" {
  play(() => {
    tab = on_a_phone()
    expect_only_scrolls(tab, 15, 0, -100)
    tab.tap(slider)
    expect typed(tab)[0] == "50"

    box = tab.bounding_box(slider)
    tab.point_at(slider, box.width / 2.0, box.height / 2.0)
    tab.pointer_down()
    tab.point_at(slider, box.width, box.height / 2.0)
    tab.pointer_up()
    expect typed(tab)[0] == "100"
  })
}

// ## Any swipe up or down

type Percent = Int where 1 <= it <= 99
type Row = Int where 0 <= it <= 5
type Wobble = Int where -8 <= it <= 8
type Slant = Int where -60 <= it <= 60
type Length = Int where 6 <= it <= 300
type Part = slider | field | heading

// The finger first slips `wobble` pixels sideways. It then goes `length` up or down, and `slant`
// hundredths of that sideways. A call may interrupt it before it lifts.
data Swipe {
  row: Row,
  part: Part,
  start: Percent,
  wobble: Wobble,
  length: Length,
  is_up: Bool,
  slant: Slant,
  is_interrupted: Bool,
}

fn Swipe.make(self, tab: BrowserTab) {
  name = names[@row]
  target: Text = match @part {
    :slider => "Slider for {name}"
    :field => "Points for {name}"
    :heading => css("h3", text: name)
  }

  box = tab.bounding_box(target)
  (x, y) = (box.width * F64(@start) / 100.0, box.height / 2.0)
  tab.finger_down(target, x, y)
  tab.finger_move(target, x + F64(@wobble), y)
  expect typed(tab) == saved

  // A finger can't leave the screen, so near an edge it goes the other way, or slants less.
  top = tab.bounding_box(target).y + y
  is_up = if @is_up { top > F64(@length) } else { top + F64(@length) > 843.0 }
  end_x = (x + F64(@length * @slant / 100)).clamp(-box.x, 389.0 - box.x)
  tab.finger_move(target, end_x, y + F64(if is_up { -@length } else { @length }))
  if @is_interrupted { tab.cancel_touch() } else { tab.finger_up() }
}

test "no swipe up or down the list changes any points, even for a moment" (swipes: [Swipe; 2]) {
  set_time_limit(5m)
  play(() => {
    tab = on_a_phone()
    for swiped in swipes {
      swiped.make(tab)
      expect typed(tab) == saved and tab.is_visible("Saved. Your list is finished")
      expect names.map(name => tab.value("Slider for {name}")) == ["60", "20", "20", "0", "0", "0"]
    }
  })
}
