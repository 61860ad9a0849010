// Plays the game in a browser tab, and reads back what the page shows. Places are in the stall's
// units.
import test_tabs { BrowserTab, TestColor, css, open_blank_tab, open_tab, wait }

pub const stall = css("#stall")

// The fish starts with its nose at 680, its thickest part at 580 and the end of its spine at 360.
pub fn open_stall() -> BrowserTab {
  tab = open_tab("/")
  tab.resize(1280, 720)
  tab.set_frame_rate(20)
  wait(1s)
  tab
}

// Unlike `open_stall`, this has the window's size and its touch screen before the page loads.
pub fn open_window(width: Int, height: Int, has_touch: Bool = false) -> BrowserTab {
  tab = open_blank_tab()
  if has_touch { tab.add_touch_screen() }
  tab.resize(width, height)
  tab.set_frame_rate(20)
  tab.visit("/")
  wait(1s)
  tab
}

pub fn scale(tab: BrowserTab) -> F64 { tab.bounding_box(stall).width / 1400.0 }

pub fn point(tab: BrowserTab, x: F64, y: F64) {
  tab.point_at(stall, x * scale(tab), y * scale(tab))
}

pub fn grab(tab: BrowserTab, x: F64) {
  point(tab, x, 590.0)
  wait(1s)
  tab.pointer_down()
  wait(100ms)
}

pub fn sweep(tab: BrowserTab, from: (F64, F64), by: (F64, F64), steps: Int) {
  for step in 1..=steps {
    point(tab, from.0 + by.0 * F64(step), from.1 + by.1 * F64(step))
    wait(50ms)
  }
}

pub fn hold(tab: BrowserTab, key: Str, time: Duration) {
  tab.key_down(key)
  wait(time)
  tab.key_up(key)
}

// Takes the paper, and holds it above the fish.
pub fn take_paper(tab: BrowserTab, x: F64) {
  tab.press("p")
  point(tab, x, 400.0)
  wait(1s)
}

// Dips the hands under the fish at `x`, pauses, and lifts it to `y` in steps of a frame each.
pub fn scoop(tab: BrowserTab, x: F64, y: F64, steps: Int = 20, pause: Duration = 1s) {
  point(tab, x, 620.0)
  wait(pause)
  sweep(tab, (x, 620.0), (0.0, (y - 620.0) / F64(steps)), steps)
}

// Scoops the fish up in the paper, flips it, puts it down and gives the paper back.
pub fn wipe(tab: BrowserTab, flips: Int) {
  take_paper(tab, 530.0)
  scoop(tab, 530.0, 420.0)
  wait(1s)
  for _ in 0..flips {
    hold(tab, "space", 400ms)
    wait(2s)
  }

  sweep(tab, (530.0, 420.0), (0.0, 10.0), 20)
  wait(1s)
  tab.press("p")
  wait(2s)
}

// Starts one show after another, until the first customer asks for this.
pub fn start_with(tab: BrowserTab, request: Str) {
  for _ in 0..200 {
    tab.click("Start a show")
    if requests(tab) == [request] { return }
    tab.click("End the show")
  }

  panic("nobody asked for that")
}

pub fn color_at(tab: BrowserTab, x: F64, y: F64) -> TestColor {
  tab.color_at(stall, x * scale(tab), y * scale(tab))
}

pub fn is_painted(tab: BrowserTab, x: F64, y: F64) -> Bool { color_at(tab, x, y).a == 255 }

// Empty hands at (470, 400) are drawn here only while the left one is a fist.
pub fn is_left_fist(tab: BrowserTab) -> Bool { is_painted(tab, 410.0, 395.0) }
pub fn is_right_fist(tab: BrowserTab) -> Bool { is_painted(tab, 530.0, 395.0) }

pub fn done(tab: BrowserTab) -> List<Text> {
  tab.texts(css(".done")).map(text => text.replace("(done)", "").trim())
}

pub fn dabs(tab: BrowserTab) -> List<Int> {
  tab.texts(css(".dabs dd")).map(text => text.to_int() else panic("a count isn't a number"))
}

pub fn paper_grip(tab: BrowserTab) -> Text { tab.texts(css("#paper-grip")).join("") }

pub fn hint(tab: BrowserTab) -> Text { tab.texts(css(".advice")).join("") }

pub fn requests(tab: BrowserTab) -> List<Text> {
  (stunts, wetness) = (tab.texts(css(".stunt")), tab.texts(css(".wetness")))
  List.filled_by(stunts.size, index => "{wetness[index]}: {stunts[index]}")
}
