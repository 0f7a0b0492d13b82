// Whether a press counts. The second half of a double click, tap or Enter lands on whatever the
// first half has left there, and mustn't pin a bundle or skip something that the player hasn't
// seen. This watches the whole page, so it covers every button, even those of a dialog or a toast.
import browser
import ./saves
import ./sketch { Dot }

const longest_gap = 500ms

// How far a finger may wander between the halves, in pixels.
const reach = 40.0

// What a press is about to do.
pub type Deed = aim_by_pointer | pin_by_key | tap_sky | leave_verdict | leave_screen

// What can put something new under a second half, even one that isn't where the first was.
pub type Change = bundle_came | button_pressed | pinned | moved_on | ledger_opened

pub fn allows(deed: Deed) -> Bool {
  match deed {
    :aim_by_pointer => not (@is_second_half or is_fresh(:bundle_came) or is_fresh(:button_pressed))
    :pin_by_key | :tap_sky => not @is_second_half
    :leave_verdict => not (@is_second_half or is_fresh(:pinned))
    :leave_screen => not (@is_on_summary and is_fresh(:moved_on))
  }
}

// Whether the screen is a reckoning or a drill's result.
live is_on_summary = match saves.practice.drill {
  some(drill) => drill.current() is none
  none => saves.journey.current() is none
}

pub fn note(change: Change) {
  // The ledger covers the screen that has just come, and its own buttons work at once.
  if change == :ledger_opened { keep_fresh.stop_for(:moved_on) } else { keep_fresh(change) }
}

action keep_fresh(change: Change) {
  restart if running for change

  await sleep(longest_gap)
}

fn is_fresh(change: Change) -> Bool { keep_fresh.running_for(change) }

// Enter and Space both count as `key`.
type Press = pointer(Dot) | key

fn Press.is_like(self, other: Press) -> Bool {
  match (self, other) {
    (:pointer(here), :pointer(there)) => (here - there).length() <= reach
    else => self == other
  }
}

var first_half: Press? = none

// Whether the press that's being handled is a second half, going by when it began.
var is_second_half = false

task watch {
  window.on_pointerdown(event => begin(pointer_press(event)), capture: true)
  window.on_keydown(event => if not event.repeat { begin(key_press(event)) }, capture: true)
  window.on_keyup(event => if key_press(event) is some(press) { end(press) }, capture: true)
  window.on_click(event => click(event), capture: true)
}

fn pointer_press(event: browser.PointerEvent) -> Press {
  :pointer(Dot { x: event.client_x, y: event.client_y })
}

fn key_press(event: KeyboardEvent) -> Press? {
  if event.key is "Enter" | " " { :key } else { none }
}

fn click(event: browser.PointerEvent) {
  if event.target_element?.closest("button") is not none { note(:button_pressed) }

  // A key's click has no count.
  if event.detail > 0 { end(pointer_press(event)) }
}

fn begin(press: Press?) {
  end.stop()
  @is_second_half = press is some(second) and @first_half is some(first) and second.is_like(first)
  @first_half = none
}

// A second half begins no double of its own, or someone who kept tapping would never be heard.
action end(press: Press) {
  restart if running

  @first_half = if @is_second_half { none } else { press }
  await sleep(longest_gap)
  (@first_half, @is_second_half) = (none, false)
}
