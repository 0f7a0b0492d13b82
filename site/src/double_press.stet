// The second half of a double click, tap or Enter lands on whatever the first half has left there.
// This watches the whole page, so it covers every button, even those of a dialog or a toast.
import browser
import ./sketch { Dot }

pub const longest_gap = 500ms

// How far a finger may wander between the halves, in pixels.
const reach = 40.0

// Enter and Space both count as `key`.
type Press = pointer(Dot) | key

fn Press.is_like(self, other: Press) -> Bool {
  match (self, other) {
    (:pointer(here), :pointer(there)) => (here - there).length() <= reach
    else => self == other
  }
}

var first_half: Press? = none

// Whether the press that's being handled is a second half, going by when it began.
pub var is_second_half = false

pub var buttons_pressed = 0

task watch {
  window.on_pointerdown(event => begin(pointer_press(event)), capture: true)
  window.on_keydown(event => if not event.repeat { begin(key_press(event)) }, capture: true)
  window.on_keyup(event => if key_press(event) is some(press) { end(press) }, capture: true)
  window.on_click(event => click(event), capture: true)
}

fn pointer_press(event: browser.PointerEvent) -> Press {
  :pointer(Dot { x: event.client_x, y: event.client_y })
}

fn key_press(event: KeyboardEvent) -> Press? {
  if event.key is "Enter" | " " { :key } else { none }
}

fn click(event: browser.PointerEvent) {
  if event.target_element?.closest("button") is not none { @buttons_pressed += 1 }

  // A key's click has no count.
  if event.detail > 0 { end(pointer_press(event)) }
}

fn begin(press: Press?) {
  end.stop()
  @is_second_half = press is some(second) and @first_half is some(first) and second.is_like(first)
  @first_half = none
}

// A second half begins no double of its own, or someone who kept tapping would never be heard.
action end(press: Press) {
  restart if running

  @first_half = if @is_second_half { none } else { press }
  await sleep(longest_gap)
  (@first_half, @is_second_half) = (none, false)
}
