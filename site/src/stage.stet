// The bundle, first to be aimed at and then hanging.
import browser
import ./cargo { Cargo }
import ./double_press
import ./geometry { Point }
import ./layout { Layout }
import ./marks { Answer, Crosshair, Pin, Rope, Slings }
import ./pose { Pose, stage_size }
import ./round { Round }
import ./sketch { Dot }
import ./wording

// How far an arrow key moves the crosshair, in lattice units.
const full_stride = 5.0
const fine_stride = 1.0

table heading_of(key: Str) -> Dot? {
  "ArrowLeft"  => Dot { x: -1.0 }
  "ArrowRight" => Dot { x: 1.0 }
  "ArrowUp"    => Dot { y: -1.0 }
  "ArrowDown"  => Dot { y: 1.0 }
  else         => none
}

fn is_on_picture(finger: Touch) -> Bool {
  finger.target.as<Element>()?.closest(".scene") is not none
}

// A press only aims, and the pin goes in where it's let go. `on.stray` says that this was outside
// the net, where a pin has nothing to hold. `answer` is none until it's revealed.
pub view Stage(round: Round, pose: Pose, pin: Point?, answer: Layout?, on.pin: Point, on.stray) {
  var aim: Point? = none
  var pressing: Int? = none
  var has_steered = false
  var is_pinching = false

  live outline = round.bundle.outline()

  task announce { double_press.note(:bundle_came) }

  // Pointer events stop once the browser starts to zoom, but touch events go on to the last finger.
  task watch_fingers {
    window.on_touchstart(event => count_fingers(event.touches))
    window.on_touchend(event => count_fingers(event.touches))
    window.on_touchcancel(event => count_fingers(event.touches))
  }

  // A pinch begins with a second finger on the picture, and lasts until every finger has lifted.
  fn count_fingers(fingers: [Touch]) {
    if fingers.count(is_on_picture) >= 2 { @is_pinching = true }
    if @is_pinching { let_go() }
    if fingers.is_empty() { @is_pinching = false }
  }

  fn follow(event: PointerEvent) {
    if @is_pinching and event.touch { return }
    if @pressing is some(id) and id != event.id { return }
    @aim = pose.to_bundle(Dot { x: event.x, y: event.y } * (stage_size / event.width))
  }

  fn press(event: PointerEvent) {
    if not double_press.allows(:aim_by_pointer) { return }
    if event.button != 0 or (@pressing is not none and event.touch) { return }
    @pressing = event.id
    follow(event)
  }

  fn release(event: PointerEvent) {
    if @pressing != event.id { return }
    follow(event)
    @pressing = none
    drive_pin()
  }

  fn let_go() { (@aim, @pressing) = (none, none) }

  // The first key never pins, even where a mouse is aiming.
  fn steer(event: KeyEvent) {
    if pin is not none or event.ctrl or event.alt or event.meta { return }
    is_pin_key = event.key is "Enter" | " "
    heading = heading_of(event.key)
    if not is_pin_key and heading is none { return }
    event.prevent_default()

    if is_pin_key and (event.repeat or not double_press.allows(:pin_by_key)) { return }
    if is_pin_key and @has_steered and @aim is not none { return drive_pin() }
    @has_steered = true
    from = @aim.map(point => pose.to_stage(point)) else Dot { x: stage_size, y: stage_size } / 2.0
    stride = if event.shift { fine_stride } else { full_stride }
    to = from + (heading else Dot {}) * (stride * pose.zoom)
    @aim = pose.to_bundle(Dot { x: to.x.clamp(0.0, stage_size), y: to.y.clamp(0.0, stage_size) })
  }

  fn drive_pin() {
    point = @aim else return
    if pin is not none { return }
    if @outline.contains(point) { on.pin(point) } else { on.stray() }
  }

  <svg
    class="stage"
    class.aiming={pin is none}
    viewBox="0 0 {stage_size} {stage_size}"
    role="application"
    aria-label={wording.contents(round.bundle)}
    aria-describedby="keys"
    tabindex="0"
    autofocus={pin is none}
    on.keydown={steer(event)}
    on.pointerdown={press(event)}
    on.pointermove={follow(event)}
    on.pointerup={release(event)}
    on.pointercancel={let_go()}
    on.pointerleave={if @pressing is none { let_go() }}
  >
    if pin is none { <Slings outline={@outline} pose={pose}/> }
    <g class="bundle" transform={pose.transform()}><Cargo bundle={round.bundle}/></g>
    if pin is some(point) {
      <Rope from={pose.place}/>
      if answer is some(layout) {
        <Answer round={round} pin={point} pose={pose} layout={layout}/>
      }
      <Pin place={pose.to_stage(point)}/>
    } else if @aim is some(point) {
      <Crosshair place={pose.to_stage(point)} is_allowed={@outline.contains(point)}/>
    }
  </svg>
}
