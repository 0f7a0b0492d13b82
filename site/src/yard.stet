// The screen on which one bundle is pinned, hung and judged.
import icons { Icon }
import ./double_press
import ./geometry { Point }
import ./heaviness_key { HeavinessKey }
import ./layout { Layout }
import ./pose { Pose }
import ./round { Round }
import ./scenery { Scenery }
import ./stage { Stage }
import ./swing { Swing }
import ./weigh_bill { WeighBill }
import ./wording

// The bundle gets this long to confess by itself, before the answer is shown.
const suspense_seconds = 1.5

// The 30rem that makes a screen low in yard.css, in pixels at a browser's usual size of type.
const low_screen_height = 480

// The screens that have compact spacing in yard.css have a small picture, which asks for larger
// words.
fn label_size_for_screen() -> F64 {
  (width, height) = Window.size()
  if width <= height or height <= low_screen_height { 21.0 } else { 15.0 }
}

// What stays on the screen from one bundle to the next. `children` are a `Yard`, and whatever lies
// on its dunes.
pub view YardFrame(heading: view(), children: view(), ...main) {
  <main class="yard light" ...>
    <header>heading()</header>
    children()
  </main>
}

// Give this a key, so that it starts over for each bundle. `children` are the words that come
// before the pin, and `onward` is the label of the button that comes after the verdict.
pub view Yard(
  round: Round,
  pin: Point?,
  progress: Str,
  title: Str,
  onward: Str,
  children: view(),
  on.pin: Point,
  on.reveal,
  on.move_on,
) {
  var last_pin: Point? = none
  var swing: Swing? = none
  var is_revealed = false
  var has_strayed = false
  var is_hung_true = false
  var label_size = label_size_for_screen()
  var last_layout: Layout? = none

  live level = Pose.framing(round.bundle.outline())
  live pose = @swing.map(it => it.pose()) else @level

  // The answer is laid out for the pose at rest, and glides there as the bundle is hung anew.
  live resting_pose = @swing?.end
  live resting_layout = if pin is some(point) and @resting_pose is some(rest) {
    some(Layout(round, point, rest, @label_size))
  } else {
    none
  }

  live layout = if @last_layout is some(last) and @swing is some(motion) {
    @resting_layout.map(it => last.toward(it, motion.hoisted()))
  } else {
    @resting_layout
  }

  task follow_screen {
    loop {
      await Window.wait_for(["resize"])
      @label_size = label_size_for_screen()
    }
  }

  task hang {
    restart on pin, @is_hung_true

    // The pin can go or move under the same key, if the caravan is begun again in another tab.
    if pin != @last_pin {
      (@last_pin, @swing, @is_revealed, @is_hung_true) = (pin, none, false, false)
    }

    point = pin else return
    var motion = Swing(round, if @is_hung_true { round.balance } else { point }, @pose)
    if Window.matches_media("(prefers-reduced-motion: reduce)") { motion.settle() }
    @last_layout = @layout
    @swing = motion
    var last_frame = await Window.next_frame()
    while not motion.is_at_rest() {
      now = await Window.next_frame()

      // A hidden tab gets no frames, so a long gap counts as a short one.
      motion.advance((now - last_frame).clamp(0.0, 100.0) / 1000.0)
      last_frame = now
      @swing = motion
      if motion.seconds >= suspense_seconds { @is_revealed = true }
    }

    @is_revealed = true
  }

  // The picture's sky goes on beyond the stage.
  fn stray_in_sky() {
    if double_press.allows(:tap_sky) { @has_strayed = true }
  }

  // With `autofocus`, a small screen would scroll the button to its middle, and the bundle away.
  task offer_next {
    run while @is_revealed

    on.reveal()
    Window.scroll_into_view("next")
    Window.focus("next")
  }

  <div class="scene" role="presentation" on.click={if event.target_is_self { stray_in_sky() }}>
    <Scenery/>
    <Stage
      round={round}
      pose={@pose}
      pin={pin}
      answer={if @is_revealed { @layout } else { none }}
      on.pin={on.pin(value)}
      on.stray={@has_strayed = true}
    />
  </div>
  <div class="panel" class.aiming={pin is none}>
    <section class="story">
      <p class="caption">
        <span>{progress}</span>
        <span>{title}</span>
      </p>
      <div class="words" role="status">
        match pin {
          none => {
            children()
            if @has_strayed {
              <p class="stray">"A pin needs something to hold. Put it inside the rope."</p>
            }
          }
          some(point) if @is_revealed => <Verdict round={round} pin={point}/>
          some(_) => <h2>"Let go…"</h2>
        }
      </div>
      if pin is none {
        <p id="keys" class="keys">
          "Click inside the rope, or aim with the arrow keys, finely with Shift, and pin with Enter."
        </p>
      } else if @is_revealed {
        <div class="choices">
          <button on.click={@is_hung_true = not @is_hung_true}>
            if @is_hung_true { "Hang from my pin" } else { "Hang from true point" }
          </button>
          <button id="next" class="primary" on.click={on.move_on()}>
            {onward}
            <Icon name={icons.arrow_right}/>
          </button>
        </div>
      }
    </section>
    <HeavinessKey/>
    if @is_revealed { <WeighBill bundle={round.bundle}/> }
  </div>
}

view Verdict(round: Round, pin: Point) {
  <h2 class="verdict {round.grade(pin).name}">{round.grade(pin).label}</h2>
  <p class="confession">{wording.confession(round, pin)}</p>
  if wording.diagnosis(round, pin) is some(words) { <p class="diagnosis">{words}</p> }
}
