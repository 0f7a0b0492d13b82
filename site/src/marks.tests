import test_tabs { BoundingBox, BrowserTab, css, open_tab, wait }
import ./playing { drawn_balance, numbers_of, on_stage, pin_at, place_of, stage, wait_for_bundle }
import ./pose { stage_size }
import ./caravan
import ./storing { store_pinned }

with test_tabs

fn middle(box: BoundingBox) -> Dot {
  Dot { x: box.x + box.width / 2.0, y: box.y + box.height / 2.0 }
}

fn distance(box: BoundingBox, dot: Dot) -> F64 {
  nearest = Dot {
    x: dot.x.clamp(box.x, box.x + box.width),
    y: dot.y.clamp(box.y, box.y + box.height),
  }

  (dot - nearest).length()
}

fn is_inside(box: BoundingBox, frame: BoundingBox) -> Bool {
  frame.x <= box.x
    and box.x + box.width <= frame.x + frame.width
    and frame.y <= box.y
    and box.y + box.height <= frame.y + frame.height
}

// A row of dots along each line that's drawn, and round the bait's ring, in the screen's pixels.
fn strokes(tab: BrowserTab, frame: BoundingBox) -> List<Dot> {
  var dots = List<Dot>()
  for line in ["line.error.halo", "line.twist"] {
    [x1, y1, x2, y2] = ["x1", "y1", "x2", "y2"].map(name => numbers_of(tab, line, name)[0])
      else panic("another form")
    (from, to) = (Dot { x: x1, y: y1 }, Dot { x: x2, y: max(y2, 0.0) })
    for i in 0..=200 {
      dot = from + (to - from) * (F64(i) / 200.0)
      dots.push(Dot { x: frame.x, y: frame.y } + dot * (frame.width / stage_size))
    }
  }

  if tab.count(css(".bait")) > 0 {
    ring = tab.bounding_box(css(".bait .halo"))
    radius = Dot { x: numbers_of(tab, ".bait .halo", "r")[0] * frame.width / stage_size }
    for i in 0..63 { dots.push(middle(ring) + radius.turned(F64(i) / 10.0)) }
  }

  dots
}

// Goes by the boxes that Chromium gives the text, in its own fonts.
fn expect_readable(tab: BrowserTab) {
  frame = tab.bounding_box(css(stage))
  words = tab.bounding_boxes(css(".weight text, .label"))
  tags = tab.bounding_boxes(css(".weight circle"))
  marks = tab.bounding_boxes(css(".pin .head, .true-point"))
  dots = strokes(tab, frame)
  expect marks.size == 2 and tags.size >= 2 and words.size > tags.size
  for i, word in words {
    expect is_inside(word, frame) and word.y >= 0.0
    expect not words[..i].any(other => other.overlaps(word))
    expect not marks.any(mark => mark.overlaps(word))
    expect dots.all(dot => distance(word, dot) > 3.5 * frame.width / stage_size)

    // The tags come first, and a number is on its own tag.
    for at, tag in tags {
      expect (distance(word, middle(tag)) < tag.width / 2.0) == (at == i)
    }
  }
}

test "a lopsided pin leaves every weight readable, hung either way" {
  set_time_limit(120s)
  (number, width, step, miss, weights) = each(
    (1, 390, Dot { x: -20.0, y: -20.0 }, "1.5", "180 44 36"),
    (23, 1280, Dot { x: -40.0, y: 10.0 }, "2.1", "180 44 21"),
  )

  tab = open_tab("/?caravan={number}")
  tab.set_frame_rate(10)
  tab.resize(width, 800)
  wait_for_bundle()
  pin_at(tab, drawn_balance(tab) + step)
  wait(10s)
  expect tab.texts(css(".words > *"))
    == ["Lopsided", "Your pin was {miss} squares from the true point."]
  expect tab.texts(css(".weight")).join(" ") == weights
  expect_readable(tab)
  tab.click("Hang from true point")
  wait(10s)
  expect_readable(tab)
}

test "nothing lies over a weight or a label, in any kind of bundle and on any screen" {
  set_time_limit(120s)
  (width, height, number) = each((1280, 800, 2), (390, 800, 3), (320, 568, 4), (568, 320, 5))
  tab = open_tab("/")
  tab.set_frame_rate(10)
  tab.set_reduced_motion(true)
  tab.resize(width, height)
  for index in 0..9 {
    // The pin is near the true point, on the bait, or on a tag.
    round = caravan.deal(number, index)
    pieces = round.bundle.pieces
    pin = match (index + number) % 3 {
      0 => round.balance.plus(Dot { x: 22.0 }.turned(F64(index)).rounded())
      1 => round.bait?.spot else round.balance
      else => pieces[index % pieces.size].middle()
    }

    store_pinned(tab, number, index, pin)
    wait(1s)
    expect_readable(tab)
    tab.click("Hang from true point")
    wait(1s)
    expect_readable(tab)
  }
}

test "a tag with no room on its piece is tied to it by a string, and no other is" {
  tab = open_tab("/")
  tab.set_frame_rate(10)
  tab.resize(390, 800)
  store_pinned(tab, 1, 7, Point { x: -83, y: 1 })
  wait(10s)
  expect_readable(tab)
  [from_x, from_y, x, y] = numbers_of(tab, ".tag-string .halo", "d") else panic("another form")
  pieces = caravan.deal(1, 7).bundle.pieces
  tied = pieces.find_where(piece => {
    (on_stage(tab, Dot.of(piece.middle())) - Dot { x: from_x, y: from_y }).length() < 0.01
  }) else panic("the string starts at no piece's middle")

  expect (place_of(tab, ".weight:nth-child({tied + 1})") - Dot { x, y }).length() < 0.01
}

// Each label's step from its mark, and each tag's place on the bundle.
fn placements(tab: BrowserTab) -> List<Dot> {
  var dots = List<Dot>()
  for (label, mark) in [(".bait + .label", ".bait"), (".true-point + .label", ".true-point")] {
    place = Dot { x: numbers_of(tab, label, "x")[0], y: numbers_of(tab, label, "y")[0] }
    dots.push(place - place_of(tab, mark))
  }

  origin = on_stage(tab, Dot {})
  across = on_stage(tab, Dot { x: 1.0 }) - origin
  for i in 1..=tab.count(css(".weight")) {
    step = place_of(tab, ".weight:nth-child({i})") - origin
    dots.push(step.turned(-across.y.atan2(across.x)) / across.length())
  }

  dots
}

fn farthest_move(before: [Dot], after: [Dot]) -> F64 {
  var farthest = 0.0
  for i, dot in before { farthest = max(farthest, (after[i] - dot).length()) }
  farthest
}

test "tags and labels keep their places in a swing, and glide when the bundle is hung anew" {
  set_time_limit(120s)
  tab = open_tab("/")
  tab.set_frame_rate(20)
  store_pinned(tab, 1, 3, caravan.deal(1, 3).bait?.spot else panic("no bait"))
  wait(1700ms)
  (first, early) = (placements(tab), place_of(tab, ".true-point"))
  for _ in 0..8 {
    wait(300ms)
    expect farthest_move(first, placements(tab)) < 0.01
  }

  expect (place_of(tab, ".true-point") - early).length() > 1.0
  tab.click("Hang from true point")
  frames = List.filled_by(24, _ => {
    wait(50ms)
    placements(tab)
  })

  whole_way = farthest_move(first, frames[23])
  expect whole_way > 20.0 and farthest_move(first, frames[0]) < whole_way / 10.0
  for i in 1..24 {
    expect farthest_move(frames[i - 1], frames[i]) < whole_way / 10.0
  }
}
