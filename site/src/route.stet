// The way from the salt mines to Timbuktu, with a stop for each bundle.
import ./caravan { round_count }
import ./tally { Attempt }
import ./wording

const camel =
  "M7 23C8 18 12 17 15 15C18 8 26 7 30 14C32 17 35 19 39 20C43 21 45 19 45.5 14C46 10 46 7 49 6"
    + "L50 4L51.5 6C54 6 58 7.5 59 9.5C59.5 11 58 12 56 11.5L52 11.5C51.5 18 50 26 42 27.5"
    + "C40 28 38.5 29 37.5 31L37 38L37.5 46L39 47H35L34.5 38L33.5 32L32 38L30 46L31 47H27.5L29.5 38"
    + "L30 31C26 32.5 21 31.5 18 29L17 37L19 46L20.5 47H17L14 37L14 32L11 38L10 46L11 47H7.5L8 37"
    + "C9 33 8.5 30 8 27L6 32L5 31.5Z"

pub view Camel() {
  <svg class="camel" viewBox="0 0 64 48" aria-hidden="true">
    <path d={camel}/>
    <rect x="14" y="15" width="19" height="11" rx="1"/>
    <path class="strap" d="M19 26V15L22.5 9.5L28 15V26"/>
  </svg>
}

pub view Route(attempts: [Attempt]) {
  <div class="route">
    <span class="town">"Taoudenni"</span>
    <div class="road">
      <div class="walker" style.left="{100.0 * (F64(attempts.size) + 0.5) / F64(round_count)}%">
        <Camel/>
      </div>
      <ol aria-label="Your misses so far, in squares">
        for stop in 0..round_count {
          if attempts.get(stop) is some(attempt) {
            <li class="passed {attempt.grade().name}">{wording.tenths(attempt.miss())}</li>
          } else {
            <li aria-hidden="true"></li>
          }
        }
      </ol>
    </div>
    <span class="town">"Timbuktu"</span>
  </div>
}
