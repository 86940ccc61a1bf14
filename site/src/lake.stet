// The scenery. It runs far past the view box on both sides, so that it fills a wide window.

pub const waterline = 270

const far_peaks = "M-2000 270V190l300-50 250 60 220-90 200 70 170-80 130 60 150-105 110 85 90-45 130 90 140-40 120 40 140-50 120 35 150-115 100 80 80-40 140 85 160-90 200 95 250-70 650 80V270z"
const snowcaps = "M-580 55l44 34-26-6-16 16-18-15-35 7zM420 55l42 34-25-7-16 18-17-16-32 8z"
const near_hills = "M-2000 280V240q400-70 800-5q250-75 480-15q160-45 330 15q200 25 390 10q200 10 340-10q180-65 380-5q400-70 1280 10V280z"

fn waves() -> Text {
  ripples = "q15-6 30 0t30 0".repeat(66)
  "M-2000 {waterline}{ripples}v400H-2000z"
}

pub view Backdrop() {
  <g>
    <circle class="sun" cx="-330" cy="72" r="32"/>
    <path class="peaks" d={far_peaks}/>
    <path class="snow" d={snowcaps}/>
    <path
      class="cloud"
      d="M520 60a16 16 0 0 1 24-16a24 24 0 0 1 46 0a16 16 0 0 1 24 16zM-520 62a14 14 0 0 1 20-13a20 20 0 0 1 38 0a14 14 0 0 1 20 13z"
    />
    <path class="hills" d={near_hills}/>
    for x in [-640, -590, -400, -350, 560, 615] { <Rushes x={x}/> }
    <Boat/>
    <path class="depths" d={waves()}/>
    <path
      class="fish"
      d="M-420 370q20-16 42 0q-22 16-42 0l-12 9v-18zM-470 398q14-11 30 0q-16 11-30 0l-9 6v-12zM380 400q20-16 42 0q-22 16-42 0l-12 9v-18z"
    />
  </g>
}

// This is drawn over the island, and tints whatever has sunk.
pub view Water() {
  <path class="water" d={waves()}/>
}

view Rushes(x: Int) {
  <g transform="translate({x} {waterline})">
    <path
      class="rushes"
      d="M0 4q-2-50-14-82M8 4q2-60 0-100M16 4q2-44 16-74M-8 4q-4-30-20-52M24 4q4-26 20-42"
    />
  </g>
}

view Boat() {
  <g transform="translate(370 {waterline})">
    <g class="boat">
      <path class="pole" d="M34-66L10 6"/>
      <path class="poncho" d="M-16-14l14-32 18 32zM-10-54l8-15 8 15z"/>
      <circle class="face" cx="-2" cy="-49" r="7"/>
      <path class="thatch" d="M-74-52q10 36 44 36h60q34 0 44-36q8 58-44 60h-60q-52-2-44-60z"/>
      <path class="straw" d="M-44-17l-6 20M-16-16v22M16-16v22M44-17l6 20"/>
    </g>
  </g>
}
