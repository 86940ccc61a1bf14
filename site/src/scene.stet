// The island in cross-section, with the word that's being typed hanging above it.
import ./lake { Backdrop, Water, waterline }
import ./rules/floor { Column, columns, full_buoyancy }
import ./rules/hint { most_endangered }
import ./rules/island { Island, Raft, layer_count }
import ./rules/words { Letter }

const column_width = 88
const layer_height = 45
const rise_per_buoyancy = 12

fn center_of(column: Column) -> Int { (column - 2) * column_width }

// A column with no buoyancy lies a little under the surface.
fn top_of(raft: Raft, column: Column) -> Int {
  waterline + 8 - raft.floor[column] * rise_per_buoyancy
}

fn describe(raft: Raft, column: Column) -> Text {
  upright = raft.upright(column)
  kind = if upright.is_word() { "a word" } else { "not a word" }
  hut = if raft.huts.has(column) { ", with a hut" } else { "" }
  "Column {column + 1}: {upright.text()}, {kind}, buoyancy {raft.floor[column]}{hut}."
}

pub view Scene(home: Island, draft: List<Letter>, forecast: Raft?, word_counts: List<Int>) {
  raft = home.raft
  label = columns.map(column => describe(raft, column)).join(" ")

  <svg class="scene" viewBox="-235 20 470 455" role="img" aria-label={label}>
    <Backdrop/>
    for column in columns { <Stack home={home} column={column}/> }
    for index, column in raft.huts key index {
      <Hut
        raft={raft}
        column={column}
        heading={if forecast is some(next) { next.huts[index] - column } else { 0 }}
      />
    }
    <Water/>
    for column in columns {
      <Gauge raft={raft} column={column}/>
      if raft.is_dry() {
        <Slot raft={raft} column={column} draft={draft} word_count={word_counts[column]}/>
      }
    }
  </svg>
}

view Stack(home: Island, column: Column) {
  raft = home.raft

  // One more layer than survives is drawn, so that it can be seen to rot away.
  shown = home.used[max(home.used.size - layer_count - 1, 0)..].reversed()

  <g
    class="pile"
    class.lifted={raft.upright(column).is_word()}
    style.transform="translate({center_of(column)}px, {top_of(raft, column)}px)"
  >
    for depth, word in shown key word {
      <g
        class={if depth < layer_count { "layer" } else { "rotted" }}
        style.transform="translateY({depth * layer_height}px)"
      >
        <g class="depth-{depth}"><Bundle letter={word[column]}/></g>
      </g>
    }
  </g>
}

view Bundle(letter: u8) {
  <g class="bundle">
    <rect x="-42" width="84" height={layer_height - 1} rx="11"/>
    <path
      class="straw"
      d="M-38 11h20M-40 22h20M-38 33h20M18 11h20M20 22h20M18 33h20M-28 1v42M28 1v42"
    />
    <text y="33">"{Char(letter)}"</text>
  </g>
}

// `heading` is -1 or 1 if the typed word would make the hut slide left or right.
view Hut(raft: Raft, column: Column, heading: Int) {
  <g
    class="hut"
    class.soaked={raft.floor[column] == 0}
    class.worried={raft.floor[column] == 1}
    style.transform="translate({center_of(column)}px, {top_of(raft, column)}px)"
  >
    <g class="house">
      <path class="wall" d="M-24 0v-32h48v32z"/>
      <path class="door" d="M-10 0v-16a10 10 0 0 1 20 0v16z"/>
      <path class="poncho" d="M-8 0l8-14 8 14z"/>
      <circle class="face" cy="-15" r="4.5"/>
      <path class="thatch" d="M-33-28L0-62l33 34q-33 5-66 0z"/>
      <path class="straw" d="M0-60l-18 32M0-60v33M0-60l18 32M-17-24v24M17-24v24"/>
    </g>
    if heading != 0 {
      <text class="heading" x={heading * 42} y="-8">
        {if heading < 0 { "←" } else { "→" }}
      </text>
    }
  </g>
}

view Gauge(raft: Raft, column: Column) {
  buoyancy = raft.floor[column]
  is_worst = column == most_endangered(raft)

  <g
    class="gauge"
    class.low={buoyancy <= 2}
    class.worst={is_worst}
    transform="translate({center_of(column)} 428)"
  >
    <rect class="frame" x="-42" y="-8" width="84" height="46" rx="9"/>
    for pip in 0..full_buoyancy {
      <rect class="pip" class.filled={pip < buoyancy} x={pip * 9 - 35} width="7" height="9" rx="2"/>
    }
    <text y="30">"{buoyancy}"</text>
  </g>
}

view Slot(raft: Raft, column: Column, draft: List<Letter>, word_count: Int) {
  <g class="slot" transform="translate({center_of(column)} 38)">
    if draft.get(column) is some(letter) {
      upright = raft.upright(column).under(letter)
      <g class="typed" class.lifted={upright.is_word()}>
        <Bundle letter={letter}/>
        <text class="outlook" y="66">
          "{upright.text()} → {floor.next_buoyancy(raft.floor[column], upright)}"
        </text>
      </g>
    } else {
      now = raft.upright(column)
      <rect class="blank" class.next={column == draft.size} x="-40" width="80" height="44" rx="11"/>
      <text class="pattern" y="29">"_{Char(now.top)}{Char(now.middle)}"</text>
      <text class="outlook" y="66">{word_count.with_noun("word", "words")}</text>
    }
  </g>
}
