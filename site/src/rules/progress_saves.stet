// Reading a save that's from before the almanac, or is damaged.
part of progress

// All that was kept before there was an almanac.
pub data OldSave {
  current: Game? = none,
  best: Int = 0,
  best_unaided: Int = 0,
  hinted_earlier: List<Text> = [],
}

pub OldSave is Json

// The island of the old save's game, if that's legal.
pub fn OldSave.island(self, listed: [Word]) -> Text? {
  game = try @current
  if game.replay(listed) is none { return none }
  game.title
}

// The old save's game becomes its island's first try.
pub fn Progress.new(save: OldSave = OldSave {}) -> Progress {
  claim result.best == save.best and result.best_unaided == save.best_unaided
  claim result.hinted_earlier == save.hinted_earlier
  claim every title: Text {
    result.islands.get(title)
      == if save.current is some(game) and game.title == title {
        some(Tries { latest: game })
      } else {
        none
      }
  }

  var islands = Map<Text, Tries>()
  if save.current is some(game) { islands[game.title] = Tries { latest: game } }
  Progress {
    islands,
    best: save.best,
    best_unaided: save.best_unaided,
    hinted_earlier: save.hinted_earlier,
  }
}

// A damaged save is read into these, which take each game as it was written, whatever its words.
data LooseGame { laid: List<Text> = [], hinted_weeks: List<Int> = [], hint_letters: Text? = none }

data LooseTries {
  earlier: List<json.RawJson> = [],
  latest: json.RawJson? = none,
  earned_feather: Bool = false,
}

data LooseSave {
  islands: Map<Text, LooseTries> = Map(),
  last: Text? = none,
  last_day: Date? = none,
  best: Int = 0,
  best_unaided: Int = 0,
  hinted_earlier: List<Text> = [],
}

LooseSave is Json
LooseGame is Json

// One game that can't be read mustn't cost the rest, so it's read as an illegal one, with no words.
pub fn Progress.read(text: Str) -> Progress? {
  if json.try_decode<Progress>(text) is some(whole) { return whole }
  LooseSave { islands: loose, last, last_day, best, best_unaided, hinted_earlier } =
    try json.try_decode<LooseSave>(text)
  var islands = Map<Text, Tries>()
  for title, tries in loose {
    islands[title] = Tries {
      earlier: tries.earlier.map(game => read_game(title, game.text())),
      latest: read_game(title, tries.latest?.text() else ""),
      earned_feather: tries.earned_feather,
    }
  }

  Progress { islands, last, last_day, best, best_unaided, hinted_earlier }
}

fn read_game(title: Str, text: Str) -> Game {
  loose = json.try_decode<LooseGame>(text) else LooseGame {}
  words = loose.laid.filter_map(word => Word.of(word))
  laid: List<Word> = if words.size == loose.laid.size { words } else { [] }
  Game { title, laid, hinted_weeks: loose.hinted_weeks, hint_letters: loose.hint_letters }
}
