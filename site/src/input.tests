// Whatever the player did before, and however they spell a word, one press of Enter lays it.
import test_tabs { BrowserTab, css }
import ./helpers { layers_of, open_sample, play, spell }

with test_tabs

type Detour = nothing | help | stay | todays_island | random_island | flood | hint | erase | lay

fn take_detour(tab: BrowserTab, detour: Detour, push: fn(Str)) {
  labels: List<Text> = match detour {
    :nothing => []
    :help => ["How to play", "Back to the lake"]
    :stay => ["New island", "Stay here"]
    :todays_island => ["New island", "Today's island"]
    :random_island => ["New island", "A random island"]
    :flood => {
      play(tab, "fizzy dizzy fuzzy jazzy tizzy pizza")
      ["Build another island"]
    }
    :hint => ["Hint", "Clear"]
    :erase => ["Q", "Erase"]
    :lay => ["R", "E", "E", "D", "S", "Lay the reeds"]
  }

  for label in labels { push(label) }
}

test "Enter lays a word that was typed or clicked, whichever buttons came before" {
  set_time_limit(120s)
  tab = open_sample()
  by_mouse = each(true, false)
  take_detour(tab, each(Detour.all), label => {
    if by_mouse { tab.click(label) } else { tab.press_in(label, "enter") }
  })

  if each(true, false) {
    spell(tab, "cabby")
  } else {
    for letter in "CABBY".chars { tab.click("{letter}") }
  }

  tab.press("enter")
  expect layers_of(tab).ends_with("CABBY") and tab.count(css("dialog")) == 0
}
