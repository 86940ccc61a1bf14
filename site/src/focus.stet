// Where the focus goes. While a button has it, Enter presses that in place of laying the word.

// Takes the focus off any button, and leaves the page where it is. A part of the page would be
// scrolled into view, and move the keys from under a finger.
pub fn focus_page() { Window.focus("page") }

// For a letter that's typed on a real keyboard. Scrolling is wanted then, since the letter goes in
// a slot, and no finger is on the page. The browser scrolls only if the focus was elsewhere.
pub fn focus_board() { Window.focus("board") }

// Enter on a button presses that button, and mustn't lay a word too.
pub fn keep_enter(event: KeyEvent) {
  if event.key == "Enter" { event.stop_propagation() }
}
