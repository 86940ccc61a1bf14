// Where the focus goes. While a button has it, Enter presses that in place of laying the word.

// Takes the focus off any button, and leaves the page where it is. A part of the page would be
// scrolled into view, and move the keys from under a finger.
pub fn focus_page() { Window.focus("page") }
