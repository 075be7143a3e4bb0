// Which key presses the page leaves alone.

// These are shortcuts, such as Alt+Left to go back. Even `on.keydown.left` hears them, so every key
// handler asks this before it changes anything or prevents the default.
pub fn is_for_browser(event: KeyEvent) -> Bool { event.alt or event.ctrl or event.meta }
