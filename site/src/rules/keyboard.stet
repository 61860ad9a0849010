// Which of the game's keys a key on the keyboard counts as, whatever the layout.
import unicode

// `place` is the browser's name for where a QWERTY keyboard has the key.
pub table Key | place: Str   | letter: Str? {
  a           | "KeyA"       | "a"
  d           | "KeyD"       | "d"
  q           | "KeyQ"       | "q"
  e           | "KeyE"       | "e"
  p           | "KeyP"       | "p"
  f           | "KeyF"       | "f"
  s           | "KeyS"       | "s"
  w           | "KeyW"       | "w"
  m           | "KeyM"       | "m"
  space       | "Space"      | none
  left        | "ArrowLeft"  | none
  right       | "ArrowRight" | none
  up          | "ArrowUp"    | none
  down        | "ArrowDown"  | none
}

// Marks count too, since that's how Hindi and Thai write most of their vowels.
fn is_in_another_alphabet(typed: Str) -> Bool {
  for char in typed.chars {
    if not unicode.is_letter(char) and unicode.mark_category(char) is none { return false }
    if unicode.script(char) is :latin | :common | :inherited { return false }
  }

  not typed.is_empty()
}

fn key_for(typed: Str, place: Str) -> Key? {
  // One of the nine letters does its own job wherever it is.
  claim every key: Key {
    if key.letter is some(letter) and typed.lower_ascii() == letter { result == key }
  }

  // Otherwise Space and the arrows go by their places, and so do the letters of other alphabets.
  // Nothing else does any job.
  spec is_own_letter = any key: Key { key.letter == typed.lower_ascii() }
  claim is_own_letter or every key: Key {
    (result == key)
      == (key.place == place and (key.letter is none or is_in_another_alphabet(typed)))
  }

  if Key.all.first_where(key => key.letter == typed.lower_ascii()) is some(key) { return key }
  key = try Key.all.first_where(other => other.place == place)
  if key.letter is none or is_in_another_alphabet(typed) { key } else { none }
}

// The keys that are down. They're kept by their places, since what a key types can change before it
// comes up.
pub type Keyboard { held: Map<Text, Key> = Map() }

pub fn Keyboard.new() -> Keyboard { Keyboard {} }

pub fn Keyboard.is_idle(self) -> Bool { @held.is_empty() }

pub fn Keyboard.holds(self, key: Key) -> Bool { @held.any((_, other) => other == key) }

// A key that repeats goes on with the job that it began.
pub fn Keyboard.meaning(self, event: KeyEvent) -> Key? {
  spec is_plain = not (event.ctrl or event.meta or event.alt)
  spec is_held = event.repeat and @held.has(event.code)
  claim is_plain or result is none
  claim if is_plain and is_held { result == @held.get(event.code) }
  claim if is_plain and not is_held { result == key_for(event.key, event.code) }

  if event.ctrl or event.meta or event.alt { return none }
  if event.repeat and @held.get(event.code) is some(key) { return key }
  key_for(event.key, event.code)
}

// Returns whether it's one of the game's keys.
pub fn Keyboard.press(edit self, event: KeyEvent) -> Bool {
  claim result == ((old self).meaning(event) is not none)
  claim if result {
    @held.get(event.code) == (old self).meaning(event)
  } else {
    identical(self, old self)
  }

  claim every place: Text {
    place == event.code or @held.get(place) == (old @held).get(place)
  }

  key = @meaning(event) else return false
  @held[event.code] = key
  true
}

pub fn Keyboard.release(edit self, event: KeyEvent) {
  // It lets go whatever it types by now. ⌘ lets go of every other key too, and no other key does.
  claim not @held.has(event.code)
  claim if event.key == "Meta" {
    @is_idle() and every key: Key { not @holds(key) }
  } else {
    every place: Text {
      place == event.code or @held.get(place) == (old @held).get(place)
    }
  }

  // A Mac doesn't report a key that comes up while ⌘ is down.
  if event.key == "Meta" { @held = Map() } else { _ = @held.swap_remove(event.code) }
}
