const letters: List<Key> = [:a, :d, :q, :e, :p, :f, :s, :w, :m]

test "each of the nine letters does its own job, small or capital, at any place" {
  for key in letters {
    for typed in [key.name, key.name.upper_ascii()] {
      for place in Key.all.map(other => other.place) + ["KeyG", "Semicolon", ""] {
        expect key_for(typed, place) == key
      }
    }
  }
}

test "a letter of another alphabet goes by its place on QWERTY" {
  typed =
    each("ф", "Ф", "ς", "Σ", "ש", "ش", "لا", "ა", "ฟ", "\u{094b}", "\u{094d}", "क्ष", "ㅁ", "ち")
  for key in letters { expect key_for(typed, "Key{key.name.upper_ascii()}") == key }
  expect key_for(typed, "KeyG") is none
}

test "other Latin letters, digits, punctuation and keys that type nothing do none of those jobs" {
  ascii = List
    .filled_by(128, code => "{Char(u8(code))}")
    .filter(typed => not "adqepfswmADQEPFSWM".contains(typed))
  others = "é À ß ſ ı ğ ạ ａ µ ٣ ५ ، । № € \u{301} Dead Process Unidentified Shift"
  for typed in ascii + others.split(' ').list().map(word => "{word}") + [""] {
    for key in letters { expect key_for(typed, key.place) is none }
  }
}

test "Space and the arrows go by their places" {
  expect key_for(" ", "Space") == :space and key_for("^", "Space") == :space
  places = ["ArrowLeft", "ArrowRight", "ArrowUp", "ArrowDown"]
  expect places.filter_map(place => key_for(place, place)) == [:left, :right, :up, :down]
  expect key_for("ArrowLeft", "Numpad4") is none
}

test "a job that two keys are doing lasts until both are up" {
  var keys = Keyboard()
  (latin, russian) = (KeyEvent { key: "a", code: "KeyQ" }, KeyEvent { key: "ф", code: "KeyA" })
  expect keys.press(latin) and keys.press(russian)
  keys.release(latin)
  expect Key.all.filter(key => keys.holds(key)) == [:a] and not keys.is_idle()
  keys.release(russian)
  expect not keys.holds(:a) and keys.is_idle()
}

test "letting go of either ⌘ lets go of every key, and no other modifier does" {
  (key, code) = each(
    ("Meta", "MetaLeft"),
    ("Meta", "MetaRight"),
    ("Shift", "ShiftLeft"),
    ("Control", "ControlLeft"),
    ("Alt", "AltLeft"),
  )
  var keys = Keyboard()
  expect keys.press(KeyEvent { key: "a", code: "KeyA" })
  expect keys.press(KeyEvent { key: " ", code: "Space" })
  keys.release(KeyEvent { key, code })
  expect Key.all.filter(other => keys.holds(other)) == if key == "Meta" { [] } else { [:a, :space] }
}
