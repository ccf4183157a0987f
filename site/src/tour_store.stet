// The tour's two texts in the browser's storage. A slot would decode the whole tour at each save.

// The jump's key starts with the tour's, so watching this one hears of both.
pub const tour_key = "tour"
const jump_key = "tour.jump"

pub data Texts { tour: Text? = none, jump: Text? = none }

// What this tab last read or wrote.
var known = Texts {}

pub var has_failed = false

fn stored() -> Texts {
  Texts { tour: Storage.get(:local, tour_key), jump: Storage.get(:local, jump_key) }
}

pub fn load() -> Texts {
  @known = stored()
  @has_failed = false
  @known
}

// Whether no other tab has saved since this one last read or wrote.
pub fn is_current() -> Bool { stored() == @known }

// The same, leaving out the latest jump.
pub fn is_tour_current() -> Bool { Storage.get(:local, tour_key) == @known.tour }

// Writes whichever texts have changed. The jump's is only of use once the tour's has been written.
pub fn save(texts: Texts) {
  @has_failed = not (write(tour_key, texts.tour, edit @known.tour)
    and write(jump_key, texts.jump, edit @known.jump))
}

// Moves what was just loaded to keys of its own, or drops it if there's no room.
pub fn set_aside() {
  for (key, text) in [(tour_key, @known.tour), (jump_key, @known.jump)] {
    _ = Storage.set(:local, key, none)
    _ = Storage.set(:local, "{key}.unread", text)
  }

  @known = stored()
}

fn write(key: Str, text: Text?, edit written: Text?) -> Bool {
  if text != written and not Storage.set(:local, key, text) { return false }
  written = text
  true
}
