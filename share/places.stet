// The stretches of a shaft that the lab has named, so that a test can be tied to one.
import unicode
import ./lengths { Distance, Length, Mm }
import ./pieces { Piece }
import ./texts { Title }

// Both ends are measured from the broken end.
pub data Place { name: Title, from: Distance, to: Length }

// How much of a piece lies inside this place.
pub fn Place.length_on(self, piece: Piece) -> Mm {
  claim result.units == max(
    0,
    min(piece.start.units + piece.length.units, @to.units) - max(piece.start.units, @from.units),
  )

  if @to <= @from or piece.start >= @to or piece.start <= @from - piece.length { return 0 }
  min(piece.end(), @to) - max(piece.start, @from)
}

// Names have the same key if they differ only in capitals or spacing.
pub fn name_key(name: Str) -> Text {
  var letters = ""
  for char in name.chars {
    if not "{char}".is_blank() { letters.push_char(char) }
  }

  unicode.name_key(letters)
}

expect name_key(each("KEYWAY", " Key way", "Key\u{a0}way", "Key\u{200b}way\n")) == "keyway"
expect name_key("Keyway 2") != name_key("Keyway")
