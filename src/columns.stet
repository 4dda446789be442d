// A table has a column for each sound that it names, and one more at the end for any other sound.
import ./spelling { Sound }

// A sound's position among one table's sounds, which means nothing to another table.
pub type Column = Size

pub fn find_column(sounds: Set<Sound>, sound: Sound) -> Column {
  claim result == column_in(sounds, sound)

  sounds.position(sound) else sounds.size
}

pub spec fn column_in(sounds: Set<Sound>, sound: Sound) -> Column {
  sounds.position(sound) else sounds.size
}

pub spec fn columns_in(sounds: Set<Sound>, word: [Sound]) -> [Column] {
  word.map(sound => column_in(sounds, sound))
}
