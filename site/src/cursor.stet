// Where the officer is: the letter that's open, and the sentence that she has selected.
import ./desk

var letter_id = 0

pub live letter =
  desk.letters.responses.first_where(it => it.id == @letter_id) else desk.letters.responses.first()

pub fn open_letter(id: Int) { @letter_id = id }
