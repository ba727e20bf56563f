// The list of letters, beside the one that's open.
import icons { Icon }
import ../cursor
import ../desk
import ../rules/corpus { Response }
import ./edit_letter { EditLetter }
import ./inspector { Inspector }
import ./letter_list { LetterList, StatusBadge }
import ./paper { Paper }

pub view LettersTab() {
  letter = cursor.letter else return

  <div class="workbench">
    <LetterList/>
    <Paper key={letter.id} signature={letter.signature}>
      <Heading letter={letter}/>
    </Paper>
    <Inspector/>
  </div>
}

view Heading(letter: Response) {
  var is_editing = false

  live shared = letter.sentences.count(sentence => desk.letters.is_shared(sentence.passage))
  live own = letter.sentences.size - @shared

  <hgroup>
    <h1>{letter.name}</h1>
    <p>
      "Letter {letter.id} · {@own.with_noun("own sentence", "own sentences")} · {@shared} shared"
    </p>
    if desk.people.get(letter.respondent) is some(person) and person.letter_ids.size > 1 {
      <p>"Sent {person.letter_ids.size} letters, and counts once for each issue and stance."</p>
      if person.name != letter.name { <p>"Counted as {person.name}."</p> }
    }
  </hgroup>
  <StatusBadge id={letter.id}/>
  <button
    class="ghost icon"
    aria-label="Edit letter"
    data-tip="Edit letter"
    on.click={@is_editing = true}
  >
    <Icon name={icons.pencil}/>
  </button>
  if @is_editing and desk.received.letters.get(letter.id) is some(saved) {
    <EditLetter id={letter.id} letter={saved} on.close={@is_editing = false}/>
  }
}
