import ../cursor
import ../desk
import ../rules/corpus { Response }

pub view LetterList() {
  <aside class="sidebar" aria-label="All letters">
    <header>
      <label class="progress">
        "{desk.read_count} of {desk.statuses.size.with_noun("letter", "letters")} read"
        <progress max={desk.statuses.size} value={desk.read_count}></progress>
      </label>
    </header>
    <ul id="letters">
      for letter in desk.letters.responses row_height 58 { <li><Row letter={letter}/></li> }
    </ul>
  </aside>
}

view Row(letter: Response) {
  <button
    class="plain entry"
    aria-current={if cursor.letter?.id == letter.id { "true" }}
    on.click={cursor.open_letter(letter.id)}
  >
    <span class="name">{letter.name}</span>
    <StatusBadge id={letter.id}/>
    // This is the letter in miniature, with a block for each sentence.
    <span class="strip" aria-hidden="true">
      for i, sentence in letter.sentences key i {
        <span
          class.own={not desk.letters.is_shared(sentence.passage)}
          class.waiting={not desk.decided.is_reviewed(sentence.passage)}
          style.flex-grow="{sentence.text.size}"
        ></span>
      }
    </span>
  </button>
}

pub view StatusBadge(id: Int) {
  status = desk.statuses.get(id) else return

  match status {
    :own_left(count) => <span class="badge warning">"{count} own to read"</span>
    :shared_left(count) => <span class="badge">"{count} shared left"</span>
    :read => <span class="badge success">"Read"</span>
  }
}
