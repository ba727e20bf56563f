// The list of letters, with how far each has been read.
import text_search
import ../cursor
import ../desk
import ../rules/corpus { Response }

table Filter | title: Str {
  everything | "All"
  unread     | "Unread"
  personal   | "Own words"
}

fn passes(letter: Response, filter: Filter) -> Bool {
  match filter {
    :everything => true
    :unread => not desk.is_read(letter.id)
    :personal => desk.letters.has_own_words(letter)
  }
}

fn mentions(letter: Response, query: Str) -> Bool {
  text_search.contains(letter.name, query)
    or letter.written.any(it => text_search.contains(it.text, query))
}

pub view LetterList() {
  var filter = Filter.everything
  var search = ""

  live found = desk.letters.responses.filter(it => mentions(it, @search.trim()))
  live listed = @found.filter(it => passes(it, @filter))

  <aside class="sidebar" aria-label="All letters">
    <header>
      <label class="progress">
        "{desk.read_count} of {desk.statuses.size.with_noun("letter", "letters")} read"
        <progress max={desk.statuses.size} value={desk.read_count}></progress>
      </label>
      <input
        type="search"
        aria-label="Search letters"
        placeholder="Search letters"
        value={edit @search}
      />
      <div class="segmented" role="group" aria-label="Show">
        for choice in Filter.all {
          <button aria-pressed={choice == @filter} on.click={@filter = choice}>
            {choice.title}
          </button>
        }
      </div>
    </header>
    <ul id="letters">
      for letter in @listed row_height 58 { <li><Row letter={letter}/></li> }
    </ul>
    if @listed.is_empty() { <p class="empty">"No letters match."</p> }
  </aside>
}

view Row(letter: Response) {
  <button
    class="plain entry"
    aria-current={if cursor.letter?.id == letter.id { "true" }}
    on.click={cursor.open_letter(letter.id)}
  >
    <span class="name">{letter.name}</span>
    <StatusBadge id={letter.id}/>
    // This is the letter in miniature, with a block for each sentence.
    <span class="strip" aria-hidden="true">
      for i, sentence in letter.sentences key i {
        <span
          class.own={not desk.letters.is_shared(sentence.passage)}
          class.waiting={not desk.decided.is_reviewed(sentence.passage)}
          style.flex-grow="{sentence.text.size}"
        ></span>
      }
    </span>
  </button>
}

pub view StatusBadge(id: Int) {
  status = desk.statuses.get(id) else return

  match status {
    :own_left(count) => <span class="badge warning">"{count} own to read"</span>
    :shared_left(count) => <span class="badge">"{count} shared left"</span>
    :read => <span class="badge success">"Read"</span>
  }
}
