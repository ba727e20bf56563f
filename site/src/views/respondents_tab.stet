// The list of respondents, in which they're joined and their letters are parted.
import fields
import icons { Icon }
import extra/data_table { column }
import widgets/toasts
import ../cursor
import ../desk
import ../rules/likenesses { Likeness, likenesses_of }
import ../rules/people { Person }

const most_names_shown = 3

// The id is that of the respondent's first letter. The texts are what the table searches.
data Row { id: Int, name: Text, letter_numbers: Text, senders: Text, details: Text }
Row is fields.Fields

fn sender_of(id: Int) -> Text { desk.received.letters.get(id)?.sender else "" }

fn row_of(person: Person) -> Row {
  Row {
    id: person.letter_ids[0],
    name: person.name,
    letter_numbers: person.letter_ids.map(id => "Letter {id}").join(" "),
    senders: person.letter_ids.map(id => sender_of(id)).join(" "),
    details: person.details.keys().join(" "),
  }
}

fn join(ids: [Int]) -> ignorable Bool {
  if not desk.join(ids) { return false }
  toasts.show("Joined {ids.size} respondents. Undo parts them again.")
  true
}

fn part(id: Int) {
  if desk.part(id) {
    toasts.show("Letter {id} is now from a respondent of its own.")
  }
}

pub view RespondentsTab() {
  // The table's own selection is dropped at each search, and it may take two to find a pair.
  var ticked = Set<Int>()

  live people = Map.of(desk.people.values(), it => (it.letter_ids[0], it))
  live rows = @people.values().map(person => row_of(person))
  live columns = [
    column("name", "Respondent", cell_class: "wrap"),
    column(
      "letter_numbers",
      "Letters and senders",
      sortable: false,
      cell_class: "wrap",
      also_shows: ["senders"],
    ),
    column("details", "Contact details", sortable: false, cell_class: "wrap"),
  ]
  live table = data_table.table(@rows, row => "{row.id}", @columns)

  // A search can hide some of these, so they're named beside the button.
  live chosen = @rows.filter(row => @ticked.has(row.id))

  <div class="respondents">
    <hgroup>
      <h1>{@rows.size.with_noun("respondent", "respondents")}</h1>
      <p>"Joining and parting change who is counted, and never a sender, a text or a label."</p>
    </hgroup>
    <Likenesses on.show={@table.show(data_table.Query { search: value })}/>
    <data_table.Search table={@table} label="Search respondents"/>
    <div class="chosen">
      if @chosen.is_empty() {
        <p class="muted">"Tick those who are one person."</p>
      } else {
        <p>{@chosen.map(row => row.name).join(" · ")}</p>
      }
      <button disabled={@chosen.is_empty()} on.click={@ticked.clear()}>"Clear"</button>
      <button
        class="primary"
        disabled={@chosen.size < 2}
        on.click={if join(@chosen.map(row => row.id)) { @ticked.clear() }}
      >
        <Icon name={icons.merge}/>
        if @chosen.size < 2 { "Join" } else { "Join {@chosen.size} respondents" }
      </button>
    </div>
    <data_table.Table table={@table} label="Respondents">
      view cell(row, field) {
        person = @people.get(row.id) else return
        match field {
          "name" => <label class="tick">
            <input
              type="checkbox"
              checked={@ticked.has(row.id)}
              on.change={if checked { @ticked.add(row.id) } else { @ticked.swap_remove(row.id) }}
            />
            <b class="person">{person.name}</b>
          </label>
          "details" => <ul class="details">
            for text in person.details { <li>{text}</li> }
          </ul>
          else => <Letters ids={person.letter_ids}/>
        }
      }
    </data_table.Table>
    <data_table.Footer table={@table}/>
  </div>
}

view Likenesses(on.show: Text) {
  live found = likenesses_of(desk.received.value)

  if @found.is_empty() { return }
  <section>
    <h2>"May be one person " <span class="badge warning">"{@found.size}"</span></h2>
    <ul class="likenesses">
      for likeness in @found row_height 64 {
        <li><Alike likeness={likeness} on.show={on.show(likeness.clue.words)}/></li>
      }
    </ul>
  </section>
}

// More than two may not all be one person, so those are joined from the table.
view Alike(likeness: Likeness, on.show) {
  live people = likeness.respondents.filter_map(who => desk.people.get(who))
  clue = likeness.clue

  <div class="alike">
    <small class="muted">"{clue.kind.title}: {clue.words}"</small>
    for person in @people[..min(@people.size, most_names_shown)] key person.letter_ids[0] {
      <p>"{person.name} " <small class="muted">"({letters_of(person)})"</small></p>
    }
    if @people.size > most_names_shown { <p>"and {@people.size - most_names_shown} more"</p> }
  </div>
  <button class="small" aria-label="Show those with {clue.words}" on.click={on.show()}>
    "Show"
  </button>
  if @people.size == 2 {
    <button
      class="small"
      aria-label="Join the two with {clue.words}"
      on.click={join(@people.map(person => person.letter_ids[0]))}
    >
      "Join"
    </button>
  }
}

fn letters_of(person: Person) -> Text {
  "{if person.letter_ids.size == 1 { "letter" } else { "letters" }} {person.letter_numbers()}"
}

view Letters(ids: [Int]) {
  <ul class="letters">
    for id in ids {
      <li>
        <span>
          <button class="link" on.click={cursor.open_letter(id)}>"Letter {id}"</button>
          " "
          <span class="muted">{sender_of(id)}</span>
        </span>
        if ids.size > 1 {
          <button class="small" aria-label="Part letter {id}" on.click={part(id)}>"Part"</button>
        }
      </li>
    }
  </ul>
}
