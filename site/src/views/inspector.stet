// The panel in which the selected sentence is labelled.
import icons { Icon }
import extra/diff_view
import extra/prose_diff
import ../cursor
import ../desk
import ../keys { most_numbered_issues }
import ../rules/corpus { Response, Sentence }
import ../rules/details { refusal }
import ../rules/inbox { Words }
import ../rules/passage { Passage }
import ../rules/review { Label, Stance }
import ./edit_issues { EditIssues }
import ./labels { StanceIcon }
import ./setting_apart { SettingApart }
import ./splitting { PuttingTogether, SplitOffer }

pub view Inspector() {
  sentence = cursor.sentence else return
  passage = sentence.passage

  if sentence.is_details and cursor.letter is some(letter) {
    <aside class="inspector" aria-label="The selected contact details">
      <Marked letter={letter} wording={passage.wording}/>
      <PuttingTogether piece={sentence} letter_id={letter.id}/>
    </aside>
    return
  }

  <aside class="inspector" aria-label="Label the selected sentence">
    <Reach passage={passage}/>
    <StanceGrid passage={passage}/>
    <NewIssue/>
    <Finish passage={passage}/>
    <Alteration sentence={sentence}/>
    <SplitOffer passage={passage}/>
    if cursor.tab == :letters and cursor.letter is some(letter) {
      <PuttingTogether piece={sentence} letter_id={letter.id}/>
    }
    <SettingApart passage={passage}/>
    if cursor.tab == :letters and cursor.letter is some(letter) {
      <Marking letter={letter} wording={passage.wording}/>
    }
    <p class="hints">
      <kbd>"1"</kbd> " then " <kbd>"S"</kbd> ", " <kbd>"O"</kbd> " or " <kbd>"C"</kbd> " labels. "
      <kbd>"J"</kbd> " and " <kbd>"K"</kbd> " move."
    </p>
  </aside>
}

view Reach(passage: Passage) {
  <header class="reach">
    if desk.letters.is_shared(passage) {
      <h2>
        <Icon name={icons.files}/>"Shared by {desk.letters.writer_count(passage)} respondents"
      </h2>
      <p>"A label here reaches every copy."</p>
    } else {
      <h2><Icon name={icons.pen_line}/>"This writer's own words"</h2>
      <p>"A label here counts for them alone."</p>
    }
    if passage.listing().nots > 0 {
      <p>"It's listed under a “not”, so it's kept apart from any copies that aren't."</p>
    }
    if passage.listing().is_past_lead_in {
      <p>"Another lead-in comes in between, so it's a copy only of items placed likewise."</p>
    }
  </header>
}

view StanceGrid(passage: Passage) {
  if desk.decided.issues.is_empty() {
    <p class="alert">"Add an issue that the letters raise, such as Parking, to start labelling."</p>
    return
  }

  <div class="stances">
    <span></span>
    for stance in Stance.all { <small>{stance.verb}</small> }
    for i, issue in desk.decided.issues.keys() key issue {
      name = desk.decided.issues.get(issue) else continue
      <span class="issue">
        if i < most_numbered_issues { <kbd>"{i + 1}"</kbd> } {name}
      </span>
      for stance in Stance.all {
        <button
          class="stance-{stance.name}"
          aria-label="{stance.verb}: {name}"
          aria-pressed={desk.decided.has_label(passage, Label { issue, stance })}
          on.click={desk.toggle_label(passage, Label { issue, stance })}
        >
          <StanceIcon stance={stance}/>
        </button>
      }
    }
  </div>
}

view NewIssue() {
  var name = ""
  var is_editing = false
  live is_taken = desk.decided.issue_named(@name) is not none

  <form class="new-issue" on.submit={desk.add_issue(replace(edit @name, ""))}>
    <input aria-label="New issue" placeholder="New issue" value={edit @name}/>
    <button disabled={@name.is_blank() or @is_taken}>"Add issue"</button>
    <button
      type="button"
      class="ghost icon"
      aria-label="Edit issues"
      data-tip="Edit issues"
      disabled={desk.decided.issues.is_empty()}
      on.click={@is_editing = true}
    >
      <Icon name={icons.pencil}/>
    </button>
    if @is_taken { <small role="status">"That issue is already listed."</small> }
  </form>
  if @is_editing { <EditIssues on.close={@is_editing = false}/> }
}

view Finish(passage: Passage) {
  live is_labelled = desk.decided.is_labelled(passage)

  <div class="finish">
    <button
      aria-label="Raises no issue"
      aria-pressed={desk.decided.is_reviewed(passage) and not @is_labelled}
      disabled={@is_labelled}
      on.click={desk.toggle_no_issue(passage)}
    >
      "Raises no issue" <kbd>"X"</kbd>
    </button>
    <NextButton/>
  </div>
}

view NextButton() {
  <button class="primary" aria-label="Next to review" on.click={cursor.go_to_next_waiting()}>
    "Next to review" <kbd>"N"</kbd>
  </button>
}

view Marking(letter: Response, wording: Str) {
  live refused = refusal(desk.received.value, desk.decided, letter, wording)

  // The button is about to go, so the focus returns to the sentence and the keys go on working.
  fn mark() {
    desk.confirm_details(Map.of_pairs([(Words { letter_id: letter.id, wording }, :details)]))
    cursor.select(cursor.position)
  }

  <section class="note">
    <h3>"Just a name or an address?"</h3>
    if @refused is some(why) { <p>{why.reason}</p> }
    <button class="link" disabled={@refused is not none} on.click={mark()}>
      "Mark as contact details"
    </button>
  </section>
}

view Marked(letter: Response, wording: Str) {
  fn unmark() {
    desk.unmark(Words { letter_id: letter.id, wording })
    cursor.select(cursor.position)
  }

  <header class="reach">
    <h2><Icon name={icons.contact}/>"Contact details"</h2>
    <p>"These words need no review in this letter, and take no label."</p>
  </header>
  <div class="finish">
    <button on.click={unmark()}>"Unmark"</button>
    <NextButton/>
  </div>
}

view Alteration(sentence: Sentence) {
  original = desk.original_of(sentence) else return

  <section class="note alteration">
    <h3>"Changed from wording that {desk.letters.writer_count(original.passage)} share"</h3>
    <diff_view.Prose
      class="comparison"
      before={prose_diff.from_text(original.text)}
      after={prose_diff.from_text(sentence.text)}
    />
    <p>"Labels on the shared wording don't reach this sentence."</p>
  </section>
}
