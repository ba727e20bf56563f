// A sheet of sentences, on which shared wording is dimmed and unread own words are highlighted.
import ../cursor
import ../desk
import ../rules/alterations { runs_of }
import ../rules/corpus { Sentence }
import ./labels { Tags }

pub view Paper(children: view(), signature: Text? = none) {
  <div class="blotter" class.all-shared={cursor.tab == :campaigns}>
    <article>
      <header>children()</header>
      <div class="text">
        for i, sentence in cursor.sentences key i {
          if i > 0 {
            match sentence.gap {
              :space => " "
              :line => <br/>
              :paragraph => <span class="paragraph-break"></span>
            }
          }
          <Words sentence={sentence} at={i}/>
          if sentence.is_details {
            " " <span class="badge">"Contact details"</span>
          } else {
            <Tags passage={sentence.passage}/>
          }
        }
        if signature is some(name) { <p class="signature">{name}</p> }
      </div>
    </article>
    <ul class="legend" aria-label="Key">
      <li><span class="own waiting">"Own words, to read"</span></li>
      <li><span class="own">"Own words, reviewed"</span></li>
      <li><span class="shared waiting">"Shared, to review"</span></li>
      <li><span class="shared">"Shared, reviewed"</span></li>
    </ul>
  </div>
}

view Words(sentence: Sentence, at: Int) {
  live is_shared = desk.letters.is_shared(sentence.passage)
  live original = desk.original_of(sentence)

  // A real button can't run on from one line to the next.
  <span
    id="sentence-{at}"
    role="button"
    tabindex="0"
    aria-current={if cursor.position == at { "true" }}
    on.click={cursor.select(at)}
    on.keydown.enter={cursor.select(at)}
    on.keydown.space.prevent={cursor.select(at)}
    class="sentence"
    class.details={sentence.is_details}
    class.shared={@is_shared and not sentence.is_details}
    class.own={not @is_shared and not sentence.is_details}
    class.waiting={cursor.is_waiting(sentence)}
  >
    if @original is some(original) {
      for i, run in runs_of(sentence.text, original.text) key i {
        if i > 0 { " " }
        if run.is_changed { <strong>{run.text}</strong> } else { {run.text} }
      }
    } else {
      {sentence.text}
    }
  </span>
}
