// A sheet of sentences, on which shared wording is dimmed and unread own words are highlighted.
import ../desk
import ../rules/corpus { Sentence }

pub view Paper(sentences: [Sentence], children: view(), signature: Text? = none) {
  <div class="blotter">
    <article>
      <header>children()</header>
      <div class="text">
        for i, sentence in sentences key i {
          if i > 0 {
            match sentence.gap {
              :space => " "
              :line => <br/>
              :paragraph => <span class="paragraph-break"></span>
            }
          }
          <Words sentence={sentence}/>
        }
        if signature is some(name) { <p class="signature">{name}</p> }
      </div>
    </article>
    <ul class="legend" aria-label="Key">
      <li><span class="own waiting">"Own words, to read"</span></li>
      <li><span class="own">"Own words, reviewed"</span></li>
      <li><span class="shared waiting">"Shared, to review"</span></li>
      <li><span class="shared">"Shared, reviewed"</span></li>
    </ul>
  </div>
}

view Words(sentence: Sentence) {
  live is_shared = desk.letters.is_shared(sentence.passage)

  <span
    class="sentence"
    class.shared={@is_shared}
    class.own={not @is_shared}
    class.waiting={not desk.decided.is_reviewed(sentence.passage)}
  >
    {sentence.text}
  </span>
}
