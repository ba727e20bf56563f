// The first screen, which shows until there are letters.
import widgets/toasts
import ../rules/corpus { Corpus }
import ../sample/sample { sample_inbox, sample_review }
import ../saving
import ./backups { OpenBackup, begin_with }

action open_sample() {
  skip if running

  received = sample_inbox()
  decided = sample_review(Corpus(received))
  if not await begin_with(saving.Version { received: Frozen.of(received), decided }) { return }
  toasts.show("These letters are invented. To use your own, choose Start over in the ⋯ menu.")
}

pub view Welcome(on.paste) {
  <div class="welcome">
    <div class="pitch">
      <h1>"Count the form letters fairly. " <mark>"Read what people added."</mark></h1>
      <p>
        "Paste in the replies to a consultation. Wording that residents share is dimmed, so each "
        "writer's own sentences stand out. Label a shared sentence once, and it reaches every copy."
      </p>
      <div class="row">
        <button class="primary" on.click={on.paste()}>"Paste letters"</button>
        <button on.click={open_sample()}>"Try 120 sample letters"</button>
      </div>
      <small class="muted">
        "The letters stay in this browser. Nothing is uploaded. " <OpenBackup/>
      </small>
    </div>
    <div class="examples">
      <figure>
        <p>
          "I support the protected cycle lanes on Mill Street. Please build the scheme in full."
        </p>
        <figcaption>"One label counts every copy"</figcaption>
      </figure>
      <figure>
        <p>
          "I support the protected cycle lanes on Mill Street. "
          <mark>"My son was knocked off his bike outside the library."</mark>
        </p>
        <figcaption>"An addition waits to be read"</figcaption>
      </figure>
      <figure>
        <p>
          <mark>
            "I " <strong>"do not"</strong> " support the protected cycle lanes on Mill Street."
          </mark>
        </p>
        <figcaption>"A changed word stops the label"</figcaption>
      </figure>
    </div>
  </div>
}
