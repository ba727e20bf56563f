// The dialog in which every letter's likely contact details are confirmed in one step.
import widgets/dialog
import widgets/toasts
import ../desk
import ../rules/inbox { Mark, Words }
import ../rules/offers { Offer, offers_of }

// Until it's confirmed, what was unticked outlasts the dialog here.
var unticked = Set<Words>()

pub view ConfirmDetails(on.close) {
  // This doesn't follow another tab's changes, so nothing slips in ticked while she's reading.
  var offers = offers_of(desk.received.value, desk.letters, desk.decided)
    .map(it => Offer { ..it, is_ticked: it.is_ticked and not @unticked.has(it.words) })
  live ticked = @offers.filter(it => it.is_ticked)

  fn tick(at: Int, is_ticked: Bool) {
    @offers[at].is_ticked = is_ticked
    if is_ticked {
      @unticked.swap_remove(@offers[at].words)
    } else {
      @unticked.add(@offers[at].words)
    }
  }

  fn confirm() {
    chosen =
      Map.of(@offers, it => (it.words, if it.is_ticked { Mark.details } else { :not_details }))
    if not desk.confirm_details(chosen) { return }
    marked = @ticked.count(it => desk.received.is_details(it.words.letter_id, it.words.wording))
    toasts.show("Marked {marked.with_noun("passage", "passages")} as contact details.")
    if marked < @ticked.size {
      toasts.show("{@ticked.size - marked} could no longer be marked.", kind: :warning)
    }

    @unticked.clear()
    on.close()
  }

  <dialog.Dialog class="letter-dialog" aria-label="Confirm contact details" on.close={on.close()}>
    <form on.submit={confirm()}>
      <h2>"Confirm contact details"</h2>
      if @offers.is_empty() {
        <p class="empty">
          "There's nothing to confirm. To mark any other passage, select it in its letter."
        </p>
      } else {
        <p>"What you leave ticked will need no review, so untick anything that makes a point."</p>
        <ul class="offers" aria-label="Passages that end letters">
          for at, offer in @offers row_height 60 {
            <li>
              <label>
                <input type="checkbox" checked={offer.is_ticked} on.change={tick(at, checked)}/>
                <span>
                  <span class="words">{offer.text}</span> " "
                  <small>"Letter {offer.words.letter_id} · {offer.name}"</small>
                </span>
              </label>
            </li>
          }
        </ul>
        <p class="muted" role="status">
          "{@ticked.size} of {@offers.size.with_noun("passage", "passages")} ticked"
        </p>
      }
      <footer>
        <button type="button" on.click={on.close()}>"Close"</button>
        <button class="primary" disabled={@offers.is_empty()}>"Confirm"</button>
      </footer>
    </form>
  </dialog.Dialog>
}
