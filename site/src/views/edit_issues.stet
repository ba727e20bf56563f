// The dialog in which issues are renamed or removed.
import icons { Icon }
import widgets/dialog
import widgets/toasts
import ../desk

pub view EditIssues(on.close) {
  <dialog.Dialog aria-label="Issues" on.close={on.close()}>
    <div class="stack" tabindex="-1">
      <h2>"Issues"</h2>
      for issue, name in desk.decided.issues { <IssueRow issue={issue} name={name}/> }
      if desk.decided.issues.is_empty() { <p class="muted">"There are none left."</p> }
      <button class="primary" autofocus on.click={on.close()}>"Done"</button>
    </div>
  </dialog.Dialog>
}

view IssueRow(issue: Int, name: Str) {
  var typed: Text = name

  fn rename() {
    if desk.decided.can_rename(issue, @typed) { return desk.rename_issue(issue, @typed) }
    toasts.show("Each issue needs a name of its own.", kind: :warning)
    @typed = name
  }

  <div class="input">
    <input aria-label="Name of {name}" value={edit @typed} on.change={rename()}/>
    <button class="ghost icon" aria-label="Remove {name}" on.click={ask_to_remove(issue, name)}>
      <Icon name={icons.trash_2}/>
    </button>
  </div>
}

action ask_to_remove(issue: Int, name: Text) {
  skip if running

  detail = "Its labels go too, and a sentence that had no other will need reviewing again."
  if await dialog.confirm(
    "Remove {name}?",
    detail: detail,
    accept: "Remove",
    is_destructive: true,
  ) {
    desk.remove_issue(issue)
  }
}
