import icons { Icon }
import site
import widgets/dialog
import widgets/tabs
import widgets/toasts
import widgets/tooltips
import ./cursor { Tab }
import ./desk
import ./keys
import ./saving
import ./views/add_letters { AddLetters }
import ./views/backups { ConsultationMenu, StorageWarning }
import ./views/campaigns_tab { CampaignsTab }
import ./views/confirm_details { ConfirmDetails }
import ./views/letter_files { ReadingNotice }
import ./views/letters_tab { LettersTab }
import ./views/report_tab { ReportTab }
import ./views/respondents_tab { RespondentsTab }
import ./views/welcome { Welcome }

const config = site.Config { base: "./" }

// What's stored changes only after both these checks, or when the officer has said yes.
claim never uses Storage.set except [saving.write, saving.discard_unreadable]
claim before saving.write(_) { saving.is_all_readable() returned true }
claim before saving.write(_) { saving.finds_other_work() returned false }
claim before saving.discard_unreadable(_) { dialog.confirm returned true }

view Page() {
  var is_adding = false
  var is_confirming = false
  live has_letters = not desk.letters.responses.is_empty()

  <div class="app" on.keydown={keys.press(event)}>
    <header class="top-bar">
      <span class="logo"><Icon name={icons.highlighter}/>"Letters Sorted"</span>
      if @has_letters {
        <tabs.Tabs
          id="views"
          aria-label="Views"
          items={Tab.all}
          selected={cursor.tab}
          on.select={cursor.show(value)}
        >
          view label(tab) { {tab.title} }
        </tabs.Tabs>
      }
      <div class="tools">
        if @has_letters or saving.can_undo or saving.can_redo { <UndoButtons/> }
        if @has_letters {
          <button aria-label="Add letters" on.click={@is_adding = true}>
            <Icon name={icons.plus}/><span class="wide-only">"Add letters"</span>
          </button>
          <button aria-label="Confirm contact details" on.click={@is_confirming = true}>
            <Icon name={icons.contact}/><span class="wide-only">"Contact details"</span>
          </button>
          <ConsultationMenu/>
        }
      </div>
    </header>
    <StorageWarning/>
    if not @is_adding { <ReadingNotice/> }
    <main>
      if @has_letters { <OpenTab/> } else { <Welcome on.paste={@is_adding = true}/> }
    </main>
    <AddLetters is_open={edit @is_adding}/>
    if @is_confirming { <ConfirmDetails on.close={@is_confirming = false}/> }
    <dialog.ConfirmDialog/>
    <toasts.ToastList/>
    <tooltips.Tooltips/>
  </div>
}

view OpenTab() {
  <tabs.Panel id="views" class="tab-panel">
    match cursor.tab {
      :letters => <LettersTab/>
      :campaigns => <CampaignsTab/>
      :respondents => <RespondentsTab/>
      :report => <ReportTab/>
    }
  </tabs.Panel>
}

view UndoButtons() {
  <button
    class="ghost icon"
    aria-label="Undo"
    data-tip="Undo"
    disabled={not saving.can_undo}
    on.click={saving.undo_step()}
  >
    <Icon name={icons.undo_2}/>
  </button>
  <button
    class="ghost icon"
    aria-label="Redo"
    data-tip="Redo"
    disabled={not saving.can_redo}
    on.click={saving.redo_step()}
  >
    <Icon name={icons.redo_2}/>
  </button>
}
