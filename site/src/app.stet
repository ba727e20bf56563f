import icons { Icon }
import site
import widgets/toasts
import ./desk
import ./keys
import ./views/add_letters { AddLetters }
import ./views/letters_tab { LettersTab }
import ./views/welcome { Welcome }

const config = site.Config { base: "./" }

view Page() {
  var is_adding = false
  live has_letters = not desk.letters.responses.is_empty()

  <div class="app" on.keydown={keys.press(event)}>
    <header class="top-bar">
      <span class="logo"><Icon name={icons.highlighter}/>"Letters Sorted"</span>
      <div class="tools">
        if @has_letters {
          <button on.click={@is_adding = true}><Icon name={icons.plus}/>"Add letters"</button>
        }
      </div>
    </header>
    <main>
      if @has_letters { <LettersTab/> } else { <Welcome on.paste={@is_adding = true}/> }
    </main>
    <AddLetters is_open={edit @is_adding}/>
    <toasts.ToastList/>
  </div>
}
