// The bar along the top of the page.
import icons { Icon }
import uploads
import widgets/menus
import ./documents
import ./help { Help }
import ./project

pub view TopBar() {
  var shows_help = false

  <header class="top">
    <h1><Icon name={icons.soup}/>"Food Waste Bin Sites"</h1>
    <input
      class="complex-name"
      aria-label="Name of the complex"
      placeholder="Name your complex"
      maxlength="60"
      value={project.complex.name}
      on.change={project.change(it => it.name = value)}
    />
    <div class="commands">
      <UndoButtons/>
      <FileButtons/>
      <button
        class="ghost icon"
        aria-label="Help"
        data-tip="How it works"
        on.click={@shows_help = true}
      >
        <Icon name={icons.info}/>
      </button>
    </div>
    if @shows_help { <Help on.close={@shows_help = false}/> }
  </header>
}

view UndoButtons() {
  <button
    class="ghost icon"
    aria-label="Undo"
    data-tip="Undo"
    disabled={not project.can_undo}
    on.click={project.undo_change()}
  >
    <Icon name={icons.undo_2}/>
  </button>
  <button
    class="ghost icon"
    aria-label="Redo"
    data-tip="Redo"
    disabled={not project.can_redo}
    on.click={project.redo_change()}
  >
    <Icon name={icons.redo_2}/>
  </button>
}

// A phone only has room for the icons, so each button has a label too.
view FileButtons() {
  <menus.Menu class="ghost" aria-label="New">
    view label() {
      <Icon name={icons.file_plus}/><span class="wide-only">"New"</span>
    }
    <menus.MenuItem on.click={documents.start_blank()}>"Blank drawing"</menus.MenuItem>
    <menus.MenuItem on.click={documents.start_from_sample()}>"Sample complex"</menus.MenuItem>
  </menus.Menu>
  <uploads.FileButton
    class="ghost"
    aria-label="Open"
    accept=".json"
    multiple={false}
    on.files={for file in value { documents.open(file) }}
  >
    <Icon name={icons.folder_open}/><span class="wide-only">"Open"</span>
  </uploads.FileButton>
  <button class="ghost" aria-label="Save" on.click={documents.save()}>
    <Icon name={icons.download}/><span class="wide-only">"Save"</span>
  </button>
  <button class="ghost print" aria-label="Print" on.click={Window.print()}>
    <Icon name={icons.printer}/><span class="wide-only">"Print"</span>
  </button>
}
