// Starting over, and keeping a drawing in a file.
import browser
import json { Json }
import widgets/dialog
import widgets/toasts
import ./complex { Complex }
import ./project
import ./sample { sample }
import ./tools

// This field has no default, so that some other JSON file isn't taken for an empty drawing.
data Document { bin_sites_complex: Complex }
Document is Json { is_saved = true }

pub action start_blank() {
  skip if running

  if await replace_with(Complex {}) { tools.choose(:building) }
}

pub action start_from_sample() {
  skip if running

  _ = await replace_with(sample())
}

pub action open(file: File) {
  queue if running

  text = (await Files.read_text(file)) else ""
  document = json.try_decode<Document>(text)
    else return toasts.show("That isn't a drawing that this page saved.", kind: :error)
  _ = await replace_with(document.bin_sites_complex)
}

pub fn save() {
  name = if project.complex.name.is_blank() { "bin-sites" } else { project.complex.name }
  Files.download(
    File([json.encode(Document { bin_sites_complex: project.complex })], "{name}.json")
  )
}

// Undo doesn't outlast the tab, so this asks before it replaces anybody's work.
fn replace_with(complex: Complex) -> Bool {
  has_work = project.complex != sample() and project.complex != Complex {}
  if has_work {
    detail = "Save it to a file first if you want to keep it."
    if not await dialog.confirm("Replace this drawing?", detail: detail, accept: "Replace") {
      return false
    }
  }

  project.change(it => it = copy complex)
  tools.choose(:select)
  true
}
