// What comes into the page or leaves it, as a file or by the clipboard.
import browser
import widgets/dialog
import widgets/toasts
import ../rules/diagram { Diagram }
import ../rules/diagram_file
import ../rules/examples { Example }
import ../rules/sheet
import ./camera
import ./document
import ./scripts

pub action start_from(diagram: Diagram) {
  skip if running

  await offer_to_replace(diagram)
}

pub action open_file(file: File) {
  queue if running

  text = await Files.read_text(file)
  opened = diagram_file.parse(text else "") catch problem {
    return toasts.show(
      "{Files.name(file)} couldn't be opened. {problem.reason}",
      kind: :error,
      duration: 15s,
    )
  }

  await offer_to_replace(opened)
}

pub fn save_file() { download_text(diagram_file.write(document.current), "json") }

pub action copy_checklist() {
  skip if running

  if await Clipboard.write(sheet.checklist(document.current, scripts.all)) {
    toasts.show("The scripts are on the clipboard.", kind: :success)
  } else {
    toasts.show("This browser wouldn't copy them. Try a download instead.", kind: :error)
  }
}

pub fn download_checklist() {
  download_text(sheet.checklist(document.current, scripts.all), "md")
}

// Excel needs the byte order mark at the front to read the file as UTF-8.
pub fn download_spreadsheet() {
  download_text("\u{feff}{sheet.spreadsheet(document.current, scripts.all)}", "csv")
}

// Undo would bring the old diagram back, but only until the page is closed, so this asks first.
fn offer_to_replace(diagram: Diagram) {
  if has_own_work() {
    question = "Replace “{document.current.shown_title()}”?"
    detail = "This browser keeps one diagram at a time. To keep this one, save it to a file first."
    if not await dialog.confirm(question, detail: detail, accept: "Replace", is_destructive: true) {
      return
    }
  }

  document.replace_with(diagram)
  camera.fit()
}

fn has_own_work() -> Bool {
  (document.start is not none or not document.current.title.is_empty())
    and not Example.all.any(example => example.diagram() == document.current)
}

fn download_text(text: Str, extension: Str) {
  Files.download(File([text], "{document.current.shown_title()}.{extension}"))
}
