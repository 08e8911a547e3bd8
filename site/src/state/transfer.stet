// What leaves the page, by the clipboard or as a file.
import browser
import widgets/toasts
import ../rules/sheet
import ./document
import ./scripts

pub action copy_checklist() {
  skip if running

  if await Clipboard.write(sheet.checklist(document.current, scripts.all)) {
    toasts.show("The scripts are on the clipboard.", kind: :success)
  } else {
    toasts.show("This browser wouldn't copy them. Try a download instead.", kind: :error)
  }
}

pub fn download_checklist() {
  download(sheet.checklist(document.current, scripts.all), "md")
}

// Excel needs the mark at the front to read the file as UTF-8.
pub fn download_spreadsheet() {
  download("\u{feff}{sheet.spreadsheet(document.current, scripts.all)}", "csv")
}

fn download(text: Str, extension: Str) {
  Files.download(File([text], "{document.current.shown_title()}.{extension}"))
}
