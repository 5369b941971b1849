// Starting afresh, and taking a worksheet into and out of the browser.
import browser
import icons { Icon }
import json
import uploads
import widgets/dialog
import widgets/menus
import widgets/toasts
import ../detail_frequency
import ../selection
import ../sheet/example { example }
import ../sheet/sheet { Sheet }
import ../spreadsheet { to_csv }
import ../worksheet

// Undo doesn't outlast a reload, so this asks before it replaces anyone's own work.
fn replace_sheet(replacement: Sheet) {
  has_work = worksheet.typed != example() and worksheet.typed != Sheet.blank()
  if has_work {
    detail = "This browser keeps one worksheet. To keep the present one, save it to a file first."
    if not await dialog.confirm("Replace this worksheet?", detail: detail, accept: "Replace") {
      return
    }
  }

  worksheet.replace_with(replacement)
  selection.start_over()
  detail_frequency.start_over()
}

action open_file(file: File) {
  queue if running

  text = await Files.read_text(file)
  if json.try_decode<Sheet>(text else "") is some(opened) {
    await replace_sheet(opened)
  } else {
    toasts.show("{Files.name(file)} isn't a worksheet that this page saved.", kind: :error)
  }
}

fn download(text: Str, extension: Str) {
  name = if worksheet.typed.name.is_blank() { "Pump station" } else { worksheet.typed.name.trim() }
  Files.download(File([text], "{name}.{extension}"))
}

fn export_table(decimal_mark: Str) {
  :ready(station) = worksheet.interpreted else return
  download(to_csv(station, worksheet.rows, worksheet.inflow, decimal_mark), "csv")
}

pub view FileMenu() {
  <uploads.FileButton
    class="ghost"
    accept=".json"
    multiple={false}
    on.files={for file in value { open_file(file) }}
  >
    <Icon name={icons.folder_open}/>"Open"
  </uploads.FileButton>
  <button class="ghost" on.click={download(json.encode(worksheet.typed), "json")}>
    <Icon name={icons.download}/>"Save to file"
  </button>
  <menus.Menu class="ghost icon" aria-label="More">
    view label() { <Icon name={icons.ellipsis}/> }
    <menus.MenuItem on.click={await replace_sheet(Sheet.blank())}>"New station"</menus.MenuItem>
    <menus.MenuItem on.click={await replace_sheet(example())}>"Load the example"</menus.MenuItem>
    <menus.MenuItem disabled={worksheet.rows.is_empty()} on.click={export_table(",")}>
      "Export CSV with decimal commas"
    </menus.MenuItem>
    <menus.MenuItem disabled={worksheet.rows.is_empty()} on.click={export_table(".")}>
      "Export CSV with decimal points"
    </menus.MenuItem>
    <menus.MenuItem disabled={worksheet.rows.is_empty()} on.click={Window.print()}>
      "Print the results"
    </menus.MenuItem>
  </menus.Menu>
}
