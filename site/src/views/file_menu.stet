// Saving a lander as a file, and starting from a file, an example or nothing.
import browser
import icons { Icon }
import uploads
import widgets/dialog
import widgets/menus
import widgets/toasts
import ../design
import ../lander_file
import ../rules/lander { Lander }
import ../samples
import ./parts_grid

fn may_replace() -> Bool {
  if samples.is_untouched(design.current) { return true }
  await dialog.confirm(
    "Replace {design.current.name}?",
    detail: "This browser keeps one lander, and Undo doesn't outlast a reload. "
      + "To keep this one, save a copy first.",
    accept: "Replace",
    is_destructive: true,
  )
}

action start_from(other: Lander) {
  queue if running

  if not await may_replace() { return }
  design.change(lander => lander.replace_with(other))
  parts_grid.clear_search()
  toasts.show("Opened {other.name}. Undo brings back what you had.")
}

action open_file(file: File) {
  queue if running

  text = await Files.read_text(file) else return toasts.show("That file isn't text.", kind: :error)
  opened = lander_file.read(text) catch problem {
    return toasts.show("That isn't a saved lander: {problem}", kind: :error, duration: 15s)
  }

  start_from(opened)
}

fn save_file() {
  Files.download(File([lander_file.write(design.current)], "{design.current.name}.json"))
}

pub view FileMenu() {
  <div class="toolbar files">
    <menus.Menu>
      view label() { "New" <Icon name={icons.chevron_down}/> }
      <menus.MenuItem on.click={start_from(samples.empty)}>"Empty lander"</menus.MenuItem>
      <menus.MenuItem on.click={start_from(samples.cargo)}>"Example: cargo lander"</menus.MenuItem>
      <menus.MenuItem on.click={start_from(samples.round_trip)}>
        "Example: round trip"
      </menus.MenuItem>
    </menus.Menu>
    <uploads.FileButton
      accept=".json"
      multiple={false}
      on.files={for file in value { open_file(file) }}
    >
      <Icon name={icons.folder_open}/>"Open"
    </uploads.FileButton>
    <button on.click={save_file()}><Icon name={icons.download}/>"Save a copy"</button>
  </div>
}
