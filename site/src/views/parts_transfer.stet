// Bringing a list of parts in from a spreadsheet, and taking it out again.
import browser
import widgets/dialog
import widgets/toasts
import ../design
import ../parts_csv
import ../rules/parts { totals }
import ../wording { exact_kg }

pub view PartsTransfer() {
  var is_importing = false

  <button class="ghost" on.click={@is_importing = true}>"Paste a list"</button>
  <button class="ghost" on.click={export_parts()}>"Export CSV"</button>
  if @is_importing { <ImportDialog on.close={@is_importing = false}/> }
}

fn export_parts() {
  Files.download(File([parts_csv.write(design.current)], "{design.current.name} parts.csv"))
}

// This outlasts the dialog, so that someone can go and add a phase that a row needs.
var pasted = ""

view ImportDialog(on.close) {
  live reading = parts_csv.read_parts(@pasted, design.releases)

  fn add_all() {
    :parts(found) = copy @reading else return
    if not design.change(lander => for part in found { lander.add_part(part) }) { return }
    toasts.show("Added {found.size.with_noun("part", "parts")}.", kind: :success)
    @pasted = ""
    on.close()
  }

  <dialog.Dialog aria-label="Paste a list of parts" class="import" on.close={on.close()}>
    <form on.submit={add_all()}>
      <h2>"Paste a list of parts"</h2>
      <p class="note">
        "Copy rows from a spreadsheet or a CSV file, with these columns: "
        <b>{parts_csv.headings.join(", ")}</b>
        ". Give masses without any growth allowance."
      </p>
      <textarea
        aria-label="Rows"
        autofocus
        placeholder="Star tracker, Guidance, Existing, Stays aboard, 2, 0.47"
        value={edit @pasted}
      ></textarea>
      <p role="status">
        match @reading {
          :problem(why) => <span class="negative">{why}</span>
          :parts(found) => {
            mass = totals(found, design.current.terms.allowances).predicted
            "{found.size.with_noun("part", "parts")}, {exact_kg(mass)} with growth"
          }
        }
      </p>
      <footer>
        <button type="button" on.click={on.close()}>"Cancel"</button>
        <button class="primary" disabled={@reading is not :parts([_, ..])}>
          "Add to the lander"
        </button>
      </footer>
    </form>
  </dialog.Dialog>
}
