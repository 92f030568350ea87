// A save that can't be read may need only a small repair, so it's kept until its owner lets it go.
import browser
import widgets/dialog
import ../design

fn download() {
  Files.download(File([design.unreadable_text()], "Unreadable lander.json"))
}

fn discard() {
  question = "Discard the lander that can't be read?"
  if await dialog.confirm(question, accept: "Discard", is_destructive: true) {
    design.discard_unreadable()
  }
}

pub view UnreadableSave() {
  <div class="alert warning toolbar" role="alert">
    <p>"A lander that was saved in this browser can't be read, so the example took its place."</p>
    <button class="end" on.click={download()}>"Download what was saved"</button>
    <button on.click={await discard()}>"Discard it"</button>
  </div>
}
