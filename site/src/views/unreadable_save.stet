// The notice that offers a save that can't be read.
import browser
import widgets/dialog
import ../design

fn download() {
  Files.download(File([design.unreadable.latest_text()], "Unreadable lander.json"))
}

fn discard() {
  question = "Discard the lander that can't be read?"
  if await dialog.confirm(question, accept: "Discard", is_destructive: true) {
    design.unreadable.discard_all()
  }
}

pub view UnreadableSave() {
  <div class="alert warning toolbar" role="alert">
    <p>"A lander that was saved in this browser can't be read, so the example took its place."</p>
    <button class="end" on.click={download()}>"Download what was saved"</button>
    <button on.click={await discard()}>"Discard it"</button>
  </div>
}
