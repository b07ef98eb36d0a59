// A browser's storage can be cleared, and families' minutes would go with it. So the whole board
// can be saved as a file, and brought back.
import browser
import icons { Icon }
import json
import uploads
import widgets/dialog
import widgets/toasts
import ../desk
import ../rules/board

fn download() {
  Files.download(File([json.encode(desk.board)], "visiting-room-{desk.board.date}.json"))
}

action restore(file: File) {
  skip if running

  text = await Files.read_text(file) else ""
  saved = board.read(text) else {
    toasts.show("That isn't a backup of this board, so nothing was changed.", kind: :error)
    return
  }

  detail = "The backup of {saved.date} takes the place of the day, the families and the record that are here now."
  if await dialog.confirm("Restore this backup?", detail: detail, accept: "Restore")
      and not desk.is_practice {
    desk.replace_board(saved)
  }
}

pub view Backup() {
  <section class="panel stack">
    <hgroup>
      <h2>"Backup"</h2>
      <p>
        "Clearing this browser's data would erase what families are owed, so keep a copy. It has their names in it."
      </p>
    </hgroup>
    <div class="row">
      <button on.click={download()}><Icon name={icons.download}/>"Download a backup"</button>
      <uploads.FileButton
        accept=".json"
        multiple={false}
        on.files={for file in value { restore(file) }}
      >
        <Icon name={icons.upload}/>"Restore a backup"
      </uploads.FileButton>
    </div>
  </section>
}
