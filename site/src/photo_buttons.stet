// The executor's buttons that give a belonging a photo, or take it away.
import calls
import icons { Icon }
import uploads
import ../../src/belongings { Belonging }
import ../../src/photos
import ./shrinking { shrink }

pub action attach(file: File, estate_id: Text, item_id: Text) {
  overlap if running

  _ = await uploads.send(file, () => await send_shrunk(file, estate_id, item_id), group: item_id)
}

fn send_shrunk(file: File, estate_id: Str, item_id: Str) {
  bytes = await Files.read_bytes(file) else fail calls.invalid("That file can't be read.")
  smaller = Files.from_bytes("photo.jpg", "image/jpeg", await shrink(bytes))
  await Server.photos.set(estate_id, item_id, smaller)
}

pub view ChoosePhotoButton(item: Belonging) {
  <uploads.FileButton
    class="ghost icon"
    aria-label="Choose a photo of {item.label}"
    accept="image/*"
    multiple={false}
    on.files={for file in value { attach(file, item.estate_id, item.id) }}
  >
    <Icon name={icons.camera}/>
  </uploads.FileButton>
}

pub view RemovePhotoButton(item: Belonging) {
  live decision = calls.deciding_on(item.photo_id)

  <button
    type="button"
    class="ghost"
    on.click={await Server.photos.remove(item.estate_id, item.id, @decision.seen)}
  >
    "Remove its photo"
  </button>
}
