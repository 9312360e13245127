// Makes a photo small enough to send and show quickly. Drawing it afresh also drops the camera's
// record of where it was taken, which is often a house that now stands empty.
import browser
import calls

const longest_side = 1400

pub fn shrink(photo: [u8]) -> List<u8> {
  (await redraw(photo)) catch _ {
    fail calls.invalid("That file can't be read as a picture. Try a JPEG or a PNG.")
  }
}

fn redraw(photo: [u8]) -> List<u8> {
  bitmap = await window.create_image_bitmap(Blob([Uint8Array(photo)]))
  longest = max(longest_side, max(bitmap.width, bitmap.height))
  width = max(1, bitmap.width * longest_side / longest)
  height = max(1, bitmap.height * longest_side / longest)
  canvas = OffscreenCanvas(width, height)
  pen = canvas.get_context("2d") else panic("a new canvas has a 2D context")

  // A JPEG has no transparency, and would show it as black.
  pen.fill_style = "white"
  pen.fill_rect(0, 0, width, height)
  pen.draw_image(bitmap, 0, 0, width, height)
  jpeg = await canvas.convert_to_blob(type: "image/jpeg", quality: 0.85)
  (await jpeg.array_buffer()).list()
}
