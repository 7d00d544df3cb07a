// Turns a file into the copy of a picture that the page keeps and draws.
import browser
import codec
import sha256
import ./rules/images { Image, Pixels }
import ./rules/picture_files { Format, Refusal }

const jpeg_quality = 0.92

// The address has the whole picture written out in it, so it can't lead anywhere else.
pub data PictureCopy { image: Image, file: File, address: Url }

// Fails with a Refusal if it isn't a picture that the page takes.
pub fn from_chosen(file: File) -> PictureCopy {
  if Files.size(file) > picture_files.most_bytes { fail Refusal.too_many_bytes }
  bytes = (await Files.read_bytes(file)) else fail Refusal.unreadable
  (format, bitmap) = await decode(bytes)
  on_exit(() => bitmap.close())

  (width, height) = picture_files.kept_size(bitmap.width, bitmap.height)
  is_fit_to_keep =
    (width, height) == (bitmap.width, bitmap.height) and not picture_files.may_move(bytes)
  kept = if is_fit_to_keep { bytes } else { await redraw(bitmap, width, height, format) }
  copy_of(Image { digest: digest_of(kept), width, height }, kept, format)
}

// These bytes come from storage or from a flyer's file. Gives none unless they're that very image.
pub fn from_kept(image: Image, bytes: [u8]) -> PictureCopy? {
  if digest_of(bytes) != image.digest { return none }
  (format, bitmap) = await decode(bytes) catch _ { return none }
  on_exit(() => bitmap.close())

  if bitmap.width != image.width or bitmap.height != image.height { return none }
  copy_of(image, bytes, format)
}

fn digest_of(bytes: [u8]) -> Text { codec.hex(sha256.sha256(bytes)) }

// The browser turns a phone's photo upright, here and wherever it's drawn.
fn decode(bytes: [u8]) -> (Format, ImageBitmap) {
  format = picture_files.header_of(bytes).format
  file = Files.from_bytes("picture", format.media_type, bytes)
  (format, await window.create_image_bitmap(file) catch _ { fail Refusal.unreadable })
}

// It stays in its own format, so that a PNG keeps its transparent parts.
fn redraw(bitmap: ImageBitmap, width: Int, height: Int, format: Format) -> List<u8> {
  canvas = OffscreenCanvas(width, height)
  pen = canvas.get_context("2d") else fail Refusal.unreadable
  pen.image_smoothing_quality = :high
  pen.draw_image(bitmap, 0, 0, width, height)
  {
    blob = await canvas.convert_to_blob(type: format.media_type, quality: jpeg_quality)
    (await blob.array_buffer()).list()
  } catch _ {
    fail Refusal.unreadable
  }
}

fn copy_of(image: Image, bytes: [u8], format: Format) -> PictureCopy {
  address = Url.picture("data:{format.media_type};base64,{codec.base64(bytes)}")
    else panic("a PNG or a JPEG can be written out as an address")
  PictureCopy { image, file: Files.from_bytes("picture", format.media_type, bytes), address }
}
