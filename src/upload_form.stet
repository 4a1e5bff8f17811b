// Reads the form that the capture app uploads. A form that can't be read is refused with a 4xx, so
// it's no decision: it makes no item, and doesn't use up a correction.
import codec
import error
import json
import multipart
import sha256
import ./decision { Capture, KeyedAmount }
import ./money { Usd }

pub const max_image_bytes = 10 << 20

// Two images, with room for the fields and the parts' headers.
pub const max_form_bytes = 2 * max_image_bytes + 65_536

pub table ImageFormat | media_type: Str {
  jpeg                | "image/jpeg"
  png                 | "image/png"
}

pub data Photo { format: ImageFormat, bytes: [u8] }
pub data UploadForm { keyed: KeyedAmount, capture: Capture, front: Photo, back: Photo }

// The hash that the photo would have as an `attachments.File`.
pub fn Photo.hash(self) -> Text { codec.hex(sha256.sha256(@bytes)) }

pub fn read(form: multipart.Form) -> UploadForm {
  UploadForm {
    keyed: read_amount(form),
    capture: read_capture(form),
    front: read_photo(form, "front"),
    back: read_photo(form, "back"),
  }
}

fn read_amount(form: multipart.Form) -> KeyedAmount {
  text = error.check_field("amount", form.fields.get("amount"), "is needed")
  error.check_field(
    "amount",
    parse_amount(text),
    "must be from 0.01 to 99999999.99, in whole cents",
  )
}

fn parse_amount(text: Str) -> KeyedAmount? { KeyedAmount.of(try Usd.read(text.trim())) }

// A client's library may send JSON as a field or as a file.
fn read_capture(form: multipart.Form) -> Capture {
  record: [u8] = match (form.fields.get("capture"), form.file("capture")) {
    (some(text), none) => text.bytes
    (none, some(file)) => file.content
    else => fail error.with_field(error.bad_request("is needed, once"), "capture")
  }

  json.decode<Capture>(record) catch _ {
    fail error.with_field(
      error.bad_request(
        "must be JSON with a valid read_amount, account_line and endorsement_found"
      ),
      "capture",
    )
  }
}

fn read_photo(form: multipart.Form, side: Str) -> Photo {
  from form

  file = form.file(side) else fail error.with_field(error.bad_request("is needed, as a file"), side)
  if file.content.size > max_image_bytes {
    fail error.with_field(error.new(413, "is over {max_image_bytes} bytes", code: "too_big"), side)
  }

  format = format_of(file.content)
    else fail error.with_field(error.new(415, "must be a JPEG or a PNG", code: "bad_type"), side)
  Photo { format, bytes: file.content }
}

// This goes by the first bytes, since a client can claim any content type.
fn format_of(bytes: [u8]) -> ImageFormat? {
  match bytes {
    [0xff, 0xd8, 0xff, ..] => :jpeg
    [0x89, 'P', 'N', 'G', '\r', '\n', 0x1a, '\n', ..] => :png
    else => none
  }
}
