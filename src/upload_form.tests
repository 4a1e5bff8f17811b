import multipart { Part }

const jpeg: [u8] = [0xff, 0xd8, 0xff, 0xe0]
const png: [u8] = [0x89, 'P', 'N', 'G', '\r', '\n', 0x1a, '\n']
const record: Str = `{"read_amount":125.4,"account_line":"T1T 2U 3","endorsement_found":true}`

const good_parts: [Part] = [
  :field("amount", "125.40"),
  :field("capture", record),
  :file("front", "f", "image/png", jpeg),
  :file("back", "b", "", png),
]

fn form_of(parts: [Part]) -> multipart.Form {
  encoded = multipart.encode(parts)
  multipart.read_with_files(encoded.content_type, encoded.body)
}

fn form_with(at: Size, part: Part) -> multipart.Form {
  form_of(good_parts[..at] + [part] + good_parts[at + 1..])
}

test "a form has an amount, a record and two images, whose formats go by their bytes" {
  form = form_of(good_parts)
  UploadForm { keyed, capture, front, back } = read(form)
  expect keyed == 125.40
  expect capture
    == Capture { read_amount: 125.40, account_line: "T1T 2U 3", endorsement_found: true }
  expect front.format == :jpeg and front.bytes == jpeg and back.format == :png and back.bytes == png
}

test "the record may be a file" {
  form = form_with(1, :file("capture", "c.json", "application/json", record))
  expect read(form).capture.read_amount == 125.40
}

test "each part is needed exactly once" {
  at = each(0..4)
  expect read(form_with(at, :field("other", ""))) fails error.Error { status: 400, .. }
  expect read(form_of(good_parts + [good_parts[at]])) fails error.Error { status: 400, .. }
}

test "a keyed amount is never rounded or guessed at" {
  expect parse_amount(each("125.4", "125.40", " 125.40 ")) == 125.40
  expect parse_amount("99999999.99") == 99_999_999.99
  bad = each("", "0", "0.00", "-1", "125.401", "125,40", "1,250.00", "$5", "NaN", "100000000")
  expect read(form_with(0, :field("amount", bad))) fails error.Error { status: 400, .. }
}

test "a record that's incomplete, inexact or ambiguous is refused" {
  bad = each(
    "",
    record.replace("125.4", "125.404"),
    record.replace("125.4", "-125.4"),
    record.replace("T1T 2U 3", " "),
    record.replace("true", "null"),
    record.replace(`,"endorsement_found":true`, ""),
    record.replace("true", `false,"endorsement_found":true`),
  )
  expect read(form_with(1, :field("capture", bad))) fails error.Error { status: 400, .. }
}

test "an image is a JPEG or a PNG" {
  form = form_with(3, :file("back", "b.png", "image/png", each("", "<svg/>", "GIF89a")))
  expect read(form) fails error.Error { status: 415, .. }
}
