// One version of the text, as a list of lines.
import system

// The original is on the left, and the version that came back is on the right.
pub type Side = left | right

pub fn Side.other(self) -> Side {
  if self is :left { :right } else { :left }
}

pub data Document {
  name: Text,
  lines: List<Text>,
  // What the file holds that its lines don't show.
  remarks: List<Remark>,
}

pub table Remark   | label: Str {
  byte_order_mark  | "BOM"
  cr_lf            | "CRLF"
  mixed_endings    | "mixed line endings"
  no_final_newline | "no final newline"
}

// Any bytes make a document. One that isn't UTF-8 is kept as a code point of its own, so two
// different stray bytes never compare as equal.
pub fn Document.new(name: Str, bytes: [u8]) -> Document {
  text = system.decode_file_name(bytes)
  Document { name, lines: text.lines().map(line => copy line), remarks: remarks_on(text) }
}

fn remarks_on(text: Str) -> List<Remark> {
  var remarks = List<Remark>()
  if text.starts_with("\u{feff}") { remarks.push(:byte_order_mark) }
  cr_lf_count = text.count("\r\n")
  if cr_lf_count > 0 {
    remarks.push(if cr_lf_count == text.count("\n") { :cr_lf } else { :mixed_endings })
  }

  if not text.is_empty() and not text.ends_with("\n") { remarks.push(:no_final_newline) }
  remarks
}
