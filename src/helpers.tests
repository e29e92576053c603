// What the tests of several modules share.
import ./comparison { Comparison }
import ./document { Document }

pub fn compare(left: [Text], right: [Text]) -> Comparison {
  Comparison.new(document_of("old.txt", left), document_of("new.txt", right))
}

fn document_of(name: Str, lines: [Text]) -> Document {
  Document.new(name, lines.map(line => "{line}\n").join(""))
}
