// Finds the few lines that may be like a given one, without comparing it with them all.

// These keep the time linear. A line's rarest phrases vote for the lines that also have them, and
// it's only compared with the winners.
const max_votes = 64
const max_candidates = 8

pub type PhraseIndex { lines_with: Map<u64, List<Size>> }

pub fn PhraseIndex.new() -> PhraseIndex { PhraseIndex { lines_with: Map() } }

// Here and in `shortlist`, no key may be repeated.
pub fn PhraseIndex.add(edit self, line: Size, keys: [u64]) {
  for key in keys { @lines_with.get_or_insert(key, []).push(line) }
}

pub fn PhraseIndex.shortlist(self, keys: [u64]) -> List<Size> {
  var holders = List<[Size]>()
  for key in keys {
    if @lines_with.get(key) is some(lines) { holders.push(lines[..]) }
  }

  holders.sort_by(lines => lines.size)
  var votes = List<Size>()
  for lines in holders {
    if votes.size + lines.size > max_votes { break }
    votes.extend(lines)
  }

  votes.sort()
  var tallies = votes.chunks_by(at => at).map(run => (-run.size, run[0]))
  tallies.sort()
  tallies.first_items(max_candidates).map(((_, at)) => at)
}
