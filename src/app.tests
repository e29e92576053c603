import ./helpers { Revision, compare, drafts_from }

type SmallWidth = Width where it <= 40
type SmallHeight = Height where it <= 12

test "from every stop in a move, the link goes to that move's other end and back" (
  choices: [u8; 30],
  revisions: List<Revision>,
  width: SmallWidth,
  height: SmallHeight,
) {
  (original, revised) = drafts_from(choices, revisions)
  var state = App.new(compare(original, revised))
  state.resize(width, height)
  for change in copy state.compared.changes {
    state.next_change()
    here = state.compared.rows[change.start]
    if here.link is none { continue }
    var explorer = copy state
    for side in [here.moved_side().other(), here.moved_side()] {
      explorer.follow_link()
      shown = explorer.visible_rows().first_where(each => explorer.is_selected(each.row))
      there = explorer.compared.rows[shown?.row else panic("the selection isn't on the screen")]
      expect there.link?.move == here.link?.move and there.moved_side() == side
    }
  }
}
