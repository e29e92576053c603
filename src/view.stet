// What the screen shows, and what each key does.
import extra/term_ui as ui
import extra/tui { Event, MouseEvent }
import ./app { App }
import ./geometry { Geometry, heading_rows }
import ./help
import ./panes
import ./status
import ./strip

const rows_per_wheel_step = 3

// This runs several times for each key, so a key's effect belongs inside its handler.
pub fn show(edit state: App) {
  ui.with_size((columns, rows) => {
    shape = Geometry.of_screen(columns, rows, state.compared.value)
      else return ui.text("This window is too small. Enlarge it, or press q to quit.")

    state.resize(shape.text_width, shape.height)
    ui.on_event(event => handle(edit state, shape, event))
    ui.canvas((edit frame) => {
      panes.draw(edit frame, state, shape)
      strip.draw(edit frame, state, shape)
      status.draw(edit frame, state)
    })
  })

  if ui.is_pressed(:char('q')) { ui.quit() }
  if state.is_help_open { state.is_help_open = help.show() }
}

// Returns false for an event that means nothing here.
fn handle(edit state: App, shape: Geometry, event: Event) -> Bool {
  match event {
    :key(:char('n'), :plain) => state.next_change()
    :key(:char('p') | :char('N'), :plain) => state.previous_change()
    :key(:enter | :char('m'), :plain) => state.follow_link()
    :key(:down | :char('j'), :plain) => state.scroll_by(1)
    :key(:up | :char('k'), :plain) => state.scroll_by(-1)
    :key(:page_down | :char(' '), :plain) => state.page_down()
    :key(:page_up | :char('b'), :plain) => state.page_up()
    :key(:home | :char('g'), :plain) => state.go_to_start()
    :key(:end | :char('G'), :plain) => state.go_to_end()
    :key(:char('w'), :plain) => state.switch_mode()
    :key(:char('?'), :plain) => state.is_help_open = true
    :mouse(mouse) if mouse.act is :scroll_down => state.scroll_by(rows_per_wheel_step)
    :mouse(mouse) if mouse.act is :scroll_up => state.scroll_by(-rows_per_wheel_step)
    :mouse(mouse) if mouse.act is :press(:left) => click(edit state, shape, mouse)
    else => return false
  }

  true
}

fn click(edit state: App, shape: Geometry, mouse: MouseEvent) {
  offset = mouse.row - heading_rows
  if not 0 <= offset < state.height { return }
  if mouse.column >= shape.strip_column() {
    state.go_to_cell(offset)
  } else if state.cover(shape.side_at(mouse.column), offset) is :clear {
    state.follow_link_at(offset)
  }
}
