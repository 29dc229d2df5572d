// Puts an arrow key back together when a slow link has split it up.
//
// An arrow is Esc, then [ or O, then a capital from A to D. After 50 ms with no more bytes, term_ui
// passes on what it has as keys of their own, and an Esc with its [ or O as Alt and that character.
import extra/term_ui as ui
import extra/tui { Event }
import ./kitchen { Direction }

// How much of an arrow the latest keys could be.
type Progress = nothing | escape | all_but_letter

// term_ui keeps it as bytes, from one pass of the view to the next.
fn encode(progress: Progress, edit bytes: List<u8>) { bytes.extend(progress.name) }

fn decode(bytes: [u8]) -> Progress? { Progress.from_name(try bytes.utf8()) }

fn Progress.after(self, event: Event) -> Progress {
  match event {
    :key(:escape, :plain) => :escape
    :key(:char('[' | 'O'), :plain) if self is :escape => :all_but_letter
    :key(:char('[' | 'O'), :alt) => :all_but_letter
    else => :nothing
  }
}

table arrow_ending_in(letter: Char) -> Direction? {
  'A'  => :up
  'B'  => :down
  'C'  => :right
  'D'  => :left
  else => none
}

// Returns the arrow that this key finishes, if any, and then keeps the key from being read as a
// letter. Call it first in every pass of the view, so that it sees each key and forgets none.
pub fn intercept() -> Direction? {
  var arrow: Direction? = none
  ui.with_state("split arrow", "keys", Progress.nothing, decode, encode, (edit progress) => {
    // `intercept_keys` would miss a key that term_ui has no name for.
    ui.on_event(event => {
      if progress is :all_but_letter and event is :key(:char(letter), :plain) {
        arrow = arrow_ending_in(letter)
      }

      progress = progress.after(event)
      arrow is not none
    })
  })

  arrow
}
