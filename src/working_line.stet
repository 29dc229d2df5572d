// What the working is made of, and how each of its lines is worded.
import big { Integer }
import ./arithmetic { Sum }

// A merger, or a correction that the homework sent in.
pub type WorkingLine = merger(Sum) | extra_twin(Integer) | extra_minus

pub fn WorkingLine.text(self) -> Text {
  match self {
    :merger(sum) => sum.text()
    :extra_twin(number) => "Correction: another {number}"
    :extra_minus => "Correction: another −"
  }
}
