// Which pages there are to play.
import random { Rng }
import ./pages { Page }

pub type Homework = ten_pages | set_at_home(List<Page>)

pub fn Homework.page_count(self) -> Size {
  match self {
    :ten_pages => pages.count
    :set_at_home(own) => own.size
  }
}

pub fn Homework.has_page(self, number: Int) -> Bool { 1 <= number <= @page_count() }

pub fn Homework.page(self, number: Int, edit rng: Rng) -> Page {
  require @has_page(number)

  match self {
    :ten_pages => pages.write(number, edit rng)
    :set_at_home(own) => own[number - 1]
  }
}
